#!/bin/sh
# Runs the built program, $PROGRAM, on the example with a gap, and compares the sessions' halves.
set -e
. "$(dirname "$0")"/helpers.sh

copy_example

# Of 100 sessions of 40 trials, a pair that's in them all is in 30 to 70 first halves.
expect_even_pairs() {
  expect_efficiency 97
  awk -F, -v opener="$(opening_pair)" '
    NR > 1 && $3 "," $4 != opener && $4 "," $3 != opener {
      pair = $3 < $4 ? $3 " " $4 : $4 " " $3
      sessions[pair]++
      early[pair] += $2 <= 20
    }
    END {
      for (pair in sessions) {
        if (sessions[pair] < 100) continue
        checked++
        if (early[pair] < 30 || early[pair] > 70) { print pair ": " early[pair]; exit 1 }
      }
      if (!checked) { print "no pair is in every session"; exit 1 }
    }' lists.csv
}

for gap in 3 5; do
  design faces.csv --trials 4000 --sessions 100 --unique-pairs --gap $gap
  expect_even_pairs
done

design unlimited.csv --trials 4000 --sessions 100 --unique-pairs --gap 3 --easy-start
expect_even_pairs

design faces.csv --trials 4000 --sessions 100 --gap 5
expect_no_lean
design unlimited.csv --trials 4000 --sessions 100 --unique-pairs --gap 5 --easy-start
expect_no_lean
