#!/bin/sh
# Runs the built program, $PROGRAM, on the example with many volunteers who each see every face
# 5 times, and checks that they get a good design in different orders.
set -e
. "$(dirname "$0")"/helpers.sh

copy_example

# check SESSIONS OPTIONS...
check() {
  count=$1
  shift
  design unlimited.csv --unique-pairs --gap 2 --max-per-session 5 \
    --trials $((60 * count)) --sessions "$count" "$@"
  expect_efficiency 97

  # Each session has its own order, and many pairs get to be first.
  awk -F, -v count="$count" '
    NR > 1 {
      pair = $3 < $4 ? $3 $4 : $4 $3
      order[$1] = order[$1] pair
      if ($2 == 1 && !firsts[pair]++) first_count++
    }
    END {
      for (session in order) if (seen[order[session]]++) { print "an order is repeated"; exit 1 }
      if (first_count < 15) { print first_count " pairs come first"; exit 1 }
    }' lists.csv
}

for seed in 1 2 3 4 5; do
  check 30 --max-showings 150 --seed $seed
  check 200 --seed $seed
done
