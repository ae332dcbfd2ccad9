#!/bin/sh
# Runs the built program, $PROGRAM, on the example with many volunteers who each see every face
# 5 times.
set -e

cp "$(dirname "$0")"/../example/guesses.csv .
cut -d, -f1-4 "$(dirname "$0")"/../example/faces.csv > faces.csv

# check SESSIONS OPTIONS...
check() {
  count=$1
  shift
  echo "$count sessions, $*"
  "$PROGRAM" faces.csv guesses.csv --unique-pairs --gap 2 --max-per-session 5 \
    --trials $((60 * count)) --sessions "$count" "$@" --out lists.csv > summary
  grep -q 'D-efficiency *at least 9[7-9]' summary || { cat summary; exit 1; }

  # Each session has its own order, and many pairs get to be first.
  awk -F, -v count="$count" '
    NR > 1 {
      pair = $3 < $4 ? $3 $4 : $4 $3
      order[$1] = order[$1] pair
      if ($2 == 1 && !firsts[pair]++) first_count++
    }
    END {
      for (session in order) if (seen[order[session]]++) { print "an order is repeated"; exit 1 }
      if (first_count < 15) { print first_count " pairs come first"; exit 1 }
    }' lists.csv
}

for seed in 1 2 3 4 5; do
  check 30 --max-showings 150 --seed $seed
  check 200 --seed $seed
done
