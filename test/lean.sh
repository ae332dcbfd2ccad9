#!/bin/sh
# Runs the built program, $PROGRAM, on drawn studies, and checks that no pair or face leans toward
# either half of the sessions.
set -e

cp "$(dirname "$0")"/../example/*.csv .
cut -d, -f1-4 faces.csv > unlimited.csv

# design FACES OPTIONS...
design() {
  echo "$*"
  "$PROGRAM" "$@" guesses.csv --out lists.csv > summary
}

# draw SEED FACES writes a study with three features. Every awk gives the same one.
draw() {
  awk -v state="$1" -v count="$2" '
    function draw() { state = state * 48271 % 2147483647; return state / 2147483647 }
    BEGIN {
      print "face,x,y,z" > "drawn.csv"
      for (i = 1; i <= count; i++) {
        printf "f%d,%.2f,%.2f,%.2f\n", i, 4 * draw(), 4 * draw(), 4 * draw() > "drawn.csv"
      }
      printf "feature,guess\nx,%.2f\ny,%.2f\nz,%.2f\n", draw(), -draw(), draw() > "guesses.csv"
    }'
}

# A pair's or a face's lead in a session is its trials in the first half less those in the second.
# By chance, the sum of its leads is within 4.5 standard deviations of 0. An opener is in neither
# half, and its gap does push its own faces back.
expect_no_lean() {
  opener=$(sed -n 's/^Opening pair *"\(.*\)" and "\(.*\)"$/\1 \2/p' summary)
  awk -F, -v opener="$opener" '
    function is_opening(face) { return index(" " opener " ", " " face " ") }
    NR == FNR { last[$1] = $2; next }
    FNR > 1 {
      twice_middle = last[$1] + (opener ? 2 : 1)
      side = (2 * $2 < twice_middle) - (2 * $2 > twice_middle)
      if (!is_opening($3)) lead[$1, $3] += side
      if (!is_opening($4)) lead[$1, $4] += side
      if (!is_opening($3) && !is_opening($4)) lead[$1, $3 < $4 ? $3 " " $4 : $4 " " $3] += side
    }
    END {
      for (key in lead) {
        split(key, part, SUBSEP)
        sum[part[2]] += lead[key]
        squares[part[2]] += lead[key] ^ 2
      }
      for (name in sum) {
        if (sum[name] ^ 2 > 4.5 ^ 2 * squares[name]) { print name ": " sum[name]; exit 1 }
      }
    }' lists.csv lists.csv
}

design faces.csv --trials 4000 --sessions 100 --gap 5
expect_no_lean
design unlimited.csv --trials 4000 --sessions 100 --unique-pairs --gap 5 --easy-start
expect_no_lean

seed=0
while read -r faces options; do
  seed=$((seed + 1))
  draw $((seed * 7919)) "$faces"
  design drawn.csv --seed $seed $options
  expect_no_lean
done <<STUDIES
12 --trials 12000 --sessions 600
12 --trials 12300 --sessions 600 --unique-pairs --max-per-session 5
10 --trials 12000 --sessions 800 --unique-pairs --gap 1
16 --trials 12200 --sessions 400 --gap 4
16 --trials 12000 --sessions 400 --gap 3 --max-per-session 5 --max-showings 1800
20 --trials 12000 --sessions 400 --unique-pairs --gap 6
12 --trials 12000 --sessions 600 --unique-pairs --easy-start
16 --trials 12200 --sessions 400 --gap 2 --easy-start
20 --trials 6000 --sessions 150 --unique-pairs --gap 4 --easy-start
30 --trials 6000 --sessions 150 --unique-pairs --gap 9 --easy-start
STUDIES
