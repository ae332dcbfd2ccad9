#!/bin/sh
# Runs the built program, $PROGRAM, on the largest budget, and on one trial more.
set -e

printf 'face,wrinkles\na,0\nb,1\nc,999\n' > faces.csv
printf 'feature,guess\nwrinkles,0\n' > guesses.csv

"$PROGRAM" faces.csv guesses.csv --trials 1000000 --out lists.csv > summary
test "$(wc -l < lists.csv)" -eq 1000001
grep -q "^Warning: face \"c\" .* is in $(grep -cw c lists.csv) of 1000000 trials" summary

printf 'feature,guess\nwrinkles,0.001\n' > small.csv
"$PROGRAM" faces.csv small.csv --trials 1000000 --sessions 400000 --easy-start --out lists.csv \
  > summary
grep -q '^Opening pair *"c" and "a"$' summary
test "$(wc -l < lists.csv)" -eq 1000001
test "$(grep -Ec '^[0-9]+,1,(a,c|c,a)$' lists.csv)" -eq 400000

code=0
"$PROGRAM" faces.csv guesses.csv --trials 1000001 --out more.csv > summary 2> err || code=$?
test "$code" = 2
grep -qw 1000000 err
test ! -s summary
test ! -e more.csv
