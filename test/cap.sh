#!/bin/sh
# Runs the built program, $PROGRAM, on the largest budget, and on one trial more.
set -e

printf 'face,wrinkles\na,0\nb,1\nc,999\n' > faces.csv
printf 'feature,guess\nwrinkles,0\n' > guesses.csv

"$PROGRAM" faces.csv guesses.csv --trials 1000000 --out lists.csv > summary
test "$(wc -l < lists.csv)" -eq 1000001
grep -q "^Warning: face \"c\" .* is in $(grep -cw c lists.csv) of 1000000 trials" summary

code=0
"$PROGRAM" faces.csv guesses.csv --trials 1000001 --out more.csv > summary 2> err || code=$?
test "$code" = 2
grep -qw 1000000 err
test ! -s summary
test ! -e more.csv
