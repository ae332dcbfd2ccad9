#!/bin/sh
# Runs the built program, $PROGRAM, on the largest budget, and on one trial more.
set -e
. "$(dirname "$0")"/helpers.sh

printf 'face,wrinkles\na,0\nb,1\nc,999\n' > faces.csv
printf 'feature,guess\nwrinkles,0\n' > guesses.csv

design faces.csv --trials 1000000
test "$(wc -l < lists.csv)" -eq 1000001
grep -q "^Warning: face \"c\" .* is in $(grep -cw c lists.csv) of 1000000 trials" summary

printf 'feature,guess\nwrinkles,0.001\n' > guesses.csv
design faces.csv --trials 1000000 --sessions 400000 --easy-start
test "$(opening_pair)" = c,a
test "$(wc -l < lists.csv)" -eq 1000001
test "$(grep -Ec '^[0-9]+,1,(a,c|c,a)$' lists.csv)" -eq 400000

expect_exit 2 faces.csv guesses.csv --trials 1000001 --out more.csv
grep -qw 1000000 err
test ! -s summary
test ! -e more.csv
