#!/bin/sh
# Runs the built program, $PROGRAM, on drawn studies, and checks that no pair or face leans toward
# either half of the sessions.
set -e
. "$(dirname "$0")"/helpers.sh

# Each line has the number of faces, three guesses and the options. With an easy start and a gap,
# other studies may lean, as README.md says.
seed=0
while read -r faces x y z options; do
  seed=$((seed + 1))
  draw_study $seed "$faces" "$x" "$y" "$z"
  design faces.csv --seed $seed $options
  expect_no_lean
done <<STUDIES
12 0.31 -0.10 0.27 --trials 12000 --sessions 600
12 0.62 -0.19 0.55 --trials 12300 --sessions 600 --unique-pairs --max-per-session 5
10 0.34 -0.71 0.01 --trials 12000 --sessions 800 --unique-pairs --gap 1
16 0.01 -0.90 0.75 --trials 12200 --sessions 400 --gap 4
16 0.76 -0.62 0.68 --trials 12000 --sessions 400 --gap 3 --max-per-session 5 --max-showings 1800
20 0.33 -0.61 0.55 --trials 12000 --sessions 400 --unique-pairs --gap 6
12 0.17 -0.67 0.91 --trials 12000 --sessions 600 --unique-pairs --easy-start
16 0.01 -0.80 0.49 --trials 12200 --sessions 400 --gap 2 --easy-start
20 0.50 -0.91 0.33 --trials 6000 --sessions 150 --unique-pairs --gap 4 --easy-start
30 0.99 -0.27 0.84 --trials 6000 --sessions 150 --unique-pairs --gap 9 --easy-start
STUDIES
