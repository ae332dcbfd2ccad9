#!/bin/sh
# Checks on a real disk that --out can't overwrite either input, by its name or through a link,
# and that a bad path gets the exit code of the file that it names.
set -e
. "$(dirname "$0")"/helpers.sh

printf 'face,a\nann,0\nbo,1\n' > faces
printf 'feature,guess\na,1\n' > guesses

for input in faces guesses; do
  cp "$input" before
  ln -s "$input" "$input.symbolic"
  ln "$input" "$input.hard"
  for out in "$input" "$input.symbolic" "$input.hard"; do
    expect_exit 2 faces guesses --trials 4 --out "$out"
    grep -qx "facepairs: --out would overwrite $input" err
    cmp before "$input"
  done
done

# Some of these can't even be looked at, to see whether they're the same as another file.
ln -s loop loop
for bad in loop loop/lists faces/lists "$(printf '%0300d' 0)"; do
  expect_exit 3 faces guesses --trials 4 --out "$bad"
  expect_exit 2 "$bad" guesses --trials 4 --out lists
  expect_exit 2 faces "$bad" --trials 4 --out lists
done
