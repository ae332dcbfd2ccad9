#!/bin/sh
# Checks on a real disk that --out can't overwrite either input, by its name or through a link.
set -e

printf 'face,a\nann,0\nbo,1\n' > faces
printf 'feature,guess\na,1\n' > guesses

for input in faces guesses; do
  cp "$input" before
  ln -s "$input" "$input.symbolic"
  ln "$input" "$input.hard"
  for out in "$input" "$input.symbolic" "$input.hard"; do
    code=0
    "$PROGRAM" faces guesses --trials 4 --out "$out" 2> err || code=$?
    test "$code" = 2 || { echo "--out $out exited with $code"; exit 1; }
    grep -qx "facepairs: --out would overwrite $input" err
    cmp before "$input"
  done
done
