#!/bin/sh
# Checks on a real disk that --out can't overwrite either input, by its name or through a link,
# and that a bad path gets the exit code of the file that it names.
set -e

printf 'face,a\nann,0\nbo,1\n' > faces
printf 'feature,guess\na,1\n' > guesses

for input in faces guesses; do
  cp "$input" before
  ln -s "$input" "$input.symbolic"
  ln "$input" "$input.hard"
  for out in "$input" "$input.symbolic" "$input.hard"; do
    code=0
    "$PROGRAM" faces guesses --trials 4 --out "$out" 2> err || code=$?
    test "$code" = 2 || { echo "--out $out exited with $code"; exit 1; }
    grep -qx "facepairs: --out would overwrite $input" err
    cmp before "$input"
  done
done

# Some of these can't even be looked at, to see whether they're the same as another file.
ln -s loop loop
exits_with() {
  wanted=$1
  shift
  code=0
  "$PROGRAM" "$@" --trials 4 2> err || code=$?
  test "$code" = "$wanted" || { echo "$* exited with $code"; exit 1; }
}

for bad in loop loop/lists faces/lists "$(printf '%0300d' 0)"; do
  exits_with 3 faces guesses --out "$bad"
  exits_with 2 "$bad" guesses --out lists
  exits_with 2 faces "$bad" --out lists
done
