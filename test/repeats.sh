#!/bin/sh
# Runs the built program, $PROGRAM, on drawn studies with tight rules. Where it finds one session,
# it has to find many of that length, within the lowest limit that repeating the one would keep.
set -e

# Sets `drawn` to a number below $1.
state=1
draw() {
  state=$((state * 48271 % 2147483647))
  drawn=$((state % $1))
}

printf 'feature,guess\nx,0.02\ny,-0.01\n' > guesses.csv
found=0
for seed in $(seq 20); do
  draw 10; faces=$((7 + drawn))
  echo face,x,y > faces.csv
  for face in $(seq $faces); do
    draw 10000; echo "f$face,$((drawn / 100)),$((drawn % 100))" >> faces.csv
  done

  draw 3; most=$((4 + drawn))
  length=$((faces * most / 2))
  draw 2; options="--seed $seed --gap $((faces / 3 - drawn))"
  draw 3; test $drawn = 0 || options="$options --max-per-session $most"
  draw 2; test $drawn = 0 || options="$options --unique-pairs"
  draw 3; test $drawn != 0 || options="$options --easy-start"
  draw 300; count=$((2 + drawn))

  code=0
  "$PROGRAM" faces.csv guesses.csv $options --trials $length --out lists.csv > summary 2> err \
    || code=$?
  test $code != 1 || continue
  test $code = 0
  found=$((found + 1))

  limit=$((count * $(sed -n 's/^Most showings of a face *//p' summary)))
  options="$options --trials $((count * length)) --sessions $count --max-showings $limit"
  echo "$faces faces, $options"
  "$PROGRAM" faces.csv guesses.csv $options --out lists.csv > summary
done

test $found -ge 15

# One session is found here with an easy start and no limits, and each limit is twice what it uses.
# With the limits, or without the easy start, the search misses it.
cat > faces.csv <<FACES
face,max_showings,x
f0,12,1
f1,12,0
f2,12,1
f3,12,0.1
f4,12,0
f5,12,0
f6,14,1
f7,10,0
f8,12,2.2
FACES
cut -d, -f1,3 faces.csv > unlimited.csv
printf 'feature,guess\nx,-31.68\n' > guesses.csv
options="--seed 25 --unique-pairs --max-per-session 7 --gap 3 --out lists.csv"
"$PROGRAM" unlimited.csv guesses.csv $options --trials 27 --easy-start > summary
"$PROGRAM" faces.csv guesses.csv $options --trials 54 --sessions 2 --easy-start > summary
"$PROGRAM" faces.csv guesses.csv $options --trials 54 --sessions 2 > summary
