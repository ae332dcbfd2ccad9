#!/bin/sh
# Runs the built program, $PROGRAM, on drawn studies with tight rules. Where it finds one session,
# it has to find many of that length, within the lowest limit that repeating the one would keep.
set -e
. "$(dirname "$0")"/helpers.sh

# Each line has the number of faces, a session's length, how many sessions to ask for and the rules.
seed=0
found=0
while read -r faces length count rules; do
  seed=$((seed + 1))
  draw_study $seed "$faces" 0.5 -0.25
  options="--seed $seed $rules"

  code=0
  design faces.csv $options --trials "$length" 2> err || code=$?
  test $code != 1 || continue
  test $code = 0
  found=$((found + 1))

  limit=$((count * $(figure 'Most showings of a face')))
  design faces.csv $options --trials $((count * length)) --sessions "$count" --max-showings $limit
done <<STUDIES
 8 24 215 --gap 1 --max-per-session 6 --unique-pairs --easy-start
16 32 143 --gap 5 --max-per-session 4 --unique-pairs
14 28 173 --gap 4
14 28 212 --gap 4 --easy-start
16 48 161 --gap 5 --max-per-session 6 --unique-pairs --easy-start
10 20  81 --gap 3 --unique-pairs
11 27  90 --gap 3 --max-per-session 5 --easy-start
 9 27 113 --gap 3 --max-per-session 6 --easy-start
 8 20 231 --gap 1 --max-per-session 5
11 27   7 --gap 2 --unique-pairs
15 45 138 --gap 4 --max-per-session 6 --unique-pairs
11 22 139 --gap 3 --max-per-session 4 --unique-pairs
 8 20  47 --gap 1 --unique-pairs
14 28 133 --gap 3 --unique-pairs
 9 22 200 --gap 3 --unique-pairs
10 20  18 --gap 3 --max-per-session 4 --unique-pairs --easy-start
12 30  54 --gap 4 --max-per-session 5 --unique-pairs --easy-start
10 20 193 --gap 3 --max-per-session 4
15 37 194 --gap 5 --max-per-session 5 --unique-pairs
16 40 154 --gap 4 --max-per-session 5
STUDIES

test $found -ge 15

# One session is found here with an easy start and no limits, and each limit is twice what it uses.
# With the limits, or without the easy start, the search misses it.
cat > faces.csv <<FACES
face,max_showings,x
f0,12,1
f1,12,0
f2,12,1
f3,12,0.1
f4,12,0
f5,12,0
f6,14,1
f7,10,0
f8,12,2.2
FACES
cut -d, -f1,3 faces.csv > unlimited.csv
printf 'feature,guess\nx,-31.68\n' > guesses.csv
options="--seed 25 --unique-pairs --max-per-session 7 --gap 3"
design unlimited.csv $options --trials 27 --easy-start
design faces.csv $options --trials 54 --sessions 2 --easy-start
design faces.csv $options --trials 54 --sessions 2
