#!/bin/sh
# Runs the built program, $PROGRAM, on large studies with session rules, and checks their lists.
set -e
. "$(dirname "$0")"/helpers.sh

draw_study 1 300 -0.25 0 0.25 0.5 0.75

# check TRIALS SESSIONS MAX_SHOWINGS MAX_PER_SESSION GAP [--easy-start], always with --unique-pairs
check() {
  design faces.csv --trials "$1" --sessions "$2" --max-showings "$3" \
    --unique-pairs --max-per-session "$4" --gap "$5" $6
  expect_efficiency 95
  opener=$(opening_pair)
  test "${opener:+--easy-start}" = "$6"
  awk -F, -v budget="$1" -v count="$2" -v limit="$3" -v most="$4" -v gap="$5" -v opener="$opener" '
    function fail(why) { print "line " NR ": " why; exit 1 }
    function show(face) {
      if (++shown[face] > limit) fail(face " is over its limit")
      if (++in_session[$1, face] > most) fail(face " is in the session too often")
      if (($1, face) in last && $2 - last[$1, face] - 1 < gap) fail(face " comes back too soon")
      last[$1, face] = $2
    }
    NR > 1 {
      if ($2 != ++lengths[$1] || $2 > budget / count) fail("the trial has the wrong number")
      if ($3 == $4 || met[$1, $3, $4]++ || met[$1, $4, $3]++) fail("the pair is not new")
      if (opener && $2 == 1 && $3 "," $4 != opener && $4 "," $3 != opener) fail("it is no opener")
      show($3)
      show($4)
    }
    END { if (NR != budget + 1) fail("the lists have the wrong length") }' lists.csv
}

# This should take seconds, not minutes.
started=$(date +%s)
check 3000 50 3000 2 5
test $(($(date +%s) - started)) -lt 60
check 3000 50 3000 2 5 --easy-start

# Each of 200 volunteers sees every face once, and there's no showing to spare.
check 30000 200 200 1 0
check 3000 20 20 1 0 --easy-start

# One volunteer sees every pair that there is.
check 44850 1 44850 299 0
