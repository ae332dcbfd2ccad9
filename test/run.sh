#!/bin/sh
# Runs the built program, $PROGRAM, on a large study, and checks the lists that it saves.
set -e

# 500 faces with 10 features. Every tenth face may be shown 10 times, and the others 30 times.
awk 'BEGIN {
  srand(1)
  printf "face,max_showings"
  for (j = 1; j <= 10; j++) printf ",x%d", j
  for (i = 1; i <= 500; i++) {
    printf "\nf%d,%s", i, (i % 10 ? "" : 10)
    for (j = 1; j <= 10; j++) printf ",%.3f", 4 * rand()
  }
  print ""
}' > faces.csv
awk 'BEGIN { print "feature,guess"; for (j = 1; j <= 10; j++) print "x" j "," (j - 4) / 10 }' \
  > guesses.csv

design() { "$PROGRAM" faces.csv guesses.csv --max-showings 30 --sessions 20 "$@"; }

# 7000 trials take every showing that there is.
design --trials 7000 --out lists.csv > summary
grep -q 'D-efficiency *at least 9[5-9]' summary || { cat summary; exit 1; }
awk -F, '
  function fail(why) { print why; exit 1 }
  NR > 1 { trials++; sessions[$1]++; shown[$3]++; shown[$4]++; if ($3 == $4) alone++ }
  END {
    if (trials != 7000) fail("there are " trials " trials")
    if (alone) fail("a face is paired with itself")
    for (s = 1; s <= 20; s++) if (sessions[s] != 350) fail("session " s " has " sessions[s])
    for (i = 1; i <= 500; i++) if (shown["f" i] != (i % 10 ? 30 : 10)) fail("f" i " has " shown["f" i])
  }' lists.csv

# One more is refused, and nothing is saved.
code=0
design --trials 7001 --out more.csv 2> err || code=$?
test "$code" = 1
grep -q 'allow at most 7000' err
test ! -e more.csv
