#!/bin/sh
# Runs the built program, $PROGRAM, on a large study, and checks the lists that it saves.
set -e
. "$(dirname "$0")"/helpers.sh

# 500 faces with 10 features. Every tenth face may be shown 10 times, and the others 30 times.
draw_study 1 500 -0.3 -0.2 -0.1 0 0.1 0.2 0.3 0.4 0.5 0.6
awk '{ print $0 "," (NR == 1 ? "max_showings" : NR % 10 == 1 ? 10 : "") }' faces.csv > limited.csv
options="--max-showings 30 --sessions 20"

# 7000 trials take every showing that there is.
design limited.csv $options --trials 7000
expect_efficiency 95
awk -F, '
  function fail(why) { print why; exit 1 }
  NR > 1 { trials++; sessions[$1]++; shown[$3]++; shown[$4]++; if ($3 == $4) alone++ }
  END {
    if (trials != 7000) fail("there are " trials " trials")
    if (alone) fail("a face is paired with itself")
    for (s = 1; s <= 20; s++) if (sessions[s] != 350) fail("session " s " has " sessions[s])
    for (i = 1; i <= 500; i++) if (shown["f" i] != (i % 10 ? 30 : 10)) fail("f" i " has " shown["f" i])
  }' lists.csv

# One more is refused, and nothing is saved.
expect_exit 1 limited.csv guesses.csv $options --trials 7001 --out more.csv
grep -q 'allow at most 7000' err
test ! -e more.csv
