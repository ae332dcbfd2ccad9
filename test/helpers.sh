# What the scripts here share. Each starts in an empty folder, with the built program in $PROGRAM.

# Writes the example's faces.csv and guesses.csv, and its faces with no limits as unlimited.csv.
copy_example() {
  cp "$(dirname "$0")"/../example/*.csv .
  cut -d, -f1-4 faces.csv > unlimited.csv
}

# draw_study SEED FACES GUESS... writes faces.csv and guesses.csv. There's a feature for each guess,
# with values from 0 to 4. Every awk gives the same ones.
draw_study() {
  awk 'function draw() { state = state * 48271 % 2147483647; return state / 2147483647 }
    BEGIN {
      state = 7919 * ARGV[1]
      feature_count = ARGC - 3
      header = "face"
      print "feature,guess" > "guesses.csv"
      for (j = 1; j <= feature_count; j++) {
        header = header ",x" j
        print "x" j "," ARGV[2 + j] > "guesses.csv"
      }

      print header > "faces.csv"
      for (i = 1; i <= ARGV[2] + 0; i++) {
        row = "f" i
        for (j = 1; j <= feature_count; j++) row = row sprintf(",%.2f", 4 * draw())
        print row > "faces.csv"
      }
    }' "$@"
}

# design FACES OPTION... saves lists.csv and the summary.
design() {
  echo "$*"
  "$PROGRAM" "$@" guesses.csv --out lists.csv > summary
}

# expect_exit CODE ARGUMENT... runs the program, and saves what it prints as summary and err.
expect_exit() {
  wanted=$1
  shift
  code=0
  "$PROGRAM" "$@" > summary 2> err || code=$?
  test "$code" = "$wanted" || { echo "$* exited with $code"; exit 1; }
}

# figure LABEL prints the rest of that line of the summary.
figure() { sed -n "s/^$1  *//p" summary; }

# Prints the opening pair as OLDER,YOUNGER, or nothing if there's none.
opening_pair() { figure 'Opening pair' | sed -n 's/^"\(.*\)" and "\(.*\)"$/\1,\2/p'; }

# expect_efficiency PERCENT wants at least that, and below 100.
expect_efficiency() {
  percent=$(figure D-efficiency | sed -n 's/^at least \([0-9][0-9]\)\.[0-9]%$/\1/p')
  test "$percent" -ge "$1" || { cat summary; exit 1; }
}

# A pair's or a face's lead in a session is its trials in the first half less those in the second.
# By chance, the sum of its leads is within 4.5 standard deviations of 0. An opener is in neither
# half, and its gap does push its own faces back.
expect_no_lean() {
  awk -F, -v opener="$(opening_pair)" '
    function is_opening(face) { return index("," opener ",", "," face ",") }
    NR == FNR { last[$1] = $2; next }
    FNR > 1 {
      twice_middle = last[$1] + (opener ? 2 : 1)
      side = (2 * $2 < twice_middle) - (2 * $2 > twice_middle)
      if (!is_opening($3)) lead[$1, $3] += side
      if (!is_opening($4)) lead[$1, $4] += side
      if (!is_opening($3) && !is_opening($4)) lead[$1, $3 < $4 ? $3 " " $4 : $4 " " $3] += side
    }
    END {
      for (key in lead) {
        split(key, part, SUBSEP)
        sum[part[2]] += lead[key]
        squares[part[2]] += lead[key] ^ 2
      }
      for (name in sum) {
        if (sum[name] ^ 2 > 4.5 ^ 2 * squares[name]) { print name ": " sum[name]; exit 1 }
      }
    }' lists.csv lists.csv
}
