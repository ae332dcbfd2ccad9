# facepairs

Chooses which pairs of faces to show in a "which looks older?" study, so that a budget of trials
measures the features' effects as precisely as it can. It saves session lists, and prints the
standard errors to expect and a bound on the design's efficiency.

## Running it

Build it with `stet build`, which writes tmp/main. Then:

    tmp/main example/faces.csv example/guesses.csv --trials 120 --sessions 4 \
      --max-showings 12 --out tmp/lists.csv

prints

    Trials                   120
    Sessions                 4
    Different pairs          24
    Faces used               23 of 24
    Most showings of a face  12
    D-efficiency             at least 99.9%

    Feature    Guess  Standard error
    wrinkles     2.5          0.4772
    gray_hair    1.5          0.4343
    jaw_mm      0.03         0.01201

and saves the lists, with a row for each trial in running order:

    session,trial,left,right
    1,1,f24,f14
    1,2,f19,f13

`--trials` and `--max-showings` are totals over all sessions. The same files and `--seed` give the
same lists. The exit code is 1 if no design can be made, 2 for a mistake in the input, and 3 if the
output can't be written. With 300 faces and 3,000 trials it takes about a second, and with 2,000
faces, 20 features and 10,000 trials about a minute.

## The input

Both files are CSV in UTF-8 (in Excel, "CSV UTF-8"). Names may be in Japanese.

- **The faces** have a `face` column of names, and a column of numbers for each feature. An optional
  `max_showings` column gives a face its own limit, in place of `--max-showings`, and 0 leaves the
  face out. With no limit at all, the design will repeat a few pairs many times.
- **The guesses** have the columns `feature` and `guess`, and a row for every feature. A guess is
  how much one unit of the feature adds to the log odds that a face is called older. So 1.1 means
  that of two faces one unit apart, the higher is chosen 75% of the time. Write 0 if you have no idea.

If the faces can't tell some features apart, it names them and makes no design:

    facepairs: no design was made: these faces can't measure every feature.
      "wrinkles" and "gray_hair" can't be told apart: each follows from the other.
    Add faces that vary each feature by itself, or leave out one feature from each line.

## What the numbers mean

The model is that the left face is called older with probability `p = 1 / (1 + exp(-b·d))`, where
`b` is the effects and `d` is the difference in features. A trial adds `p (1 - p) d d'` to the
information matrix, and the search exchanges pairs to raise that matrix's determinant.

- **The standard errors** are the large-sample ones for all sessions together, each run once. They
  suppose that the guesses are right, and that all volunteers share the same effects.
- **The D-efficiency** compares the design with the best possible one for the same faces, guesses,
  budget and limits. At 98%, the best would be worth at most about 2% more trials. It's a lower
  bound, and can be well below the truth when there are hardly more trials than features.

## What's proved and what's tested

**Proved,** of every plan that's made:
- It has exactly the budgeted number of trials.
- No face is paired with itself.
- No face is shown more often than its own limit, or `--max-showings` if it has none.

These hold through every exchange, and through the dealing into sessions. For the random design
that the search starts from, the last two are checked on every call, as each trial is added. It's
also proved that nothing is saved unless a plan was made.

**Only tested:**
- Reading the files, and writing the plan out as CSV.
- That a budget is refused as too large only if the limits can't fill it.
- Which features are named as inseparable, against exact arithmetic.
- The standard errors, against the textbook's formulas.
- The search, and that the bound is never above the true efficiency, against trying every design
  of small studies. The argument for the bound is at the top of src/bound.stet.
- That sessions share the pairs evenly, and that each face's sides are balanced.
- That a refusal, a crash or a failing disk leaves the earlier lists whole, and that `--out` can't
  overwrite an input.
