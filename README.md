# facepairs

Chooses which pairs of faces to show in a "which looks older?" study, so that a budget of trials
measures the features' effects as precisely as it can. It saves session lists, and prints the
standard errors to expect and a bound on the design's efficiency.

## Running it

Build it with `stet build`, which writes tmp/main. Then:

    tmp/main example/faces.csv example/guesses.csv --trials 120 --sessions 4 \
      --max-showings 12 --out tmp/lists.csv

prints

    Trials                   120
    Sessions                 4
    Different pairs          24
    Faces used               23 of 24
    Most showings of a face  12
    D-efficiency             at least 99.9%

    Feature    Guess  Standard error
    wrinkles     2.5          0.4772
    gray_hair    1.5          0.4343
    jaw_mm      0.03         0.01201

and saves the lists, with a row for each trial in running order:

    session,trial,left,right
    1,1,f24,f14
    1,2,f19,f13

`--trials` and `--max-showings` are totals over all sessions, and `--trials` can be at most 1000000.
The same files and `--seed` give the same lists. The exit code is 1 if no design can be made, 2 for
a mistake in the input, such as a budget above that cap, and 3 if the output can't be written.

With 300 faces and 3,000 trials it takes about a second, and with 2,000 faces, 20 features and
10,000 trials about a minute. There's no cap on faces, but time and memory grow with the square of
their number, and 10,000 take minutes and some 2.5 GB. If memory runs out, the exit code is 102.

## Session rules

A volunteer runs one session, and remembers the answers. Three options control what one volunteer
sees. They work alone, together, and with the other options.

- `--unique-pairs`: no pair comes twice in a session, whichever face is on the left. It may come
  again in another session.
- `--max-per-session N`: no face is in more than N trials of a session, for N of at least 1. The
  limits for the whole study still apply, and a face's own `max_showings` doesn't lift this one.
- `--gap N`: at least N other trials come between any two of a session that show the same face. 0 is
  no rule, and a gap doesn't reach into the next session.

For example:

    tmp/main example/faces.csv example/guesses.csv --trials 120 --sessions 4 \
      --unique-pairs --max-per-session 4 --gap 2 --out tmp/lists.csv

prints

    Trials                   120
    Sessions                 4
    Different pairs          36
    Faces used               21 of 24
    Most showings of a face  16
    D-efficiency             at least 99.8%

    Feature    Guess  Standard error
    wrinkles     2.5          0.4829
    gray_hair    1.5          0.4188
    jaw_mm      0.03         0.01157

The efficiency compares the design with the best that also keeps your rules, so look at the standard
errors to see what the rules cost. The sessions may no longer share a pair's repeats evenly.

The order is still random within the rules, and a pair is as likely to come in a session's second
half as in its first. **Use `--unique-pairs` with a gap,** since a gap alone can make a session a
cycle of a few pairs, which a volunteer can predict.

With F faces that may be shown, a session can't be longer than:

| Option | Trials, rounded down |
|-|-|
| `--unique-pairs` | F × (F − 1) / 2 |
| `--max-per-session N` | F × N / 2 |
| `--gap N` | F / 2, if F is less than 2 × (N + 1) |

If one is, there's no design, and the message gives the first such option and its longest session.

Rules can be too tight in other ways. **The search can miss a design when they're very tight,** as
when the gap is nearly half the number of faces, or the limits leave no showing to spare. It then
says that it found none, and names your rules. Another `--seed` may find one. A design that's found
under such rules may also be further from the best than usual.

More volunteers are no obstacle, though. If it finds one session by itself, and repeating that would
keep your limits, any number of sessions of that length gets a design with the same `--seed`. They
may then have the same pairs, each in a random order. A very tight gap may allow only a few orders.

With 300 faces and 3,000 trials in 50 sessions, all three rules take a few seconds. With 1000000
trials they take minutes. When the search fails, it tries several ways to find one session to
repeat, so with hundreds of faces a refusal can take a minute or two.

## An easy start

With `--easy-start`, trial 1 of every session shows the face that your guesses make look oldest with
the one that they make look youngest. So volunteers get the idea, and you can spot one who has the
keys the wrong way round. It works with all the other options.

    tmp/main example/faces.csv example/guesses.csv --trials 120 --sessions 4 \
      --max-showings 12 --easy-start --out tmp/lists.csv

names the pair, with the older face first:

    Trials                   120
    Sessions                 4
    Opening pair             "f05" and "f03"
    Different pairs          20
    Faces used               23 of 24
    Most showings of a face  12
    D-efficiency             at least 98.6%

    Feature    Guess  Standard error
    wrinkles     2.5          0.4695
    gray_hair    1.5          0.4484
    jaw_mm      0.03         0.01206

How old a face looks is the sum, over the features, of the guess times the face's value. A tie goes
to the face that comes first in the faces file, and faces with a limit of 0 are left out.

The openers are ordinary trials. They're part of `--trials`, they count toward the showing limits
and the session rules, and **the older face may be on either side.** The efficiency is measured
against the same best design as without the flag, so it shows what the easy start costs.

With `--gap`, the two opening faces can't come again at once, so they lean toward a session's second
half, and the others slightly toward its first. If the gap is about a third of the number of faces
or more, other pairs may lean strongly too.

A study that's refused without the flag gets the same refusal with it. To tell, it searches without
the flag first, so a run takes about twice as long. There's also no design, and the message names
`--easy-start`, if:

- the guesses make every face look the same age, as when they're all 0;
- one of the two faces has a limit below the number of sessions, as f03 has with 5 sessions;
- too few other trials are left to measure every feature; or
- the search finds no other trials that keep the limits and the rules and measure every feature.

## The input

Both files are CSV in UTF-8 (in Excel, "CSV UTF-8"). Names may be in Japanese.

- **The faces** have a `face` column of names, and a column of numbers for each feature. An optional
  `max_showings` column gives a face its own limit, in place of `--max-showings`, and 0 leaves the
  face out. With no limit at all, the design will repeat a few pairs many times.
- **The guesses** have the columns `feature` and `guess`, and a row for every feature. A guess is
  how much one unit of the feature adds to the log odds that a face is called older. So 1.1 means
  that of two faces one unit apart, the higher is chosen 75% of the time. Write 0 if you have no idea.
  Any other columns are ignored.

If the faces can't tell some features apart, it names them and makes no design:

    facepairs: no design was made: these faces can't measure every feature.
      "wrinkles" and "gray_hair" can't be told apart: each follows from the other.
    Add faces that vary each feature by itself, or leave out the last feature on each line.

A rounded copy of a feature, such as a length in cm and again in inches, is judged by how far it is
from an exact copy. That's the standard deviation of what's left after the best straight-line fit,
as a share of the copy's own standard deviation.

- Within about 1.4 millionths, as when it's right to seven digits or so, it's refused as above.
- Otherwise, within about 7% (a correlation of 0.9975 or more), there's a design and a warning that
  the faces barely tell the two apart. Their standard errors may be huge.
- A rougher copy gets a design and no warning.

## Far-off values

The search favors extreme faces, so one slip in the faces file can take much of the budget, and make
a standard error look far too small. If there's a design, the summary ends with a line for each face
that has a far-off value. With f04's jaw_mm typed as 11.1 in the example, and no `--max-showings`:

    Warning: face "f04" is far from the others in "jaw_mm", and is in 39 of 120 trials.
    Check for a typing slip or a code for a missing value.

A value is far off if it's more than 10 usual distances from its feature's middle. The middle is the
median of the feature's values, and the usual distance is the median of the faces' distances from
the middle, leaving out distances of 0. A median of an even count is the lower of the two middle
numbers. Faces with a limit of 0 don't count. Numbers of up to 15 digits are judged exactly as
they're written.

The value may be real, so the lists, the figures and the exit code are the same as with no warning.
The rule can miss a small slip, such as 131 for 113, and can flag a real value of a skewed feature.
It can also miss a large one in a feature that hardly varies, such as a lone 999 among zeros.

## What the numbers mean

The model is that the left face is called older with probability `p = 1 / (1 + exp(-b·d))`, where
`b` is the effects and `d` is the difference in features. A trial adds `p (1 - p) d d'` to the
information matrix, and the search exchanges pairs to raise that matrix's determinant.

- **The standard errors** are the large-sample ones for all sessions together, each run once. They
  suppose that the guesses are right, and that all volunteers share the same effects.
- **The D-efficiency** compares the design with the best possible one for the same faces, guesses,
  budget, limits and session rules, with no easy start. At 98%, the best would be worth at most
  about 2% more trials. It's a lower bound.

**The efficiency can be far too low,** even for the best design, in these cases. Compare the
standard errors instead.

- There are hardly more trials than features.
- A handful of showings has to measure several features. That's when only a few faces with limits
  such as 1 or 2 have them, or when the guesses make the answer certain for every other pair.
- The limits leave hardly any choice of pairs, as when the budget is near the most that they allow,
  and one face has to be in most trials.
- The session rules are very tight, or there's a gap in sessions of just two or three trials.

## What's proved and what's tested

The proofs start from the faces, limits and guesses as they were read from your two files, and from
the options as they were parsed. They take Stet's libraries as given, such as its CSV writer and its
atomic save. The wording of the summary, the warnings and the refusals is only tested, and so is how
they write names and numbers.

**Proved of the saved file,** as a CSV reader would see it:
- It has a header and exactly `--trials` rows. They give the sessions and the faces of the design
  that was made, in order.
- Every name in it is one of your faces, no two faces have the same name, and no row has the same
  name on both sides.
- No name is in more rows than its face's own limit, or `--max-showings` if it has none.

**Proved of the search:** it starts from a random design that keeps to the budget and the limits,
with no face paired with itself. With no session rule and no easy start, there's such a start for
every budget that the limits can fill, if memory lasts. **It isn't proved that you get a design
whenever one exists,** and under tight session rules you may not.

**Proved of the refusals:**
- Lists are saved only if the features were judged to be ones that your faces can tell apart.
  Otherwise the refusal names at least one group of your features. The judging, and that it's the
  right group, are only tested.
- If the limits are said to allow at most so many trials, your budget is higher, and no design
  within the limits has more.
- `--easy-start` is blamed only if you gave it.

**Proved of the figures:** the standard errors and the bound are worked out from your faces, guesses
and limits, and from the same pairs that are saved. The bound is also given your session rules and
number of sessions. They reach the summary unchanged, and a run that succeeds prints that summary
and nothing else. Their arithmetic is only tested.

**Proved of the far-off warning:** if any value is judged to be far off, the summary ends with a
line for each face that has one and for no other, in order. Each line is made from just that face's
far-off features, and from the number of saved trials that show it. The lists and the figures are
finished before the warning is worked out, so it can't change them. Judging whether a value is far
off, and that there's no such warning otherwise, are only tested.

**Proved of your files:** only `--out` is written, at most once and by an atomic save, and only
after it was found to be neither input. A run that ends with exit code 1 or 2 has written no file.

**Checked at run time:** that the design's information matrix can be inverted, and that an estimate
of the rounding in the figures is within a millionth. Otherwise there's no design.

**Checked on every run:** that each session keeps the session rules. The search isn't proved to keep
them, so its lists are checked, and if they failed, the run would crash and save nothing. It's
proved that a file is saved only after that check, and that its rows then keep every rule that you
gave, within each session number. That there are as many sessions as you asked for is only tested.

The opening pair is checked in the same way. With `--easy-start`, it's proved that every session in
the saved file begins with the two faces that were chosen as the opening pair, and that the summary
is given the same two. That they're the oldest and the youngest is only tested.

**Only tested:**
- Reading the files, including that each face gets its own row's limit, that two faces' names
  can't differ only in case, and that a feature's name may be composed either way.
- Which features are named as inseparable, against exact arithmetic, and on both sides of the
  tolerances for a refusal and for a warning.
- Which values are far off, against exact arithmetic and on both sides of 10 usual distances. That
  includes decimals of up to 15 digits.
- That 1000000 trials are allowed, and more are refused.
- The printed standard errors, against the textbook's formulas applied to the saved lists.
- That the printed efficiency is never above the true one, against trying every design of small
  studies, against bounds worked out by hand, and against better designs of larger studies. That
  includes small studies with session rules. The argument is at the top of src/bound.stet.
- That it's close to the true one, even if only faces with low limits have some feature.
- The refusals for session rules: when a session is too long, the longest that's allowed, and that
  the guesses aren't blamed for what the rules cause.
- That an easy start takes the oldest and the youngest face, with ties, and that its efficiency is
  measured against the best design without it. Also its refusals, and that the others come first.
- That with no session rule, a seed's lists are as they've always been.
- That no pair or face leans toward either half of the sessions, beyond what an opener forces.
- That a singular matrix is never taken for one that can be inverted.
- The estimate of rounding, on studies with stray values and large offsets, and whether a refusal
  blames a face, a feature or the guesses.
- Whether the search finds a design when there is one, and how good it is. That includes finding
  many sessions where it finds one.
- That trials are numbered in order in each session, the sessions' lengths, that they share the
  pairs evenly if there's no session rule, that their order is random after any opener, and that
  each face's sides are balanced.
- That a crash or a failing disk leaves either the earlier lists or the new ones, whole, and that an
  input is recognized through a link.
