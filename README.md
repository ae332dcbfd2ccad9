# facepairs

This command plans a study in which volunteers say which of two faces looks older. You describe the
faces by numeric features, guess each feature's effect and set a budget of trials. It chooses the
pairs that measure those effects most precisely, and saves a list of trials for each session.

## Making a design

You need two CSV files in UTF-8 (in Excel, "CSV UTF-8"). Names may be in Japanese. The first lists
the faces, with a column of numbers for each feature. example/faces.csv has 24 faces, and begins:

    face,wrinkles,gray_hair,jaw_mm,max_showings
    f01,0.24,0.54,116,
    f02,0.92,0.47,123,
    f03,0.07,0.01,131,4

The `max_showings` column is optional. It gives a face its own limit, in place of `--max-showings`,
and 0 leaves the face out. The second file has a guess for every feature, as in example/guesses.csv:

    feature,guess
    wrinkles,2.5
    gray_hair,1.5
    jaw_mm,0.03

A guess is how much one unit of the feature adds to the log odds that a face is called older. So 1.1
means that of two faces one unit apart, the higher is chosen 75% of the time. Write 0 if you have no
idea. Any other columns of this file are ignored.

Build the command, and ask for 120 trials in 4 sessions, with no face shown more than 12 times:

    stet build
    tmp/main example/faces.csv example/guesses.csv --trials 120 --sessions 4 \
      --max-showings 12 --out tmp/lists.csv

It prints this summary:

    Trials                   120
    Sessions                 4
    Different pairs          24
    Faces used               23 of 24
    Most showings of a face  12
    D-efficiency             at least 99.9%

    Feature    Guess  Standard error
    wrinkles     2.5          0.4772
    gray_hair    1.5          0.4343
    jaw_mm      0.03         0.01201

The lists are in tmp/lists.csv, which has a row for each trial in running order, and begins:

    session,trial,left,right
    1,1,f24,f14
    1,2,f19,f13

The budget and the limits are totals over all sessions. With no limit, a few pairs are repeated many
times. The sessions share each pair's repeats evenly, in a random order, so a face may come twice in
a row. The same files, options and `--seed` give the same lists. The exit code is 1 if no design can
be made, 2 for a mistake in the input and 3 if the output can't be written.

A budget above 1000000 trials is a mistake in the input. With 300 faces and 3,000 trials a run takes
about a second, and with 2,000 faces, 20 features and 10,000 trials about a minute. There's no cap
on faces, but time and memory grow with the square of their number, and 10,000 take minutes and some
2.5 GB. If memory runs out, the exit code is 102.

## Reading the summary

The model is logistic: the left face is called older with probability `1 / (1 + exp(-b·d))`, where
`b` is the effects and `d` is the difference in features. The standard errors are the large-sample
ones for all sessions together, each run once. They suppose that your guesses are right, and that
all volunteers share the same effects.

The D-efficiency compares the design with the best possible one for the same faces, guesses, budget,
limits and session rules, with no easy start. At 98%, the best would be worth at most about 2% more
trials. It's a lower bound, rounded down, so even the best design gets 99.9% at most. **It can be
far too low** in these cases, where you should compare the standard errors instead:

- There are hardly more trials than features.
- A handful of showings has to measure several features, because only a few faces with low limits
  have them, or because the guesses make the answer certain for every other pair.
- The limits leave hardly any choice of pairs, as when one face has to be in most trials.
- The session rules are very tight, or there's a gap in sessions of just two or three trials.

## Session rules

A volunteer runs one session, and remembers the answers. These options control what one volunteer
sees. You can combine them, and the limits for the whole study still apply. A session that's longer
than the last column allows for F faces is refused, and the message names the first such option.

| Option | Rule within each session | Most trials, rounded down |
|-|-|-|
| `--unique-pairs` | No pair comes twice, either way round. | F × (F − 1) / 2 |
| `--max-per-session N` | No face is in more than N trials, whatever its own limit. | F × N / 2 |
| `--gap N` | At least N other trials come between two that share a face. 0 is no rule. | F / 2, if F < 2 × (N + 1) |

The standard errors show what the rules cost. The order is still random within the rules, but the
sessions may no longer share a pair's repeats evenly. **Use `--unique-pairs` with a gap,** since a
gap alone can make a session a cycle of a few pairs, which a volunteer can predict.

**The search can miss a design when the rules are very tight,** as when the gap is nearly half the
number of faces, or the limits leave no showing to spare. It then names your rules, and another
`--seed` may find one, though it may be further from the best than usual. If it finds one session by
itself, and repeating that would keep your limits, any number of sessions of that length gets a
design with the same seed. They may have the same pairs, and a very tight gap may allow few orders.

With all three rules, 300 faces and 3,000 trials take a few seconds, and 1000000 trials take
minutes. With hundreds of faces, a refusal can take a minute or two.

## An easy start

With `--easy-start`, every session opens with the face that your guesses make look oldest and the
one that they make look youngest. So volunteers get the idea, and you can spot one who has the keys
the wrong way round. Add it to the example, and the summary names the pair, older face first:

    Opening pair             "f05" and "f03"

How old a face looks is the sum of each guess times the face's value. A tie goes to the earlier face
in the file, and faces with a limit of 0 are left out. The openers are ordinary trials, which count
toward the budget, the limits and the session rules, and **the older face may be on either side.**
The efficiency shows what they cost, and the run takes about twice as long.

With `--gap`, the opening faces can't come again at once, so they lean toward a session's second
half, and the others toward its first, usually slightly. **If the gap is about a third of the number
of faces or more, other pairs may lean strongly too,** and there's no warning.

A study that's refused without the flag gets the same refusal with it. The message names the flag if
every face looks the same age, if an opening face's limit is below the number of sessions, or if too
few other trials are left, or none are found, to measure every feature within your limits and rules.

## Refusals and warnings

There's no design if there are fewer trials than features, if the limits can't fill the budget, if
the guesses make the answers too certain to measure an effect, or if rounding would spoil the
figures. Nor is there one if a feature never varies, or follows from others. Then the message
names those features:

    facepairs: no design was made: these faces can't measure every feature.
      "wrinkles" and "gray_hair" can't be told apart: each follows from the other.
    Add faces that vary each feature by itself, or leave out the last feature on each line.

A rounded copy of a feature, such as a length in cm and again in inches, is judged by the share of
its standard deviation that's left after the best straight-line fit. Within about 1.4 millionths,
it's refused. Within about 7% (a correlation of 0.9975), there's a design and a warning, and the
standard errors may be huge. A rougher copy gets no warning.

The search favors extreme faces, so one typing slip can take much of the budget, and make a standard
error look far too small. So the summary ends with a line for each face that has a far-off value,
though nothing else changes. With f04's jaw_mm typed as 11.1, and no `--max-showings`, it says:

    Warning: face "f04" is far from the others in "jaw_mm", and is in 39 of 120 trials.
    Check for a typing slip or a code for a missing value.

A value is far off if it's more than 10 usual distances from its feature's median. The usual
distance is the median of the faces' distances from there, leaving out distances of 0. The median of
an even count is the lower middle number, faces with a limit of 0 don't count, and numbers of up to
15 digits are judged exactly. The rule can flag a real value of a skewed feature. It can miss a
small slip, such as 131 for 113, and a large one in a feature that hardly varies, such as a lone 999
among zeros.

## What's proved and what's only tested

The proofs start from your files and options as they were read, and take Stet's libraries as given,
such as its CSV writer and its atomic save. Reading the input and the wording of what's printed are
only tested. `stet prove` checks the proofs, and `stet test --scripts` runs the tests.

It's proved that the saved file has exactly `--trials` rows of your faces, that no face is paired
with itself, and that none is shown more often than its limit. Only `--out` is written, by one
atomic save, after it was found to be neither input, and a run that exits with 1 or 2 writes no
file. Links, crashes and failing disks are only tested.

The session rules and the opening pair are checked on every run, since the search isn't proved to
keep them. If that check failed, the run would crash and save nothing. It's proved that a file
that's saved keeps your rules, and opens each session with the pair that the summary is given. That
those faces are the oldest and the youngest is only tested. So are the number and the lengths of the
sessions, their random order, and each face's balance between left and right.

It's proved that the standard errors and the efficiency are worked out from your study and from the
pairs that are saved. Each run checks that they can be worked out, and that its estimate of their
rounding is within a millionth. Their arithmetic is only tested, against the textbook's formulas and
against trying every design of small studies. That includes the efficiency never being overstated,
for which src/bound.stet gives the argument.

It's proved that lists are saved only if the features were judged to be ones that your faces can
tell apart, and that otherwise the refusal names some of them. It's also proved that if any values
are judged to be far off, the warning has a line for just those faces, with their true numbers of
trials. Both judgments are only tested, and so is that there's no such warning otherwise.

It's proved that the limits are said to allow too few trials only when no design could fill the
budget, and that `--easy-start` is blamed only if you gave it. The other refusals are only tested.
**It isn't proved that you get a design whenever one exists,** or that it's a good one. That's only
tested too.
