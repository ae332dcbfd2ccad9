# Reviews

## 2027-01-07, of commit 27a132c

One small bug, and four gaps for the owner to decide.

### What was tried
- About 5,500 drawn studies with all the options, against a separate checker in exact or 80-digit
  arithmetic: the budget, limits, session rules, openers, sides, standard errors and far-off warnings.
  It found the bug below, and nothing else.
- About 7,000 small studies against trying every design. The efficiency was never overstated. The 11
  that were refused though a design existed all needed a pair at log odds above 30.
- 443 studies whose limits came from a known schedule, with 0 to 2 showings to spare. All got a design.
- About 500 studies with and without `--easy-start`. The drop in efficiency matched its true cost.
- Up to 1,024 faces, 50 features and 1000000 trials, and sessions as long as the rules allow.
- Japanese and quoted names, odd numbers, a file cut short, the lists as input, input from a pipe, and
  `--out` as a link, a pipe, a folder and another path to an input.

### Bug: a value at exactly 10 usual distances can be called far off, if it has decimals
With the guess `wrinkles,0`, `--trials 10`, and these faces:

    face,wrinkles
    a,0.4
    b,0.5
    c,0.6
    d,1.5

There should be no warning. The middle is 0.5 and the usual distance is 0.1, so d is exactly 10 usual
distances away. README.md asks for more than 10, and rule 8 of NOTES.md says that no other face is
named. The same faces as 4, 5, 6 and 15 get no warning. But the program prints:

    Warning: face "d" is far from the others in "wrinkles", and is in 10 of 10 trials.

The lists and the figures are right.

### For the owner to decide
1. **Many sessions, each as long as `--max-per-session` allows, can get no design though there is
   one.** README.md warns of this for very tight rules, but "everyone sees each face 5 times" is an
   ordinary plan. Take the example without its `max_showings` column, and
   `--unique-pairs --gap 2 --max-per-session 5`:

   | Other options | Seeds 1 to 5 |
   |-|-|
   | `--trials 60` | a design, at 99.8% |
   | `--trials 1800 --sessions 30` | a design, at 99.6% |
   | `--trials 1800 --sessions 30 --max-showings 150` | exit code 1 |
   | `--trials 12000 --sessions 200` | exit code 1 |

   The second row's lists keep the third's limit, and the first row's session, given 200 times, would
   do for the fourth. The message suggests another seed or more sessions. Should these get a design?
2. **A lone code for a missing value gets no warning,** as README.md says. With `glasses` of 0, 0, 0
   and 999, a guess of 0 and 10 trials, the standard error is 0.0006331. With 1 for 999 it's 0.6325.
   Should that be warned of?
3. **The best design can be reported as "at least 7.9%",** with no session rule and 11 trials for two
   features. It's a true lower bound, but not a case in which README.md says to expect a loose one.
   The faces are (134.3, 0.2), (106.1, 0.8), (110.6, 0.6) and (115.8, 0.5), the third has a limit of
   1, and the guesses are -1.92 and 0.5. Is that loose a bound acceptable under such strong guesses?
4. **`--out` replaces any file but the two inputs without asking,** as NOTES.md says, even lists that
   volunteers have begun. And a name such as `=1+1` or `001` is saved as it is, so a spreadsheet may
   change it. Are both still wanted?

## 2027-01-07, second review, of commit 07d5659

Two bugs, of which one is small, and two more gaps for the owner. The findings above still stand,
since the code hasn't changed.

### What was tried
- Whether the order in a session is random, by comparing the first halves of many sessions with the
  second halves, under each rule. That found bug 1. With no gap, neither half was favored.
- 330 studies with factorial, rare 0/1, polynomial or clustered features, each run with more and
  more of the options. Adding one never gave a design where there was none, or one over 3% better.
- 200 such studies against a build from before `--easy-start`. The lists, summaries and refusals
  were the same, as rule 12 of NOTES.md asks.
- 1,000 faces with only 8 sets of values, 80 faces with 79 features, and 300 faces with
  gaps of up to 149. None took more than 15 seconds.
- Files in the forms that R, pandas and Excel write, other encodings and line endings, look-alike
  names, the same content twice, and options that are repeated or at their limits. That found bug 2.
- One core against four, four runs saving to one file at once, runs killed during the search, and
  `--out /dev/stdout`. The lists were always whole, and as the seed gives them.

### Bug 1: with `--gap`, the order in a session isn't random, and some pairs nearly always come early
With the example's two files:

    --trials 800 --sessions 20 --unique-pairs --gap 5

README.md and NOTES.md both say that the order is random within the rules. A session that's read
backwards keeps the same rules, so a pair should come in its second half as often as in its first.
But f08 with f23 is in the first half of all 20 sessions, and **among the first 5 of 40 trials in 19
of them.** There's no warning. It isn't luck, and it doesn't take a tight gap. For that pair:

| Options, with `--unique-pairs` | Seeds | First half | Second half |
|-|-|-|-|
| `--trials 120 --sessions 4 --gap 5` | 1 to 40 | 152 | 8 |
| `--trials 4000 --sessions 100 --gap 5` | 1 | 98 | 2 |
| `--trials 4000 --sessions 100 --gap 3` | 1 | 89 | 11 |
| `--trials 4000 --sessions 100 --gap 2` | 1 | 57 | 43 |

It happens to faces too, and with `--gap` alone: `--trials 4000 --sessions 100 --gap 5` shows f05 157
times in first halves and 77 in second halves. So nearly every volunteer meets some pairs before
they've had any practice, and practice or tiredness gets mixed up with the features' effects. A
random order is there to prevent that.

### Bug 2 (small): an extra column in the guesses is refused if it has no heading
With the faces `face,x`, `a,0` and `b,1`, `--trials 2`, and the guesses as R's `write.csv` saves them:

    "","feature","guess"
    "1","x",1

There should be a design, since NOTES.md says that extra columns in the guesses are ignored. But the
exit code is 2, with `line 1: column 1 has no name`. Remarks in a last column with no heading are
refused in the same way, and so are two extra columns that are both headed `note`.

### For the owner to decide
1. **The best design can be reported as "at least 39.4%" in an ordinary study,** if only faces with a
   low limit have some feature. Gap 3 above took very strong guesses, but here they're 1 for
   `wrinkles` and 0 for `glasses`:

       face,wrinkles,glasses,max_showings
       a,0,0,
       b,1,0,
       c,0,1,4

   It pairs a with c 4 times, and a with b otherwise, which is the best that there is. That's
   reported as 92.7% for 120 trials, 39.4% for 1200 and 18.2% for 6000. The bound is true, but
   README.md says to expect a loose one only with few trials or tight session rules, so a researcher
   may throw a perfect design away. Should it be tighter, or should README.md name this case?
2. **`--gap` by itself can turn a session into a cycle.** In the example with
   `--trials 120 --sessions 4 --gap 2`, session 1 has f09 with f15 as trials 1, 4, 7 and so on to 28,
   and f10 with f11 straight after each. That keeps the rule, and README.md warns that a few pairs
   are repeated, but a volunteer can now tell which comes next. Should README.md advise
   `--unique-pairs` or `--max-per-session` with a gap?
