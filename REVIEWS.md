# Reviews

## 2027-01-07, of commit 27a132c

One small bug, and four gaps for the owner to decide.

### What was tried
- About 5,500 drawn studies with all the options, against a separate checker in exact or 80-digit
  arithmetic: the budget, limits, session rules, openers, sides, standard errors and far-off warnings.
  It found the bug below, and nothing else.
- About 7,000 small studies against trying every design. The efficiency was never overstated. The 11
  that were refused though a design existed all needed a pair at log odds above 30.
- 443 studies whose limits came from a known schedule, with 0 to 2 showings to spare. All got a design.
- About 500 studies with and without `--easy-start`. The drop in efficiency matched its true cost.
- Up to 1,024 faces, 50 features and 1000000 trials, and sessions as long as the rules allow.
- Japanese and quoted names, odd numbers, a file cut short, the lists as input, input from a pipe, and
  `--out` as a link, a pipe, a folder and another path to an input.

### Bug: a value at exactly 10 usual distances can be called far off, if it has decimals
With the guess `wrinkles,0`, `--trials 10`, and these faces:

    face,wrinkles
    a,0.4
    b,0.5
    c,0.6
    d,1.5

There should be no warning. The middle is 0.5 and the usual distance is 0.1, so d is exactly 10 usual
distances away. README.md asks for more than 10, and rule 8 of NOTES.md says that no other face is
named. The same faces as 4, 5, 6 and 15 get no warning. But the program prints:

    Warning: face "d" is far from the others in "wrinkles", and is in 10 of 10 trials.

The lists and the figures are right.

### For the owner to decide
1. **Many sessions, each as long as `--max-per-session` allows, can get no design though there is
   one.** README.md warns of this for very tight rules, but "everyone sees each face 5 times" is an
   ordinary plan. Take the example without its `max_showings` column, and
   `--unique-pairs --gap 2 --max-per-session 5`:

   | Other options | Seeds 1 to 5 |
   |-|-|
   | `--trials 60` | a design, at 99.8% |
   | `--trials 1800 --sessions 30` | a design, at 99.6% |
   | `--trials 1800 --sessions 30 --max-showings 150` | exit code 1 |
   | `--trials 12000 --sessions 200` | exit code 1 |

   The second row's lists keep the third's limit, and the first row's session, given 200 times, would
   do for the fourth. The message suggests another seed or more sessions. Should these get a design?
2. **A lone code for a missing value gets no warning,** as README.md says. With `glasses` of 0, 0, 0
   and 999, a guess of 0 and 10 trials, the standard error is 0.0006331. With 1 for 999 it's 0.6325.
   Should that be warned of?
3. **The best design can be reported as "at least 7.9%",** with no session rule and 11 trials for two
   features. It's a true lower bound, but not a case in which README.md says to expect a loose one.
   The faces are (134.3, 0.2), (106.1, 0.8), (110.6, 0.6) and (115.8, 0.5), the third has a limit of
   1, and the guesses are -1.92 and 0.5. Is that loose a bound acceptable under such strong guesses?
4. **`--out` replaces any file but the two inputs without asking,** as NOTES.md says, even lists that
   volunteers have begun. And a name such as `=1+1` or `001` is saved as it is, so a spreadsheet may
   change it. Are both still wanted?
