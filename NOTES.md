# Notes

## Open questions about the spec
- **Is a showing limit for the whole study, or for one session?** It's taken to be for the whole
  study, which is the stricter reading. Each side of a trial counts as one showing.
- **May a pair be shown twice?** The spec doesn't forbid it, and the best designs repeat pairs, so
  it may. Lower showing limits give more varied lists.
- **Are some effects of more interest than others?** The spec asks for the determinant of the whole
  information matrix, so every feature in the faces file counts alike, and each needs a guess.

## Rules that must always hold
1. The lists hold exactly as many trials as I budgeted.
2. No face is paired with itself.
3. No face is shown more often than its limit.
4. If these faces can't tell some features apart, I'm told which, and I get no design.
5. The standard errors are those of the lists that I was given, in my features' own units.
6. The efficiency that's reported is never more than the design really has.
7. A run that's refused or cut short spoils neither my input nor my earlier lists.
