# Notes

## Rules that must always hold
1. The lists hold exactly as many trials as I budgeted.
2. No face is paired with itself.
3. No face is shown more often than its limit.
4. If these faces can't tell some features apart, I'm told which, and I get no design.
5. The standard errors are those of the lists that I was given, in my features' own units.
6. The efficiency that's reported is never more than the design really has, under my session rules.
7. A run that's refused or cut short spoils neither my input nor my earlier lists.
8. Whenever I get a design, every face with a far-off value is named, with the true number of trials
   that show it, and no other face is. No warning ever changes my lists or their figures.
9. Every session in my saved lists keeps every session rule that I gave. Otherwise I get no lists.
10. The opening pair that the summary names is trial 1 of every session in my saved lists.
11. Apart from an opener, a pair or a face is as likely to come in a session's second half as in its
    first. The one exception is an easy start with a gap, where they may lean as README.md says.
12. If the program finds one session by itself, and repeating it would keep my limits, I get a design
    for any number of sessions of that length.

## Other rules
- Every feature counts alike in the search, and the model has no term for a preference for one side.
- Features that follow from others to within rounding can't be told apart. A feature's spread is
  taken over all the faces, so one face with stray values can cause that refusal, or the warning.
  The message then names the first face that's far off in every feature of a group.
- A design is refused, and the feature named, if rounding could move the reported figures by more
  than a millionth. That takes values of about a billion times the differences that matter, or less
  if features are also hard to tell apart. A far-off face does the design no harm short of that.
- Errors that can be worked out never cause a refusal, however large they are.
- The refusals for tangled features and for the budget come before the one for a session's length.
- A search that fails says that it found no design, and not that none exists. Under session rules,
  the guesses or a feature's values are blamed only if there's no design without the rules either.
- The faces' ages are added up exactly, in decimal, to choose the opening pair, so 0.1 + 0.2 ties
  with 0.3. That holds for numbers of up to 15 digits.
- Sessions differ in length by at most one trial, with the longer ones first. There can't be more
  sessions than trials.
- An option's number that's too large for 64 bits is a mistake in the input.
- Two faces' names can't differ only in case or in Unicode composition. Two faces may have the same
  features. Spaces around a cell and empty rows are ignored.
- The guesses' extra columns may have no heading, or the same one. Two `feature` or `guess` columns
  are a mistake, and so is an unnamed column of the faces.
- Features' names that differ only in Unicode composition are one feature, which is printed as the
  faces spell it. Having both in one file is a mistake. Case matters.
- The lists begin with a byte-order mark if the faces file does, and names are written as given,
  even if a spreadsheet would take one for a formula.
- The lists replace the file that `--out` names before the summary is printed, even if that fails.
- At every point in the lists, each face has been on the left as often as on the right, give or take
  one.
