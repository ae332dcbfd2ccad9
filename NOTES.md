# Notes

## Open questions about the spec
- With `--easy-start` and a gap of about a third of the faces or more, a session's pairs may fit in
  hardly any other order, and then some lean strongly toward one half. I kept the design. Would you
  rather be warned, or give up some efficiency for pairs that are easier to reorder?

## Rules that must always hold
1. The lists hold exactly as many trials as I budgeted.
2. No face is paired with itself.
3. No face is shown more often than its limit.
4. If these faces can't tell some features apart, I'm told which, and I get no design.
5. The standard errors are those of the lists that I was given, in my features' own units.
6. The efficiency that's reported is never more than the design really has, under my session rules.
7. A run that's refused or cut short spoils neither my input nor my earlier lists.
8. Whenever I get a design, every face with a far-off value is named, with the true number of trials
   that show it, and no other face is.
9. A warning never changes my lists or their figures.
10. Every session in my saved lists keeps every session rule that I gave. Otherwise I get no lists.
11. The opening pair that the summary names is trial 1 of every session in my saved lists.
12. With no session rule, each seed gives the lists that it has always given.
13. With no easy start, a pair is as likely to come in a session's second half as in its first.
14. If the program finds one session by itself, and repeating it would keep my limits, I get a design
    for any number of sessions of that length.

## Other rules
- A value is far off if it's more than 10 usual distances from its feature's median, among the faces
  that may be shown. That's judged in decimal, so it's exact for numbers of up to 15 digits. It's
  only warned of, in the summary's last paragraph.
- A budget of more than 1000000 trials is a mistake in the input. There's no cap on faces.
- A showing limit covers the whole study, a pair may be shown more than once, and every feature
  counts alike.
- Features can't be told apart if one is a linear function of others to within about 1.4 millionths
  of its spread, or to within rounding. That includes a feature that never varies, and groups of
  three or more. Within about 7%, there's a design and a warning. The spread is over all the faces,
  so one with stray values can cause either. The message then names the first face that's far off in
  every feature of a group.
- A design is also refused if there are fewer trials than features, if the limits can't fill the
  budget, or if the guesses make the answers so certain that some effect's error can't be worked out.
  Short of that, there's a design, however large its errors. If the search finds no design for
  another reason, it says that, and not that none exists.
- A design is refused, and the feature named, if rounding could move the reported figures by more
  than a millionth. That takes values of about a billion times the differences that matter, or less
  if features are also hard to tell apart. A far-off face does the design no harm short of that.
- The session rules are `--unique-pairs`, `--max-per-session` and `--gap`. `--gap 0` is no rule, so
  it changes no list and is named in no message. As with `--seed`, a number too large for 64 bits is
  a mistake in the input.
- After the refusals for tangled features and for the budget comes the one for a session that's
  longer than a rule allows with these faces. It names the first such rule, in the order above.
- If the search finds no design within the session rules, it says that, and names them. The guesses
  or a feature's values are blamed only if there's no design without the rules either.
- The opening pair is chosen among the faces that may be shown. Their ages are added up exactly, in
  decimal, so 0.1 + 0.2 ties with 0.3. That holds for numbers of up to 15 digits.
- A study that's refused without `--easy-start` gets the same refusal with it. Any other refusal
  names the flag. No other pair stands in for the opening pair if there's none, or if a limit rules
  it out.
- Sessions differ in length by at most one trial, with the longer ones first. With no session rule,
  they share each pair's repeats evenly. There can't be more sessions than trials.
- The order in a session is random within the session rules, after any opener. So without `--gap` a
  face may come twice in a row, and without `--unique-pairs` the opening pair may come again. No
  pair or face leans toward either half, beyond chance and what an opener's gap forces.
- At every point in the lists, each face has been on the left as often as on the right, give or take
  one. The model has no term for a preference for one side.
- Two faces' names can't differ only in case or in Unicode composition. Two faces may have the same
  features. Spaces around a cell and empty rows are ignored.
- Extra columns in the guesses are ignored, even with no heading or the same one. Two `feature` or
  `guess` columns are a mistake, and so is an unnamed column of the faces.
- Features' names that differ only in Unicode composition are one feature, which is printed as the
  faces spell it. Having both in one file is a mistake. Case matters.
- The lists replace the file that `--out` names. They begin with a byte-order mark if the faces file
  does, and names are written as given, even if a spreadsheet would take one for a formula.
- The lists are saved before the summary is printed, so they're already replaced if printing fails.
- The efficiency is rounded down, so even the best design is reported as "at least 99.9%".
