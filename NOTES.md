# Notes

## Open questions about the spec

- Is it right to refuse a little more than a cell with a line break and a row's commas? That alone
  doesn't keep rule 19: with three columns of notes, ditto marks can hide a row and share its commas
  between two cells. So a row is also refused if it runs over two lines that each have a row's
  commas and a date, and the header if it runs over a line with four commas and a date.

## Rules that must always hold

1. A bean with several defects counts once, under the highest-ranked one.
2. A lot gets the best grade whose limits its cut beans meet, and never one whose limits they break.
3. Cutting stops at the first draw that settles the grade, and goes on while it's borderline.
4. A lot that isn't settled by its closing day is undecided, and that never counts as a pass.
5. A lot is graded under the procedure in force when its inspection began: its first sample fixes
   both its level and its revision.
6. A depot switches only when its own record meets a rule, and only passes relax its inspection.
7. The beans that a procedure needs include those that it asked for and wasn't supplied.
8. Every lot ends exactly once, and can only enter its own depot's record, with its own result.
9. A flawed bean is never counted as a sound one.
10. The evidence that's printed for a grade agrees with that grade.
11. Adding samples dated after some day never changes the level of a lot that had begun by that day,
    or the result or switch of one that had ended by then.
12. A bean that comes after its lot's closing day is never cut.
13. Among the lots since a depot's last switch, undecided ones never keep a `failed` rule from being
    met.
14. If an open lot gets `send` more beans by its closing day, `grade` completes its next draw. Fewer
    never settle it, and `at most` always does.
15. `status` agrees with `grade`. A depot's next lot, if it begins on that date, gets the level and
    first draw that were shown. The warnings are just the switches that `grade` would still make
    with no more samples.
16. Samples dated after the date that `status` is given change nothing in its report.
17. A lot that begins on or after the date of a revision that adds a defect gets the same counts as
    if the revised ranking had been there from the start.
18. In a lot that was already open when a revision added a defect, that defect ranks below the lot's
    own, is shown, and counts toward no limit.
19. A row of samples is never lost inside another row's cell.
20. If a passing grade limits one of a bean's defects, the bean counts toward one of that grade's
    limits.
21. Names that differ only in the kind of dash or apostrophe are never graded as two lots or two
    depots.

## Other rules

- Lots enter a depot's record, and are printed, in the order in which their inspections end.
- A depot is switched by the rules in force on the day that a lot ends, even if an earlier revision
  graded that lot. A revision doesn't clear a depot's level or its record.
- Every switch starts a fresh record, even one that undecided lots caused, so the failures before it
  no longer count.
- A revision's `defects` line may add names anywhere. Leaving out a defect of the ranking that it
  replaces, listing a name twice or using a tally's name is a mistake, and the message names it.
- A lot has a column for each defect that's ranked on the day that it ends, even if it has no such
  bean. Those that were added since it began come after its own, in that day's order, and a bean
  counts under the first column that it has a defect for.
- A lot that was still open when its depot switched enters the new record, except that a light pass
  is left out at a depot that has since gone strict.
- A rule can be met before the record has as many lots as it looks at: two failures out of two meet
  "2 of the last 5". It's only met by a lot of the kind that it counts.
- The beans that an undecided lot had by its closing day all count as cut, including those of the
  draw that ran out.
- Samples that come after a lot's grade is settled count as supplied, and don't change it.
- The dates in a lot's "Under" line are those of the first and last samples that were cut.
- A closing day can be after 9999-12-31, and is then printed with a year of five digits.
- A lot is known by its depot and its name, so two depots may use the same lot number. The office
  doesn't list its depots, and a number names one lot at its depot for the whole season.
- One mistake in a file stops the run, and nothing is graded. These are mistakes too: a defect that
  the procedure doesn't rank on its sample's date, and a bean that's listed twice.
- Of several rows with a defect that's unknown or too early, the first in the file is reported.
- The samples' columns may come in any order and case, and other columns are ignored. But one with
  no name has to be empty if it's to the right of `defects`, since defects may have spilled into it.
- In a procedure, a name is made of letters, digits, `_` and `-`, so an accent has to be part of its
  letter and not a separate mark. The samples have to spell a defect in exactly the same way.
- A limit that's missing is reported at its grade's line, or at the `defects` line of a revision
  that doesn't restate the grades.
- A grade that passes can't come after one that fails.
- `compare` gives a range for undecided lots with the other lots at the levels that they had, and
  warns that those could change.
- `compare` tells results apart by the grade's name and whether it passes.
- `status` refuses an impossible date before it reads either file.
- `status` shows `1` under `switches after` if a revision has brought in a rule that the record
  already has enough lots for, since only a further lot can meet it.
