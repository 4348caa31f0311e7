# Notes

## Rules that must always hold

**Beans and grades**

1. A bean with several defects counts once, under the highest-ranked one.
2. A flawed bean is never counted as a sound one.
3. If a passing grade limits one of a bean's defects, the bean counts toward one of that grade's
   limits.
4. A lot gets the best grade whose limits its cut beans meet, and never one whose limits they break.
   The evidence that's printed agrees with that grade.
5. Cutting stops at the first draw that settles the grade, and goes on while it's borderline.
6. A bean that comes after its lot's closing day is never cut. A lot that isn't settled by then is
   undecided, and that never counts as a pass.
7. A lot is graded under the procedure in force when its inspection began: its first sample fixes
   both its level and its revision.
8. When a revision adds a defect, a lot that begins on or after its date gets the same counts as if
   the revised ranking had been there from the start. In a lot that was already open, that defect
   ranks below the lot's own, is shown, and counts toward no limit.

**Depots**

9. Every lot ends exactly once, and can only enter its own depot's record, with its own result.
10. A depot switches only when its own record meets a rule, and only passes relax its inspection.
11. Among the lots since a depot's last switch, undecided ones never keep a `failed` rule from being
    met.

**Reports**

12. Samples dated after some day never change the level of a lot that had begun by that day, the
    result or switch of one that had ended by then, or the `status` report for that day.
13. The beans that a procedure needs include those that it asked for and wasn't supplied.
14. If an open lot gets `send` more beans by its closing day, `grade` completes its next draw. Fewer
    never settle it, and `at most` always does.
15. `status` agrees with `grade`. A depot's next lot, if it begins on that date, gets the level and
    first draw that were shown. The warnings are just the switches that `grade` would still make
    with no more samples.

**The samples file**

16. A row of samples is never lost inside another row's cell.
17. Names that differ only in the kind of dash or apostrophe are never graded as two lots or two
    depots.

## Other rules

**Procedures**

- A name is made of letters, digits, `_` and `-`, so an accent has to be part of its letter and not
  a separate mark. The samples have to spell a defect in exactly the same way.
- A grade that passes can't come after one that fails.
- If a revision's `defects` line is refused for a name, the message gives that name.
- A limit that's missing is reported at its grade's line, or at the `defects` line of a revision
  that doesn't restate the grades.

**Switching**

- A revision doesn't clear a depot's level or its record.
- A rule can be met before the record has as many lots as it looks at: two failures out of two meet
  "2 of the last 5".

**Samples**

- Of several rows with a defect that's unknown or too early, the first in the file is reported.

**Reports**

- `grade` prints the lots in the order in which their inspections end.
- The beans that an undecided lot had by its closing day all count as cut, including those of the
  draw that ran out.
- Samples that come after a lot's grade is settled count as supplied, and don't change it.
- The dates in a lot's "Under" line are those of the first and last samples that were cut.
- If several defects were added while a lot was open, they rank among themselves, and have their
  columns, as on the day that it ends.
- A closing day can be after 9999-12-31, and is then printed with a year of five digits.
- `compare` tells results apart by the grade's name and whether it passes.
- `status` refuses an impossible date before it reads either file.
- `status` shows `1` under `switches after` if a revision has brought in a rule that the record
  already has enough lots for, since only a further lot can meet it.
