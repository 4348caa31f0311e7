# Notes

## Open questions about the spec

- **What is "the procedure in force"?** It could mean the depot's light or strict inspection, or a
  dated revision of the office's rules. Both are fixed by the lot's first sample.
- **When has a lot run out of samples?** The file is taken as all that will be supplied, so a lot
  runs out at its last sample, and enters its depot's record then. Adding a sample to an undecided
  lot can therefore change how that depot's later lots are inspected, even those already reported.
  In the example season, one more bean for B-3 on 2027-01-09 moves B-4, B-5 and B-6 from strict to
  light. Should a lot close instead after a number of days that the office sets?
- **Does an undecided lot count against a depot?** It takes a place among the depot's last lots, so
  it breaks a run of passes. Whether it also leads to strict inspection is for the procedure to say.
  Under "2 of the last 5 lots failed", four undecided lots of one bean each push a failure out of
  the window, just as four passes would. Should such a rule skip undecided lots? "did not pass"
  doesn't have this gap.
- **What does a procedure need, when a lot is undecided?** The range keeps every other lot at the
  level that it had, so it isn't a bound on what would happen if the beans came. The example's 2,550
  to 2,650 becomes 1,850 if B-3 gets 200 sound beans, and "fewer" can turn into "more". The report
  warns that later lots could change. Should it give the wider range over every way a lot could end?
- **Does a lot that was still open when its depot switched count afterwards?** Yes, except that a
  pass under light inspection is left out of the record of a depot that has since gone strict.
- **Should the office list its depots, and may a lot's number be used again?** Today a misspelled
  depot, or one with a look-alike letter, is a new one at the starting level. A number that's used
  again is the same lot, so its new samples are ignored if the old ones settled the grade.

## Rules that must always hold

1. A bean with several defects counts once, under the highest-ranked one.
2. A lot gets the best grade whose limits its cut beans meet, and never one whose limits they break.
3. Cutting stops at the first draw that settles the grade, and goes on while it's borderline.
4. A lot that runs out of samples is undecided, and that never counts as a pass.
5. A lot is graded under the procedure in force when its inspection began.
6. A depot switches only when its own record meets a rule, and only passes relax its inspection.
7. The beans that a procedure needs include those that it asked for and wasn't supplied.
8. Every lot ends exactly once, and can only enter its own depot's record, with its own result.
9. A flawed bean is never counted as a sound one.
10. The evidence that's printed for a grade agrees with that grade.

## Other rules

- Lots enter a depot's record, and are printed, in the order in which their inspections end.
- A depot is switched by the rules in force on the day that a lot ends, even if an earlier revision
  graded that lot. A revision doesn't clear a depot's level or its record.
- A rule can be met before the record has as many lots as it looks at: two failures out of two meet
  "2 of the last 5". It's only met by a lot of the kind that it counts.
- An undecided lot's beans all count as cut, including those of the draw that ran out.
- Samples that come after a lot's grade is settled count as supplied, and change nothing.
- A lot is known by its depot and its name, so two depots may use the same lot number.
- One mistake in a file stops the run, and nothing is graded. These are mistakes too: a defect that
  the procedure doesn't rank, a bean that's listed twice, and a depot's or a lot's name that differs
  from an earlier one only in case, in how an accent is encoded, in the kind or width of a space,
  in the kind of dash, or in characters that can't be seen.
- The samples' columns may come in any order and case, and other columns are ignored. But one with
  no name has to be empty if it's to the right of `defects`, since defects may have spilled into it.
- In a procedure, a name is made of letters, digits, `_` and `-`, so an accent has to be part of its
  letter and not a separate mark. The samples have to spell a defect in exactly the same way.
- A grade that passes can't come after one that fails.
- `compare` tells results apart by the grade's name and whether it passes.
