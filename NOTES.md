# Notes

## Open questions about the spec

- **What is "the procedure in force"?** It could mean the depot's light or strict inspection, or a
  dated revision of the office's rules. Both are fixed by the lot's first sample.
- **When has a lot run out of samples?** The file is taken as all that will be supplied, so a lot
  runs out at its last sample, and enters its depot's record then. Adding a sample to an undecided
  lot can therefore change how that depot's later lots are inspected.
- **Does an undecided lot count against a depot?** It takes a place among the depot's last lots, so
  it breaks a run of passes. Whether it also leads to strict inspection is for the procedure to say.
- **Does a lot that was still open when its depot switched count afterwards?** Yes, except that a
  pass under light inspection is left out of the record of a depot that has since gone strict.

## Rules that must always hold

1. A bean with several defects counts once, under the highest-ranked one.
2. A lot gets the best grade whose limits its cut beans meet, and never one whose limits they break.
3. Cutting stops at the first draw that settles the grade, and goes on while it's borderline.
4. A lot that runs out of samples is undecided, and that never counts as a pass.
5. A lot is graded under the procedure in force when its inspection began.
6. A depot switches only when its own record meets a rule, and only passes relax its inspection.
7. The beans that a procedure needs include those that it asked for and wasn't supplied.
