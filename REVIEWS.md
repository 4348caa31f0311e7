# Reviews

## 2027-01-09, at d957548

One small bug, in telling names apart. None was found in grading, switching or adding a defect.

### What was tried

- 3,000 random seasons against a grader written afresh from README.md, with revisions that add
  defects, shuffled rows and a leap day. Grades, levels, columns, final counts and switches all
  agreed, and so did the open lots, levels and first draws of `status`.
- 12,000 damaged or cut-off copies of those files. Each gave a report or exit code 1, and no panic.
- By hand: the day before and the day of a revision, wrong `defects` lines, odd dates and
  percentages, the largest count, look-alike names, quotes, encodings, line endings, repeated rows
  and headers, links, pipes and a full disk.
- A million lots take 5 s and 1 GB. 300,000 samples of one lot, 200,000 depots, 300 draws and 365
  revisions each take under 2 s. Only a rule that no office would write was slow: "100000 of the
  last 100000" takes 15 s on 50,000 undecided lots at one depot.

### Bug: a lot number with a minus sign for its hyphen becomes a second lot

Run `grade` on this with examples/staged.cut. The last row has U+2212, as text that's pasted from a
typeset document can.

    date,depot,lot,beans,defects
    2026-10-05,Tafo,T-1,100,#1 mouldy; #2 mouldy
    2026-10-06,Tafo,T−1,100,

**The right answer** is a mistake on line 3, and exit code 1. NOTES.md says that a name that differs
from an earlier one only "in the kind of dash" is a mistake. Unicode counts the minus sign as a
dash, and it looks just like the en dash, which is refused here.

**The program** exits with 0 and no warning. It prints `Tafo lot T−1: grade I, passed` and
`Tafo lot T-1: undecided`, and both enter Tafo's record. With a hyphen, there's one lot, of grade I.

### For the owner to decide

None of these breaks a written rule, but each can mislead. All were run with examples/staged.cut.

1. **A lot that's open when a defect is added can pass however much it has of it.** With smoky
   limited to 2% from 2027-03-01, a lot sent 1 bean the day before and 149 smoky ones on the day. It
   got grade I. Its smoky column also comes after its own defects, though the ticket says "in its
   place in the ranking". This is the open question in NOTES.md.
2. **A row that's pasted twice counts as two samples.** 100 beans with `#1 mouldy;#2 mouldy` are
   undecided, but the same row twice passes as grade I. Should identical rows that list flawed beans
   be refused, or get a warning?
3. **An ignored column can hide beans, or a whole row.** With `notes` after `defects`, a comma typed
   for a semicolon in a row with no note moves the later beans into `notes`. A lot with 10 mouldy
   beans in 100 got grade I. And ditto marks (`"`) typed in two rows' notes are read as one quoted
   cell, so the second row's lot, which should have failed, wasn't in the report at all.
4. **A misspelled depot escapes strict inspection,** as README.md warns. The kind of apostrophe is
   enough: after `N'Douci` went strict, a lot from `N’Douci` passed under light inspection.
5. **A lot number that's used again keeps the old lot's grade,** as README.md warns. A second T-1
   with 50 mouldy beans in 100 showed only as "Cut 100 of 200 beans" under the first one's grade I.
   A wrong year does much the same: a clean sample dated 2025 passed a lot whose real first sample
   was half mouldy, with a line that 100 beans came too late.
6. **The saving that `compare` prints can be far off while a lot is undecided,** as it warns. Five
   lots showed "800 to 900 fewer". When the undecided one failed and its depot went strict, the
   saving was 300.
7. **A file that's cut off can look whole.** A last row that ends at `100,` is 100 sound beans, and
   passes. Should a sound sample have to say so?
