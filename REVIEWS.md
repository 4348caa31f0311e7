# Reviews

## 2027-01-09, at d957548

One small bug, in telling names apart. None was found in grading, switching or adding a defect.

### What was tried

- 3,000 random seasons against a grader written afresh from README.md, with revisions that add
  defects, shuffled rows and a leap day. Grades, levels, columns, final counts and switches all
  agreed, and so did the open lots, levels and first draws of `status`.
- 12,000 damaged or cut-off copies of those files. Each gave a report or exit code 1, and no panic.
- By hand: the day before and the day of a revision, wrong `defects` lines, odd dates and
  percentages, the largest count, look-alike names, quotes, encodings, line endings, repeated rows
  and headers, links, pipes and a full disk.
- A million lots take 5 s and 1 GB. 300,000 samples of one lot, 200,000 depots, 300 draws and 365
  revisions each take under 2 s. Only a rule that no office would write was slow: "100000 of the
  last 100000" takes 15 s on 50,000 undecided lots at one depot.

### Bug: a lot number with a minus sign for its hyphen becomes a second lot

Run `grade` on this with examples/staged.cut. The last row has U+2212, as text that's pasted from a
typeset document can.

    date,depot,lot,beans,defects
    2026-10-05,Tafo,T-1,100,#1 mouldy; #2 mouldy
    2026-10-06,Tafo,T−1,100,

**The right answer** is a mistake on line 3, and exit code 1. NOTES.md says that a name that differs
from an earlier one only "in the kind of dash" is a mistake. Unicode counts the minus sign as a
dash, and it looks just like the en dash, which is refused here.

**The program** exits with 0 and no warning. It prints `Tafo lot T−1: grade I, passed` and
`Tafo lot T-1: undecided`, and both enter Tafo's record. With a hyphen, there's one lot, of grade I.

### For the owner to decide

None of these breaks a written rule, but each can mislead. All were run with examples/staged.cut.

1. **A lot that's open when a defect is added can pass however much it has of it.** With smoky
   limited to 2% from 2027-03-01, a lot sent 1 bean the day before and 149 smoky ones on the day. It
   got grade I. Its smoky column also comes after its own defects, though the ticket says "in its
   place in the ranking". This is the open question in NOTES.md.
2. **A row that's pasted twice counts as two samples.** 100 beans with `#1 mouldy;#2 mouldy` are
   undecided, but the same row twice passes as grade I. Should identical rows that list flawed beans
   be refused, or get a warning?
3. **An ignored column can hide beans, or a whole row.** With `notes` after `defects`, a comma typed
   for a semicolon in a row with no note moves the later beans into `notes`. A lot with 10 mouldy
   beans in 100 got grade I. And ditto marks (`"`) typed in two rows' notes are read as one quoted
   cell, so the second row's lot, which should have failed, wasn't in the report at all.
4. **A misspelled depot escapes strict inspection,** as README.md warns. The kind of apostrophe is
   enough: after `N'Douci` went strict, a lot from `N’Douci` passed under light inspection.
5. **A lot number that's used again keeps the old lot's grade,** as README.md warns. A second T-1
   with 50 mouldy beans in 100 showed only as "Cut 100 of 200 beans" under the first one's grade I.
   A wrong year does much the same: a clean sample dated 2025 passed a lot whose real first sample
   was half mouldy, with a line that 100 beans came too late.
6. **The saving that `compare` prints can be far off while a lot is undecided,** as it warns. Five
   lots showed "800 to 900 fewer". When the undecided one failed and its depot went strict, the
   saving was 300.
7. **A file that's cut off can look whole.** A last row that ends at `100,` is 100 sound beans, and
   passes. Should a sound sample have to say so?

## 2027-01-09, a second review, at 7663a51

No new bug was found. The code hasn't changed since the review above, so its bug is still there.

### What was tried

- `compare`, the rest of `status`, and the lines of evidence. On 3,000 random seasons, every line of
  all three reports agreed with a model written for this review, apart from spacing, which wasn't
  compared. The procedures had tallies of tallies, keywords for names, limits of 0% and 100%, and
  revisions of every part.
- The ticket's "Files that are accepted today give the same reports". On the 1,000 of those seasons
  that add no defect, a build of bd65090 printed the same bytes.
- Damaged procedures: examples/staged.cut cut off at every character, with each word left out, and
  with each line left out or doubled. None gave a panic.
- By hand: line numbers after blank lines and cells of several lines, stray CRs and quotes, wrong
  command lines, and the largest possible draw and rule in `compare` and `status`.
- A million flawed beans in one row, 200 defects, 50 procedures, 16,384 columns and 200,000 open lots
  at one depot each take under 3 s.

### For the owner to decide

None of these breaks a written rule, and none gets a warning. All start from examples/staged.cut.

1. **A new defect with no limit hides the defects below it.** Add `revised 2027-03-01 defects smoky >
   mouldy > slaty > insect > germinated > flat`, and leave the grades alone. A lot that began the
   next day, with all 150 cut beans `mouldy + smoky`, got grade I with `mouldy 0 <= 4`. The ticket
   allows a defect with no limit. Should one be allowed above a defect that has a limit?
2. **Sorting the file can change a grade.** Two samples of one lot on one day, one with 20 mouldy
   beans in 100 and one clean, fail in that order and get grade I in the other. A clean lot is
   likewise undecided or grade I, by whether it's listed after or before two lots that fail that
   day. Should a sample have a number or a time?
3. **A depot can dodge a `failed` rule by sending too few beans.** With `2 of the last 5 lots failed`
   as the rule, five lots that each had 99 mouldy beans in 99 were undecided, and the depot stayed
   light. Should a lot fail once no further beans could save it?
4. **One bean holds a lot at light inspection until it closes.** Three lots sent a bean each on
   2026-10-01, and their depot went strict the next day. Each sent 99 more on 2026-10-14, and passed
   on 100 beans where strict takes 300. Should it take a full draw to fix a lot's level?
5. **A revision that's meant to add a switching rule drops the old one,** as README.md says. After
   `revised 2027-01-02 switch to strict when 3 of the last 5 lots were undecided`, a depot failed
   five lots in a row and stayed light. A procedure that's cut off after `start light` is accepted
   too, and never switches. Should a report list the rules in force?
6. **A grade that no lot can get is accepted.** With the lines for I and II swapped, the nine grade I
   lots in examples/season.csv all got grade II.
7. **`compare` can't say that two procedures need the same while a lot is undecided.** On
   examples/season.csv, staged.cut against itself is "from 100 fewer to 100 more".
8. **The evidence numbers a bean within its lot, and the file within its sample.** `#7` in a lot's
   second sample of 50 is printed as "Bean #57", which a grader won't find in the file.
