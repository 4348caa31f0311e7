# cuttest

`cuttest` grades lots of cocoa. In a cut test, a grader cuts open a sample of a lot's beans and
counts their defects, and takes more beans if the result is borderline. The marketing office writes
down how that's done as a *procedure*, in a small language. It says which defects to count, what
each grade allows, how many beans to draw before deciding, and when a depot's record moves it
between light and strict inspection. `cuttest` runs a procedure over a season's samples, and prints
every lot's grade with its evidence.

This page explains [grading a season](#grading-a-season), the two other commands,
[writing a procedure](#writing-a-procedure) and [a samples file](#writing-a-samples-file). It ends
with [the slips that are refused](#slips-that-are-refused), [the limits](#limits) and
[what's proved](#whats-proved-and-whats-only-tested).

## Grading a season

Build the program, and then give `grade` a samples file and a procedure:

    stet release -o out/cuttest
    out/cuttest grade examples/season.csv examples/staged.cut

It prints each lot with its evidence. Here are two of the twelve:

    Bekwai lot B-2: grade II, passed
      Under light inspection, 2026-10-19 to 2026-10-22. Cut 200 of 300 beans.
      beans  mouldy  slaty  insect  germinated  flat  other
        100       2      4       1           0     0      1  borderline for I on mouldy, slaty
        200       3     10       1           0     1      2  settled
      Misses I: slaty 10 > 6 (3%)
      Meets II: mouldy 3 <= 8 (4%), slaty 10 <= 16 (8%), other 2 <= 12 (6%)

    Bekwai lot B-3: undecided
      Under light inspection, on 2026-10-20. Cut 100 of 100 beans.
      beans  mouldy  slaty  insect  germinated  flat  other
        100       4      3       0           1     0      1  borderline for I on mouldy, slaty
      The samples ran out 100 beans short of draw 2, due by 2026-11-03.
      Bekwai switches to strict: 2 of the last 5 lots did not pass (B-1, B-3).

B-2 was borderline after 100 beans, so another 100 were cut. That made 10 slaty beans where grade I
allows 6, so it got grade II. B-3 was borderline too, but no more of its beans came. That leaves it
undecided, which never counts as a pass. The report ends with each depot's totals:

    depot   passed  failed  undecided  strict lots  beans cut  ends on
    Bekwai       5       1          1            3      1,700  light
    Tafo         5       0          0            0        650  light
    total       10       1          1            3      2,350

The exit code is 0 for a report, whatever the grades are. It's 1 for a mistake in a file, 2 for a
wrong command line or a file that can't be read, and 3 if the report couldn't be written. A closed
pipe, as with `| head`, gives 141. One mistake in a file stops the run, and nothing is graded.

## Comparing procedures

`compare` runs each procedure on the same beans, with its own closing days and depot records:

    out/cuttest compare examples/season.csv examples/full.cut examples/staged.cut

It prints the beans that each needs, and then any lots whose results differ. An undecided lot needs
at least the draw that ran out and at most every draw, so the need may be a range.

    procedure            passed  failed  undecided  strict lots  beans cut    beans needed  against the first
    examples/full.cut        10       1          1           12      3,400           3,600
    examples/staged.cut      10       1          1            3      2,350  2,450 to 2,550  1,050 to 1,150 fewer

## During the season

`grade` treats the season as over, so it calls every open lot undecided. To see which lots need more
beans, add the day's samples to the file and run `status` with the day's date:

    out/cuttest status examples/season.csv examples/staged.cut 2026-10-21

It prints:

    2 lots are open on 2026-10-21.

    depot   lot  level  beans  send  at most  due by      so far
    Bekwai  B-2  light    100   100      200  2026-11-02  borderline for I on mouldy, slaty
    Bekwai  B-3  light    100   100      200  2026-11-03  borderline for I on mouldy, slaty

    depot   passed  failed  undecided  open  level  since  first draw  switches after
    Bekwai       0       1          0     2  light  start         100  1 failed or 1 undecided
    Tafo         2       0          0     0  light  start         100  2 failed or 2 undecided

    If no more samples come, Bekwai switches to strict on 2026-11-02, when B-2 closes.

That's how things stand after the day's samples and before its closings, so a lot that's due that
day is still open. Samples dated later are left out, but a mistake in one still stops the run. A
missing or impossible date is a wrong command line. A part with nothing to list is left out.

- **The open lots** come soonest closing day first, and then in the order in which they began. Each
  goes by its own level and revision. `send` more beans complete its next draw, and `at most`
  complete all of its draws. `so far` has the words that `grade` puts beside its last full draw.
- **The depots** are those that have sent a sample. Each lot is counted once, and a light pass that
  was left out of the record still counts as passed. `since` is the day of the last switch, and
  `first draw` is for a lot that begins now. `switches after` is the fewest further lots in a row,
  all with one result and at the depot's present level, that would switch it, or else `never`. It
  goes by the depot's record and that day's rules, and ignores the open lots.
- **The warnings** are the switches that the open lots would cause by closing undecided, in the
  order in which they'd happen. Each goes by the rules of its own day.

## Writing a procedure

A procedure is a text file, whose parts come in this order. `#` begins a comment, and line breaks
count as spaces.

    defects mouldy > slaty > insect > germinated > flat
    tally other = insect + germinated + flat

    grade I           passes if mouldy <= 3% and slaty <= 3% and other <= 3%
    grade II          passes if mouldy <= 4% and slaty <= 8% and other <= 6%
    grade substandard fails otherwise

    inspection light
      draw 100 and decide if clear by 2%
      draw 200 and decide

    inspection strict
      draw 300 and decide if clear by 1% under and 0.5% over
      draw 300 and decide

    close after 7 days

    start light
    switch to strict when 2 of the last 5 lots did not pass
    switch to light when 3 of the last 3 lots passed

    revised 2027-01-01
    inspection light
      draw 300 and decide

- **`defects`** ranks them, highest first. A bean with several counts once, under the highest.
- **`tally`** names a group of defects, so that they can share a limit.
- **`grade`** lines go from best to worst, and a lot gets the first whose limits it meets. A limit
  is a share of all the beans cut so far, with up to two decimals. The last grade says `otherwise`.
- **`draw`** cuts the lot's next beans. `if clear by 2%` decides only if the grade would be the same
  with every limit two points lower, and with every limit two points higher. So against a limit of
  3%, 1 bean in 100 is clearly within, 2 to 5 are borderline, and 6 are clearly over. `under` and
  `over` set the two sides separately. The last draw has no `if`, and always decides. A lot without
  enough beans for its next draw by its closing day is undecided.
- **`close after`** gives each lot a closing day, that many days after its first sample. The number
  is whole, from 0 to 365, and is 14 if the line is left out. Samples count up to and on that day.
  Later ones are never cut, but they count as supplied, and a mistake in one still stops the run.
- **`start`** is every depot's level at the start of the season. A procedure that never switches
  needs only that one inspection.
- **`switch`** looks at the lots that a depot has finished since its last switch, and means "at
  least". A switch to strict counts lots that `failed`, `were undecided` or `did not pass`. A switch
  to light can only count lots that `passed`. If there are several rules, any one is enough. A
  `failed` rule skips undecided lots, and looks at the last lots that got a grade. Under the other
  rules an undecided lot takes a place, so it breaks a run of passes.
- **`revised`** applies to lots that begin on or after its date. It can rank the defects again and
  add new ones, add tallies, restate all the grades, replace an inspection, restate `close after`,
  or replace the rules for switching to a level. `never switch to light` (or `strict`) removes those
  rules. All the rest stays.

A lot's first sample fixes both its level and the revision that grades and closes it. A lot ends
with the sample that settles it. Any other ends undecided on its closing day, after all of that
day's samples, even if the file stops sooner. Lots that close on one day end in the order in which
they began.

A lot only enters its depot's record when it ends, and the switching rules of that day apply. A rule
is only met by a lot of the kind that it counts, and every switch starts a fresh record. A lot that
was still open at the switch enters the new record, except that a light pass is left out at a depot
that has since gone strict.

### Adding a defect

To start counting smoky beans, leave the procedure above as it is, and add a revision:

    revised 2027-03-01
    defects mouldy > smoky > slaty > insect > germinated > flat
    grade I           passes if mouldy <= 3% and smoky <= 2% and slaty <= 3% and other <= 3%
    grade II          passes if mouldy <= 4% and smoky <= 4% and slaty <= 8% and other <= 6%
    grade substandard fails otherwise

- New names can go anywhere in the ranking, but can't be those of tallies. The line has to list
  every defect of the ranking that it replaces, and no name twice.
- If the new defect ranks above one that a passing grade limits, the revision has to restate the
  grades, and that grade has to limit it too.
- From that line on, tallies and limits may use the new defect. Earlier ones stay as they are, and
  later revisions keep it.
- Graders may write it in any sample dated on or after the revision. In an earlier one it's a
  mistake. In `compare`, the samples have to suit every procedure.
- It has a column in the table of draws, even if no grade limits it, except in lots that ended
  before the revision.
- **A lot that was already open keeps its own ranking and limits.** The new defect ranks below all
  of that lot's own, and has its column after theirs. So a bean that's smoky and slaty still counts
  as slaty. One that's only smoky is counted as smoky, but can't lower that lot's grade.

## Writing a samples file

The samples go in a CSV file, with a row for each. Number a sample's beans from 1 in the order that
they were cut, and list those that have defects.

    date,depot,lot,beans,defects
    2026-10-05,Tafo,T-1,100,#7 mouldy; #23 slaty + flat
    2026-10-06,Tafo,T-1,100,

List a bean only once, and use only the defects that the procedure ranks on that date. The columns
may come in any order and case, and other columns, such as notes, are ignored.

A lot is known by its depot and its name, so two depots may use the same lot number. A lot's samples
are joined by date, and on the same date in the file's order, so a draw needn't be the same size as
a sample.

## Slips that are refused

Each of these would give some lot the wrong grade, so it's a mistake in the file.

### In a procedure

- **A defect that hides another.** A passing grade that limits a defect has to limit every defect
  that's ranked above it, by name or through a tally, or a bean with both would escape. That goes
  for the procedure as first written, and at the end of each revision. The message names the grade
  and the highest defect that it leaves out. A defect may go unlimited below all that the grade
  limits.
- **A grade that no lot can get.** A grade can't repeat every limit of some earlier grade, each on
  the same name and at the same percentage or a lower one. The message names both grades.
- **A second spelling of a defect or a tally.** A new name can't differ only in case from an earlier
  defect's or tally's, in a revision or not. The message names it.

### In a samples file

- **A bean in the notes,** as when a comma is typed for a semicolon. In an ignored column to the
  right of `defects`, no part of a cell between semicolons may begin, once trimmed, with `#`, digits
  and a space. `#4471` and `bag #12 torn` are fine, but `#12 torn` has to be reworded. If such a
  column has no name, it has to be empty.
- **A row inside a cell,** as when two rows have a ditto mark (`"`). No cell, even in the header,
  may have both a line break and as many commas as a row needs. Several ditto marks can share those
  commas among cells, so a row also can't run over two lines that each have that many commas and a
  date, and the header can't run over a line with four commas and a date. The message gives the line
  where the row begins. Other notes may run over several lines.
- **A second spelling of a depot, or of one of its lots.** Two names can't differ only in case, in
  how an accent is encoded, in the kind or width of a space, in characters that can't be seen, or in
  the kind of dash or apostrophe. A dash is all that Unicode counts as one, including the minus
  sign. The apostrophes are U+0027, U+0060, U+00B4, U+02BC, U+2018 and U+2019. Any one spelling,
  kept to throughout, is fine.

## Limits

**The samples file is taken at its word.**

- A row that's pasted twice is two samples.
- One day's rows count in the file's order, so sorting the file can change a grade.
- A file that's cut off after `100,` looks like a sound sample.
- There's no list of depots, so a misspelled one is a new depot, at the starting level.
- A lot's number names one lot at its depot for the whole season. If it's used again, the new
  samples join the old lot, and aren't cut if that has ended.

**A procedure can leave loopholes.**

- A lot's first sample fixes its level, even if it's one bean.
- Under a `failed` rule alone, a depot whose lots all end undecided is never tightened.
- A lot that's open when a defect is added can pass however much it has of that defect.

**A report can mislead.**

- The evidence numbers a bean within its lot, and the file within its sample. So `#7` in a lot's
  second sample of 50 is printed as "Bean #57".
- A range in `compare` keeps each lot at the level that it had. Deciding an undecided lot can change
  later lots' levels, so the real need or saving may lie outside it. The report warns of this.

**Some slips aren't caught.**

- Any percentage counts as a limit, so a loose one on a high defect can still hide a tight one below
  it.
- A grade is accepted if it's out of reach through a tally, or after a limit of 100%. So are two
  swapped grades, if each is looser than the other on some limit.
- A defect's second spelling is accepted if it differs in more than case, as `moldy` does from
  `mouldy`.
- A bean in the notes is missed if it lacks its `#` or its space, or is in a column that's to the
  left of `defects` or is read as a name. So is a defect that a comma for a plus (`#1 slaty,
  mouldy`) has moved into a column with a name.
- A row inside a cell can be missed if it has too few cells.
- A depot's or lot's second spelling is missed if it leaves out a dash or an apostrophe, or has
  another look-alike, such as a prime, `O` for `0` or a Cyrillic letter.

## What's proved, and what's only tested

The working out is proved, for any season and any procedure, in a run that doesn't crash. Reading
the files, handing the right rows and date to the proved code, and printing its answers are only
tested. To check it all, run `stet prove --thorough` and `stet test --thorough --scripts`.

### Proved

**Samples and beans**

- Each row becomes one sample of the lot with its depot and name, with its own flawed beans. Samples
  are in order of date, and on one date in the rows' order. A lot began with its earliest sample.
- No bean's number is listed twice or lies outside its lot.
- A revision never drops a defect, and a season is only graded if each defect in it is ranked on
  its sample's date.
- Each flawed bean that's cut counts once, under its highest-ranked defect. A lot keeps the ranking
  that it began with, and any defect that's added while it's open ranks below those.
- Such an added defect changes none of the counts that grade the lot. So a bean with no other defect
  harms the grade no more than a sound one.

**A lot's grade**

- A lot is inspected under the revision in force on the day that it began, at the level that its
  depot had when its first sample came.
- If a passing grade of that revision limits one of a bean's ranked defects, the bean counts toward
  one of that grade's limits.
- A graded lot has the best grade whose limits its cut beans meet, with no rounding, and passes only
  if that grade does.
- No lot could get a grade that repeats an earlier one's limits, so refusing it loses nothing.
- Cutting stops at the first draw that settles the grade, and never takes more than was supplied.
- A lot closes by the days of the revision that grades it, and a bean that comes later is never cut.
- A lot is undecided exactly when the beans that came by then run out before a draw settles it, and
  then it hasn't passed.

**A depot's record**

- Every lot ends exactly once. A graded lot ends with the sample that has its last cut bean, and an
  undecided one on its closing day, after that day's samples and in the order of beginning.
- It then enters its own depot's record with its own result, under that day's switching rules,
  unless it's a light pass at a depot that has since gone strict. Nothing else enters a record.
- A depot switches exactly when a lot of the kind that a rule counts enters its record, and the
  record then meets that rule. The switch names one such rule and the lots that met it.
- A depot is only relaxed by a pass under strict inspection, and failed or undecided lots never make
  up the number. It's never tightened by a pass.
- Undecided lots in a record make no difference to whether a later lot meets a `failed` rule.

**The evidence and the comparison**

- In evidence such as `slaty 10 > 6`, the second number is the most whole beans that the limit
  allows, and the sign agrees with both the numbers and the grading. Each better grade has a broken
  limit to show.
- A procedure's need is the sum over all lots, at the levels that they had, including the beans that
  it asked for and wasn't supplied. It's exact if no lot ran out, and otherwise more than the beans
  that were cut.
- The difference between two needs covers just what their ranges allow. It's only "fewer" if they
  don't allow more, and only "more" if they don't allow fewer.

**The status on a date**

- The lots and samples are those that the rows would give without the later ones.
- The open lots are just those that have no grade and aren't due before that date. Each is listed
  once, by closing day and then in the order of beginning.
- If further beans come by a lot's closing day, `send` of them complete its next draw, fewer never
  settle it, and `at most` always do, however flawed they are.
- Each depot has the level and the record that grading those samples gives it after that day's
  samples and before its closings.
- `switches after` is exactly how many lots in a row, with that result and at the depot's present
  level, would switch it if the rules stayed the same. If there's no number, no such run would.

### Checked as the program runs

The readers refuse a file that would break one of these. If they ever missed one, the program would
stop.

- Draws grow, the last draw always decides, and the last grade has no limits.
- Revisions are in order of date, each level in use has an inspection, and a lot closes within 365
  days.
- A sample has a bean, a flawed bean has a defect, and no sum overflows.

### Only tested

The tests compare the program with a separate grader, which cuts one bean at a time, on random
procedures and seasons. They also try worked examples and damaged files, and run the built program
on seasons of national size. These rest on those tests alone:

- **Reading the files.** Both kinds are turned into the right rows and procedures, including the
  usual 14 days and what a revision keeps. A limit only names defects in its ranking.
- **Refusing a file.** Just the right files are refused, including those with the slips above. The
  messages and the exit codes are right.
- **Later samples.** Adding samples dated after some day changes no level of a lot that had begun by
  then, no result or switch of one that had ended, and nothing that `status` prints for that day.
- **An added defect.** A lot that begins under a revised ranking is counted as if that had been
  there from the start. A lot that was already open shows the new defect in its table of draws.
- **What `grade` prints.** Every lot that ended is printed under the name of its grade, with the
  right limits and its own counts. Its dates, late beans and table of draws are right, and so are
  the depots' totals and all other wording.
- **What `compare` prints.** Each need is set against the first procedure's, the difference is
  worded correctly, and the right lots are listed as differing.
- **What `status` prints.** Every open lot and every depot gets its row, and the report agrees with
  `grade`. `send` and `at most` go by the lot's own level and revision, and `switches after` by that
  day's rules. The other columns and the warnings are right.
