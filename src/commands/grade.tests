// What `grade` prints.
import server/scenarios { CommandResult }
import ../fixtures { header, small }
import ./helpers {
  always_light, files, light, run_on, small_season, smoke_limited, smoke_watched, strict,
}

test "grade prints every lot, and then each depot's totals" with scenarios {
  expect run_on(files(small_season, small), "grade s.csv p.cut") == CommandResult {
    stdout: """
      Tafo lot a: grade B, failed
        Under light inspection, on 2026-10-01. Cut 10 of 30 beans.
        beans  mouldy  slaty
           10       2      0  settled
        Misses A: mouldy 2 > 1 (10%)
        Tafo switches to strict: 1 of the last 1 lot did not pass (a).

      Ho lot b: grade A, passed
        Under light inspection, on 2026-10-02. Cut 10 of 30 beans.
        beans  mouldy  slaty
           10       0      0  settled
        Meets A: mouldy 0 <= 1 (10%), slaty 0 <= 2 (20%)

      Tafo lot c: undecided
        Under strict inspection, on 2026-10-03. Cut 20 of 20 beans.
        beans  mouldy  slaty
           20       0      0  not a full draw
        The samples ran out 10 beans short of draw 1, due by 2026-10-17.

      depot  passed  failed  undecided  strict lots  beans cut  ends on
      Ho          1       0          0            0         10  light
      Tafo        0       1          1            1         30  strict
      total       1       1          1            1         40

      """,
  }
}

test "a strict depot leaves out a light pass, and a revision keeps it strict" with scenarios {
  rows = """
    2026-10-01,Ho,A,10,#1 mouldy; #2 mouldy
    2026-10-02,Ho,B,10,#1 mouldy; #2 mouldy; #3 mouldy
    2026-10-03,Ho,A,10,
    2026-10-04,Ho,C,20,
    """
  procedure = """
    defects mouldy > slaty
    grade I passes if mouldy <= 12.5% and slaty <= 20%
    grade reject fails otherwise
    inspection light
      draw 10 and decide if clear by 5% under and 7.5% over
      draw 10 and decide
    inspection strict
      draw 20 and decide
    start light
    switch to strict when 1 of the last 2 lots failed
    switch to light when 1 of the last 1 lot passed
    revised 2026-10-04
    never switch to light
    """
  expect run_on(files(header + rows, procedure), "grade s.csv p.cut") == CommandResult {
    stdout: """
      Ho lot B: grade reject, failed
        Under light inspection, on 2026-10-02. Cut 10 of 10 beans.
        beans  mouldy  slaty
           10       3      0  settled
        Misses I: mouldy 3 > 1 (12.5%)
        Ho switches to strict: 1 of the last 2 lots failed (B).

      Ho lot A: grade I, passed
        Under light inspection, 2026-10-01 to 2026-10-03. Cut 20 of 20 beans.
        beans  mouldy  slaty
           10       2      0  borderline for I on mouldy
           20       2      0  settled
        Meets I: mouldy 2 <= 2 (12.5%), slaty 0 <= 4 (20%)
        Ho has since gone strict, so this light pass is left out of its record.

      Ho lot C: grade I, passed
        Under strict inspection as revised 2026-10-04, on 2026-10-04. Cut 20 of 20 beans.
        beans  mouldy  slaty
           20       0      0  settled
        Meets I: mouldy 0 <= 2 (12.5%), slaty 0 <= 4 (20%)

      depot  passed  failed  undecided  strict lots  beans cut  ends on
      Ho          2       1          0            1         50  strict
      total       2       1          0            1         50

      """,
  }
}

test "a spreadsheet's row that's pasted twice is two samples" with scenarios {
  row = "A,Ama,\"Ho, East\",2026-10-05,#7 slaty + mouldy,10\r\n"
  samples = "\u{FEFF}Lot,Grader,Depot,Date,Defects,Beans\r\n{row},,,,,\r\n{row}"
  expect run_on(files(samples, always_light), "grade s.csv p.cut") == CommandResult {
    stdout: """
      Ho, East lot A: grade I, passed
        Under light inspection, on 2026-10-05. Cut 20 of 20 beans.
        beans  mouldy  slaty
           10       1      0  borderline for I on mouldy
           20       2      0  settled
        Meets I: mouldy 2 <= 2 (10%), slaty 0 <= 4 (20%)
        Bean #7 counts as mouldy, and not as slaty.
        Bean #17 counts as mouldy, and not as slaty.

      depot     passed  failed  undecided  strict lots  beans cut  ends on
      Ho, East       1       0          0            0         20  light
      total          1       0          0            0         20

      """,
  }
}

// Closing days and undecided lots

// The start of a procedure, as far as its inspections. One defect keeps the tables narrow.
const mould_only =
  "defects mouldy\ngrade I passes if mouldy <= 10%\ngrade reject fails otherwise\n" + light + strict

test "a late bean is shown, and changes no grade" with scenarios {
  rows = """
    2026-10-01,Ho,A,10,#1 mouldy
    2026-11-01,Ho,B,20,#11 mouldy; #12 mouldy; #13 mouldy; #14 mouldy; #15 mouldy
    2027-01-09,Ho,A,1,
    """
  rules = """
    start light
    switch to strict when 1 of the last 3 lots did not pass
    """
  given = files(header + rows, mould_only + rules)
  expect run_on(given, "grade s.csv p.cut") == CommandResult {
    stdout: """
      Ho lot A: undecided
        Under light inspection, on 2026-10-01. Cut 10 of 11 beans.
        1 bean came after 2026-10-15, too late to count.
        beans  mouldy
           10       1  borderline for I on mouldy
        The samples ran out 10 beans short of draw 2, due by 2026-10-15.
        Ho switches to strict: 1 of the last 3 lots did not pass (A).

      Ho lot B: grade reject, failed
        Under strict inspection, on 2026-11-01. Cut 20 of 20 beans.
        beans  mouldy
           20       5  settled
        Misses I: mouldy 5 > 2 (10%)

      depot  passed  failed  undecided  strict lots  beans cut  ends on
      Ho          0       1          1            1         30  strict
      total       0       1          1            1         30

      """,
  }
}

test "a lot takes beans on its closing day, and ends after that day's samples" with scenarios {
  rows = """
    2026-10-01,Ho,A,10,#1 mouldy
    2026-10-01,Ho,B,10,#1 mouldy
    2026-10-03,Ho,B,4,
    2026-10-04,Ho,A,10,
    2026-10-04,Ho,C,20,
    2026-10-05,Ho,B,6,
    2026-10-05,Ho,D,20,
    """
  rules = """
    close after 3 days
    start light
    switch to strict when 1 of the last 3 lots did not pass
    """
  given = files(header + rows, mould_only + rules)
  expect run_on(given, "grade s.csv p.cut") == CommandResult {
    stdout: """
      Ho lot A: grade I, passed
        Under light inspection, 2026-10-01 to 2026-10-04. Cut 20 of 20 beans.
        beans  mouldy
           10       1  borderline for I on mouldy
           20       1  settled
        Meets I: mouldy 1 <= 2 (10%)

      Ho lot C: grade I, passed
        Under light inspection, on 2026-10-04. Cut 10 of 20 beans.
        beans  mouldy
           10       0  settled
        Meets I: mouldy 0 <= 1 (10%)

      Ho lot B: undecided
        Under light inspection, 2026-10-01 to 2026-10-03. Cut 14 of 20 beans.
        6 beans came after 2026-10-04, too late to count.
        beans  mouldy
           10       1  borderline for I on mouldy
           14       1  not a full draw
        The samples ran out 6 beans short of draw 2, due by 2026-10-04.
        Ho switches to strict: 1 of the last 3 lots did not pass (B).

      Ho lot D: grade I, passed
        Under strict inspection, on 2026-10-05. Cut 20 of 20 beans.
        beans  mouldy
           20       0  settled
        Meets I: mouldy 0 <= 2 (10%)

      depot  passed  failed  undecided  strict lots  beans cut  ends on
      Ho          3       0          1            1         64  strict
      total       3       0          1            1         64

      """,
  }
}

test "with 0 days, a lot closes on the day that it began, and can still break a run"
    with scenarios {
  rows = """
    2026-10-01,Ho,A,20,
    2026-10-02,Ho,B,5,
    2026-10-03,Ho,C,20,
    2026-10-04,Ho,D,20,
    2026-12-01,Ho,A,20,#1 mouldy; #2 mouldy; #3 mouldy; #4 mouldy; #5 mouldy
    """
  rules = """
    close after 0 days
    start strict
    switch to light when 2 of the last 2 lots passed
    """
  given = files(header + rows, mould_only + rules)
  expect run_on(given, "grade s.csv p.cut") == CommandResult {
    stdout: """
      Ho lot A: grade I, passed
        Under strict inspection, on 2026-10-01. Cut 20 of 40 beans.
        20 beans came after 2026-10-01, too late to count.
        beans  mouldy
           20       0  settled
        Meets I: mouldy 0 <= 2 (10%)

      Ho lot B: undecided
        Under strict inspection, on 2026-10-02. Cut 5 of 5 beans.
        beans  mouldy
            5       0  not a full draw
        The samples ran out 15 beans short of draw 1, due by 2026-10-02.

      Ho lot C: grade I, passed
        Under strict inspection, on 2026-10-03. Cut 20 of 20 beans.
        beans  mouldy
           20       0  settled
        Meets I: mouldy 0 <= 2 (10%)

      Ho lot D: grade I, passed
        Under strict inspection, on 2026-10-04. Cut 20 of 20 beans.
        beans  mouldy
           20       0  settled
        Meets I: mouldy 0 <= 2 (10%)
        Ho switches to light: 2 of the last 2 lots passed (C, D).

      depot  passed  failed  undecided  strict lots  beans cut  ends on
      Ho          3       0          1            4         65  light
      total       3       0          1            4         65

      """,
  }
}

test "each lot closes by its own revision, even after the file's last date" with scenarios {
  rows = """
    2026-10-08,Ho,A,10,#1 mouldy
    2026-10-10,Ho,B,10,#1 mouldy
    2026-10-12,Ho,B,10,
    2026-10-21,Ho,C,5,
    """
  rules = """
    start light
    switch to strict when 3 of the last 3 lots failed
    revised 2026-10-10
    close after 1 day
    revised 2026-10-22
    switch to strict when 3 of the last 3 lots were undecided
    """
  given = files(header + rows, mould_only + rules)
  expect run_on(given, "grade s.csv p.cut") == CommandResult {
    stdout: """
      Ho lot B: undecided
        Under light inspection as revised 2026-10-10, on 2026-10-10. Cut 10 of 20 beans.
        10 beans came after 2026-10-11, too late to count.
        beans  mouldy
           10       1  borderline for I on mouldy
        The samples ran out 10 beans short of draw 2, due by 2026-10-11.

      Ho lot A: undecided
        Under light inspection, on 2026-10-08. Cut 10 of 10 beans.
        beans  mouldy
           10       1  borderline for I on mouldy
        The samples ran out 10 beans short of draw 2, due by 2026-10-22.

      Ho lot C: undecided
        Under light inspection as revised 2026-10-10, on 2026-10-21. Cut 5 of 5 beans.
        beans  mouldy
            5       0  not a full draw
        The samples ran out 5 beans short of draw 1, due by 2026-10-22.
        Ho switches to strict: 3 of the last 3 lots were undecided (B, A, C).

      depot  passed  failed  undecided  strict lots  beans cut  ends on
      Ho          0       0          3            0         25  strict
      total       0       0          3            0         25

      """,
  }
}

test "undecided lots don't hide a failure from its rule" with scenarios {
  rows = """
    2026-10-01,Ho,A,10,#1 mouldy; #2 mouldy; #3 mouldy
    2026-10-02,Ho,U1,1,
    2026-10-02,Ho,U2,1,
    2026-10-02,Ho,U3,1,
    2026-10-02,Ho,U4,1,
    2026-11-01,Ho,B,10,#1 mouldy; #2 mouldy; #3 mouldy
    """
  rules = """
    start light
    switch to strict when 2 of the last 5 lots failed
    """
  given = files(header + rows, mould_only + rules)
  expect run_on(given, "grade s.csv p.cut") == CommandResult {
    stdout: """
      Ho lot A: grade reject, failed
        Under light inspection, on 2026-10-01. Cut 10 of 10 beans.
        beans  mouldy
           10       3  settled
        Misses I: mouldy 3 > 1 (10%)

      Ho lot U1: undecided
        Under light inspection, on 2026-10-02. Cut 1 of 1 beans.
        beans  mouldy
            1       0  not a full draw
        The samples ran out 9 beans short of draw 1, due by 2026-10-16.

      Ho lot U2: undecided
        Under light inspection, on 2026-10-02. Cut 1 of 1 beans.
        beans  mouldy
            1       0  not a full draw
        The samples ran out 9 beans short of draw 1, due by 2026-10-16.

      Ho lot U3: undecided
        Under light inspection, on 2026-10-02. Cut 1 of 1 beans.
        beans  mouldy
            1       0  not a full draw
        The samples ran out 9 beans short of draw 1, due by 2026-10-16.

      Ho lot U4: undecided
        Under light inspection, on 2026-10-02. Cut 1 of 1 beans.
        beans  mouldy
            1       0  not a full draw
        The samples ran out 9 beans short of draw 1, due by 2026-10-16.

      Ho lot B: grade reject, failed
        Under light inspection, on 2026-11-01. Cut 10 of 10 beans.
        beans  mouldy
           10       3  settled
        Misses I: mouldy 3 > 1 (10%)
        Ho switches to strict: 2 of the last 5 lots failed (A, B).

      depot  passed  failed  undecided  strict lots  beans cut  ends on
      Ho          0       2          4            0         24  strict
      total       0       2          4            0         24

      """,
  }
}

// Defects that a revision adds

test "a revision adds a defect in the middle of the ranking, and limits it" with scenarios {
  rows = """
    2026-10-31,Ho,A,10,#3 slaty
    2026-11-01,Ho,B,10,#2 smoky; #5 slaty + smoky; #8 smoky
    2026-11-02,Ho,C,10,#4 smoky + mouldy
    2026-11-03,Ho,C,10,#1 smoky; #9 slaty
    """
  given = files(header + rows, always_light + smoke_limited)
  expect run_on(given, "grade s.csv p.cut") == CommandResult {
    stdout: """
      Ho lot A: grade I, passed
        Under light inspection, on 2026-10-31. Cut 10 of 10 beans.
        beans  mouldy  slaty
           10       0      1  settled
        Meets I: mouldy 0 <= 1 (10%), slaty 1 <= 2 (20%)

      Ho lot B: grade reject, failed
        Under light inspection as revised 2026-11-01, on 2026-11-01. Cut 10 of 10 beans.
        beans  mouldy  smoky  slaty
           10       0      3      0  settled
        Misses I: smoky 3 > 1 (10%)
        Bean #5 counts as smoky, and not as slaty.

      Ho lot C: grade I, passed
        Under light inspection as revised 2026-11-01, 2026-11-02 to 2026-11-03. Cut 20 of 20 beans.
        beans  mouldy  smoky  slaty
           10       1      0      0  borderline for I on mouldy
           20       1      1      1  settled
        Meets I: mouldy 1 <= 2 (10%), smoky 1 <= 2 (10%), slaty 1 <= 4 (20%)
        Bean #4 counts as mouldy, and not as smoky.

      depot  passed  failed  undecided  strict lots  beans cut  ends on
      Ho          2       1          0            0         40  light
      total       2       1          0            0         40

      """,
  }
}

test "a new defect has a column without a limit, and later revisions keep it" with scenarios {
  rows = """
    2026-11-12,Tafo,T1,10,#1 smoky; #2 smoky; #3 smoky; #4 smoky + slaty
    2026-12-01,Tafo,T2,10,#1 smoky; #7 mouldy + hammy
    """
  revisions = smoke_watched + """
    revised 2026-11-10
    close after 7 days
    revised 2026-12-01
    defects hammy > mouldy > slaty > smoky
    tally tainted = smoky + hammy
    grade I passes if mouldy <= 10% and slaty <= 20% and tainted <= 10%
    grade reject fails otherwise
    """
  given = files(header + rows, always_light + revisions)
  expect run_on(given, "grade s.csv p.cut") == CommandResult {
    stdout: """
      Tafo lot T1: grade I, passed
        Under light inspection as revised 2026-11-10, on 2026-11-12. Cut 10 of 10 beans.
        beans  mouldy  slaty  smoky
           10       0      1      3  settled
        Meets I: mouldy 0 <= 1 (10%), slaty 1 <= 2 (20%)
        Bean #4 counts as slaty, and not as smoky.

      Tafo lot T2: grade reject, failed
        Under light inspection as revised 2026-12-01, on 2026-12-01. Cut 10 of 10 beans.
        beans  hammy  mouldy  slaty  smoky  tainted
           10      1       0      0      1        2  settled
        Misses I: tainted 2 > 1 (10%)
        Bean #7 counts as hammy, and not as mouldy.

      depot  passed  failed  undecided  strict lots  beans cut  ends on
      Tafo        1       1          0            0         20  light
      total       1       1          0            0         20

      """,
  }
}

test "a new defect ranks last in an open lot, and in its place in a new one" with scenarios {
  rows = """
    2026-10-31,Ho,A,10,#1 mouldy
    2026-11-01,Ho,A,10,#1 smoky; #2 smoky; #3 smoky; #4 smoky + slaty
    2026-11-01,Ho,B,10,#1 smoky; #2 smoky; #3 smoky; #4 smoky + slaty
    """
  revision = """
    revised 2026-11-01
    defects smoky > mouldy > slaty
    grade I passes if smoky <= 10% and mouldy <= 10% and slaty <= 20%
    grade reject fails otherwise
    """
  given = files(header + rows, always_light + revision)
  expect run_on(given, "grade s.csv p.cut") == CommandResult {
    stdout: """
      Ho lot A: grade I, passed
        Under light inspection, 2026-10-31 to 2026-11-01. Cut 20 of 20 beans.
        beans  mouldy  slaty  smoky
           10       1      0      0  borderline for I on mouldy
           20       1      1      3  settled
        Meets I: mouldy 1 <= 2 (10%), slaty 1 <= 4 (20%)
        Bean #14 counts as slaty, and not as smoky.

      Ho lot B: grade reject, failed
        Under light inspection as revised 2026-11-01, on 2026-11-01. Cut 10 of 10 beans.
        beans  smoky  mouldy  slaty
           10      4       0      0  settled
        Misses I: smoky 4 > 1 (10%)
        Bean #4 counts as smoky, and not as slaty.

      depot  passed  failed  undecided  strict lots  beans cut  ends on
      Ho          1       1          0            0         30  light
      total       1       1          0            0         30

      """,
  }
}
