// Tests of whole commands.
import server/scenarios { CommandResult, start_command }
import ./commands {
  Files, always_light, files, light, on_machine, refusal, run_on, smoke_limited, smoke_watched,
  standard, strict,
}
import ./fixtures { header, small }

const season = header + """
  2026-10-01,Tafo,a,30,#1 mouldy; #2 mouldy
  2026-10-02,Ho,b,30,#11 mouldy; #12 mouldy; #13 mouldy; #14 mouldy
  2026-10-03,Tafo,c,20,
  """

const small_files: Files = files(season, small)

test "grade prints every lot, and then each depot's totals" with scenarios {
  expect run_on(small_files, "grade s.csv p.cut") == CommandResult {
    stdout: """
      Tafo lot a: grade B, failed
        Under light inspection, on 2026-10-01. Cut 10 of 30 beans.
        beans  mouldy  slaty
           10       2      0  settled
        Misses A: mouldy 2 > 1 (10%)
        Tafo switches to strict: 1 of the last 1 lot did not pass (a).

      Ho lot b: grade A, passed
        Under light inspection, on 2026-10-02. Cut 10 of 30 beans.
        beans  mouldy  slaty
           10       0      0  settled
        Meets A: mouldy 0 <= 1 (10%), slaty 0 <= 2 (20%)

      Tafo lot c: undecided
        Under strict inspection, on 2026-10-03. Cut 20 of 20 beans.
        beans  mouldy  slaty
           20       0      0  not a full draw
        The samples ran out 10 beans short of draw 1, due by 2026-10-17.

      depot  passed  failed  undecided  strict lots  beans cut  ends on
      Ho          1       0          0            0         10  light
      Tafo        0       1          1            1         30  strict
      total       1       1          1            1         40

      """,
  }
}

test "compare gives each procedure its own depot records" with scenarios {
  lax = small.replace("1 of the last 1", "2 of the last 2")
  given: Files = [("s.csv", season), ("small.cut", small), ("lax.cut", lax)]
  output = run_on(given, "compare s.csv small.cut lax.cut").stdout
  expect output.contains(
    "small.cut       1       1          1            1         40            50\n"
      + "lax.cut         2       1          0            0         30            30  20 fewer\n"
  )
  expect output.ends_with("Tafo   c    undecided  grade A, passed\n")
}

test "a mistake names its file and line, and nothing is graded" with scenarios {
  expect run_on(files(season, "defects mouldy\ngrade A"), "grade s.csv p.cut")
    == refusal(1, `p.cut:2:8: expected "passes" or "fails", but found the end of the file`)
  expect run_on(files(season + "\n2026-10-04,Ho,d,5,#6 slaty", small), "grade s.csv p.cut")
    == refusal(1, "s.csv:5: there is no bean #6 in a sample of 5")
  expect run_on(files(season + "\n2026-10-04,Ho,d,5,#5 flat", small), "grade s.csv p.cut")
    == refusal(1, `s.csv:5: the procedure has no defect named "flat" (in p.cut)`)
}

test "a missing file or a wrong command line exits with 2" with scenarios {
  expect run_on(small_files, "grade x p.cut") == refusal(2, `"x": no such file or folder`)
  expect run_on(small_files, "grade s.csv").exit_code == 2
  expect run_on(small_files, "compare s.csv p.cut").exit_code == 2
  expect run_on(small_files, "--help").stdout.contains("usage")
}

test "a reader that goes away ends the tool with 141" with scenarios {
  on_machine(small_files, () => {
    process = start_command("grade s.csv p.cut")
    process.close_output()
    expect process.wait_for_exit(1m) == 141
  })
}

// The start of a procedure, as far as its inspections. One defect keeps the tables narrow.
const mould_only =
  "defects mouldy\ngrade I passes if mouldy <= 10%\ngrade reject fails otherwise\n" + light + strict

test "a late bean is shown, and changes no grade" with scenarios {
  rows = """
    2026-10-01,Ho,A,10,#1 mouldy
    2026-11-01,Ho,B,20,#11 mouldy; #12 mouldy; #13 mouldy; #14 mouldy; #15 mouldy
    2027-01-09,Ho,A,1,
    """
  rules = """
    start light
    switch to strict when 1 of the last 3 lots did not pass
    """
  expect run_on(files(header + rows, mould_only + rules), "grade s.csv p.cut") == CommandResult {
    stdout: """
      Ho lot A: undecided
        Under light inspection, on 2026-10-01. Cut 10 of 11 beans.
        1 bean came after 2026-10-15, too late to count.
        beans  mouldy
           10       1  borderline for I on mouldy
        The samples ran out 10 beans short of draw 2, due by 2026-10-15.
        Ho switches to strict: 1 of the last 3 lots did not pass (A).

      Ho lot B: grade reject, failed
        Under strict inspection, on 2026-11-01. Cut 20 of 20 beans.
        beans  mouldy
           20       5  settled
        Misses I: mouldy 5 > 2 (10%)

      depot  passed  failed  undecided  strict lots  beans cut  ends on
      Ho          0       1          1            1         30  strict
      total       0       1          1            1         30

      """,
  }
}

test "undecided lots don't hide a failure from its rule" with scenarios {
  rows = """
    2026-10-01,Ho,A,10,#1 mouldy; #2 mouldy; #3 mouldy
    2026-10-02,Ho,U1,1,
    2026-10-02,Ho,U2,1,
    2026-10-02,Ho,U3,1,
    2026-10-02,Ho,U4,1,
    2026-11-01,Ho,B,10,#1 mouldy; #2 mouldy; #3 mouldy
    """
  rules = """
    start light
    switch to strict when 2 of the last 5 lots failed
    """
  expect run_on(files(header + rows, mould_only + rules), "grade s.csv p.cut") == CommandResult {
    stdout: """
      Ho lot A: grade reject, failed
        Under light inspection, on 2026-10-01. Cut 10 of 10 beans.
        beans  mouldy
           10       3  settled
        Misses I: mouldy 3 > 1 (10%)

      Ho lot U1: undecided
        Under light inspection, on 2026-10-02. Cut 1 of 1 beans.
        beans  mouldy
            1       0  not a full draw
        The samples ran out 9 beans short of draw 1, due by 2026-10-16.

      Ho lot U2: undecided
        Under light inspection, on 2026-10-02. Cut 1 of 1 beans.
        beans  mouldy
            1       0  not a full draw
        The samples ran out 9 beans short of draw 1, due by 2026-10-16.

      Ho lot U3: undecided
        Under light inspection, on 2026-10-02. Cut 1 of 1 beans.
        beans  mouldy
            1       0  not a full draw
        The samples ran out 9 beans short of draw 1, due by 2026-10-16.

      Ho lot U4: undecided
        Under light inspection, on 2026-10-02. Cut 1 of 1 beans.
        beans  mouldy
            1       0  not a full draw
        The samples ran out 9 beans short of draw 1, due by 2026-10-16.

      Ho lot B: grade reject, failed
        Under light inspection, on 2026-11-01. Cut 10 of 10 beans.
        beans  mouldy
           10       3  settled
        Misses I: mouldy 3 > 1 (10%)
        Ho switches to strict: 2 of the last 5 lots failed (A, B).

      depot  passed  failed  undecided  strict lots  beans cut  ends on
      Ho          0       2          4            0         24  strict
      total       0       2          4            0         24

      """,
  }
}

test "a lot takes beans on its closing day, and ends after that day's samples" with scenarios {
  rows = """
    2026-10-01,Ho,A,10,#1 mouldy
    2026-10-01,Ho,B,10,#1 mouldy
    2026-10-03,Ho,B,4,
    2026-10-04,Ho,A,10,
    2026-10-04,Ho,C,20,
    2026-10-05,Ho,B,6,
    2026-10-05,Ho,D,20,
    """
  rules = """
    close after 3 days
    start light
    switch to strict when 1 of the last 3 lots did not pass
    """
  expect run_on(files(header + rows, mould_only + rules), "grade s.csv p.cut") == CommandResult {
    stdout: """
      Ho lot A: grade I, passed
        Under light inspection, 2026-10-01 to 2026-10-04. Cut 20 of 20 beans.
        beans  mouldy
           10       1  borderline for I on mouldy
           20       1  settled
        Meets I: mouldy 1 <= 2 (10%)

      Ho lot C: grade I, passed
        Under light inspection, on 2026-10-04. Cut 10 of 20 beans.
        beans  mouldy
           10       0  settled
        Meets I: mouldy 0 <= 1 (10%)

      Ho lot B: undecided
        Under light inspection, 2026-10-01 to 2026-10-03. Cut 14 of 20 beans.
        6 beans came after 2026-10-04, too late to count.
        beans  mouldy
           10       1  borderline for I on mouldy
           14       1  not a full draw
        The samples ran out 6 beans short of draw 2, due by 2026-10-04.
        Ho switches to strict: 1 of the last 3 lots did not pass (B).

      Ho lot D: grade I, passed
        Under strict inspection, on 2026-10-05. Cut 20 of 20 beans.
        beans  mouldy
           20       0  settled
        Meets I: mouldy 0 <= 2 (10%)

      depot  passed  failed  undecided  strict lots  beans cut  ends on
      Ho          3       0          1            1         64  strict
      total       3       0          1            1         64

      """,
  }
}

test "each lot closes by its own revision, even after the file's last date" with scenarios {
  rows = """
    2026-10-08,Ho,A,10,#1 mouldy
    2026-10-10,Ho,B,10,#1 mouldy
    2026-10-12,Ho,B,10,
    2026-10-21,Ho,C,5,
    """
  rules = """
    start light
    switch to strict when 3 of the last 3 lots failed
    revised 2026-10-10
    close after 1 day
    revised 2026-10-22
    switch to strict when 3 of the last 3 lots were undecided
    """
  expect run_on(files(header + rows, mould_only + rules), "grade s.csv p.cut") == CommandResult {
    stdout: """
      Ho lot B: undecided
        Under light inspection as revised 2026-10-10, on 2026-10-10. Cut 10 of 20 beans.
        10 beans came after 2026-10-11, too late to count.
        beans  mouldy
           10       1  borderline for I on mouldy
        The samples ran out 10 beans short of draw 2, due by 2026-10-11.

      Ho lot A: undecided
        Under light inspection, on 2026-10-08. Cut 10 of 10 beans.
        beans  mouldy
           10       1  borderline for I on mouldy
        The samples ran out 10 beans short of draw 2, due by 2026-10-22.

      Ho lot C: undecided
        Under light inspection as revised 2026-10-10, on 2026-10-21. Cut 5 of 5 beans.
        beans  mouldy
            5       0  not a full draw
        The samples ran out 5 beans short of draw 1, due by 2026-10-22.
        Ho switches to strict: 3 of the last 3 lots were undecided (B, A, C).

      depot  passed  failed  undecided  strict lots  beans cut  ends on
      Ho          0       0          3            0         25  strict
      total       0       0          3            0         25

      """,
  }
}

test "with 0 days, a lot closes on the day that it began, and can still break a run"
    with scenarios {
  rows = """
    2026-10-01,Ho,A,20,
    2026-10-02,Ho,B,5,
    2026-10-03,Ho,C,20,
    2026-10-04,Ho,D,20,
    2026-12-01,Ho,A,20,#1 mouldy; #2 mouldy; #3 mouldy; #4 mouldy; #5 mouldy
    """
  rules = """
    close after 0 days
    start strict
    switch to light when 2 of the last 2 lots passed
    """
  expect run_on(files(header + rows, mould_only + rules), "grade s.csv p.cut") == CommandResult {
    stdout: """
      Ho lot A: grade I, passed
        Under strict inspection, on 2026-10-01. Cut 20 of 40 beans.
        20 beans came after 2026-10-01, too late to count.
        beans  mouldy
           20       0  settled
        Meets I: mouldy 0 <= 2 (10%)

      Ho lot B: undecided
        Under strict inspection, on 2026-10-02. Cut 5 of 5 beans.
        beans  mouldy
            5       0  not a full draw
        The samples ran out 15 beans short of draw 1, due by 2026-10-02.

      Ho lot C: grade I, passed
        Under strict inspection, on 2026-10-03. Cut 20 of 20 beans.
        beans  mouldy
           20       0  settled
        Meets I: mouldy 0 <= 2 (10%)

      Ho lot D: grade I, passed
        Under strict inspection, on 2026-10-04. Cut 20 of 20 beans.
        beans  mouldy
           20       0  settled
        Meets I: mouldy 0 <= 2 (10%)
        Ho switches to light: 2 of the last 2 lots passed (C, D).

      depot  passed  failed  undecided  strict lots  beans cut  ends on
      Ho          3       0          1            4         65  light
      total       3       0          1            4         65

      """,
  }
}

test "compare closes lots by each procedure's own days" with scenarios {
  rows = """
    2026-10-01,Ho,A,10,#1 mouldy
    2026-10-05,Ho,B,20,#11 mouldy; #12 mouldy; #13 mouldy; #14 mouldy; #15 mouldy
    2026-10-08,Ho,A,10,
    """
  rules = "start light\nswitch to strict when 1 of the last 3 lots did not pass"
  given: Files = [
    ("s.csv", header + rows),
    ("slow.cut", standard + light + strict + rules),
    ("quick.cut", standard + light + strict + "close after 2 days\n" + rules),
  ]
  expect run_on(given, "compare s.csv slow.cut quick.cut") == CommandResult {
    stdout: """
      2 lots, with 40 beans supplied.

      procedure  passed  failed  undecided  strict lots  beans cut  beans needed  against the first
      slow.cut        2       0          0            0         30            30
      quick.cut       0       1          1            1         30            40  10 more

      An undecided lot needs at least the draw that ran out, and at most every draw.
      Deciding it could also change how its depot's later lots are inspected.

      The results differ on 2 lots:
      depot  lot  slow.cut         quick.cut
      Ho     A    grade I, passed  undecided
      Ho     B    grade I, passed  grade reject, failed

      """,
  }
}

test "more than 365 days is a mistake" with scenarios {
  procedure = standard + light + strict + "close after 366 days\nstart light"
  expect run_on(files(header + "2026-10-01,Ho,A,10,", procedure), "grade s.csv p.cut")
    == refusal(1, `p.cut:9:13: expected a whole number of days, from 0 to 365, but found "366"`)
}

test "status refuses a missing or impossible date as a wrong command line" with scenarios {
  date = each("2026-02-30", "2026-10-9", "today")
  message = "DATE: expected a real date, written like 2026-10-05, but found \"{date}\""
  expect run_on(small_files, "status s.csv p.cut {date}") == refusal(2, message)
  expect run_on(small_files, "status missing.csv p.cut {date}") == refusal(2, message)
  expect run_on(small_files, "status s.csv p.cut")
    == refusal(2, "too few arguments for SAMPLES PROCEDURE DATE: expected 3 (see --help)")
}

test "a mistake stops status as it stops grade, even in a later sample" with scenarios {
  row = each("2026-12-01,Ho,d,10,#1 moldy", "2026-12-01,Ho,d,5,#6 slaty", "2026-12-01,HO,d,5,")
  given = files("{season}\n{row}", small)
  result = run_on(given, "status s.csv p.cut 2026-10-02")
  expect result.exit_code == 1
  expect result == run_on(given, "grade s.csv p.cut")
}

// The start of a procedure with enough draws for `send` and `at most` to differ at each level.
const three_draws = standard + """
  inspection light
    draw 10 and decide if clear by 5%
    draw 10 and decide if clear by 5%
    draw 20 and decide
  inspection strict
    draw 30 and decide if clear by 5%
    draw 30 and decide

  """

const weekly = three_draws + """
  close after 7 days
  start light
  switch to strict when 2 of the last 5 lots did not pass
  switch to light when 3 of the last 3 lots passed
  """

const october = header + """
  2026-10-01,Tafo,T1,10,
  2026-10-01,Ho,A,10,#1 mouldy; #2 mouldy; #3 mouldy
  2026-10-02,Ho,B,10,#4 mouldy
  2026-10-03,Tafo,T2,4,
  2026-10-04,Ho,B,3,
  2026-10-05,Ho,C,20,#2 mouldy; #5 slaty; #6 slaty; #12 slaty + mouldy
  2026-10-10,Tafo,T2,6,
  2026-10-10,Ho,B,7,
  2026-10-10,Ho,D,30,
  2026-10-10,Ho,E,10,
  2026-10-11,Ho,C,20,
  2026-10-20,Bekwai,K1,10,
  """

test "status lists the open lots, the depots and a warning" with scenarios {
  expect run_on(files(october, weekly), "status s.csv p.cut 2026-10-09") == CommandResult {
    stdout: """
      3 lots are open on 2026-10-09.

      depot  lot  level  beans  send  at most  due by      so far
      Ho     B    light     13     7       27  2026-10-09  borderline for I on mouldy
      Tafo   T2   light      4     6       36  2026-10-10  no full draw
      Ho     C    light     20    20       20  2026-10-12  borderline for I on mouldy

      depot  passed  failed  undecided  open  level  since  first draw  switches after
      Ho          0       1          0     2  light  start          10  1 failed or 1 undecided
      Tafo        1       0          0     1  light  start          10  2 failed or 2 undecided

      If no more samples come, Ho switches to strict on 2026-10-09, when B closes.

      """,
  }
}

test "status shows a depot that a closing has switched" with scenarios {
  expect run_on(files(october, weekly), "status s.csv p.cut 2026-10-11") == CommandResult {
    stdout: """
      1 lot is open on 2026-10-11.

      depot  lot  level   beans  send  at most  due by      so far
      Ho     E    strict     10    20       50  2026-10-17  no full draw

      depot  passed  failed  undecided  open  level   since       first draw  switches after
      Ho          2       1          1     1  strict  2026-10-09          30  2 passed
      Tafo        2       0          0     0  light   start               10  2 failed or 2 undecided

      """,
  }
}

test "status takes each lot, depot and warning by its own revision" with scenarios {
  rows = """
    2026-10-28,Ho,A,10,#1 mouldy; #2 mouldy
    2026-10-29,Ho,B,10,#1 mouldy; #2 mouldy
    2026-10-31,Ho,C,10,#1 mouldy
    2026-11-01,Ho,E,100,
    2026-11-01,Ho,D,200,
    """
  rules = """
    start light
    switch to strict when 3 of the last 5 lots failed
    revised 2026-11-01
    inspection light
      draw 1500 and decide if clear by 1%
      draw 1500 and decide
    close after 2 days
    switch to strict when 2 of the last 5 lots failed
    revised 2026-11-10
    switch to strict when 1 of the last 1 lots were undecided
    """
  given = files(header + rows, three_draws + rules)
  expect run_on(given, "status s.csv p.cut 2026-11-02") == CommandResult {
    stdout: """
      3 lots are open on 2026-11-02.

      depot  lot  level  beans   send  at most  due by      so far
      Ho     E    light    100  1,400    2,900  2026-11-03  no full draw
      Ho     D    light    200  1,300    2,800  2026-11-03  no full draw
      Ho     C    light     10     10       30  2026-11-14  borderline for I on mouldy

      depot  passed  failed  undecided  open  level  since  first draw  switches after
      Ho          0       2          0     3  light  start       1,500  1 failed

      If no more samples come, Ho switches to strict on 2026-11-14, when C closes.

      """,
  }
}

test "status says how near each depot is to a switch" with scenarios {
  rows = """
    2026-10-01,Ho,H1,10,#1 mouldy; #2 mouldy
    2026-10-02,Ho,H2,10,
    2026-10-03,Ho,H3,10,
    2026-10-01,Tafo,T1,10,#1 mouldy; #2 mouldy
    2026-10-02,Tafo,T2,1,
    2026-10-03,Tafo,T3,10,
    2026-10-04,Tafo,T4,1,
    2026-10-01,Bekwai,B1,1,
    2026-10-02,Bekwai,B2,10,
    2026-10-03,Bekwai,B3,1,
    2026-10-04,Bekwai,B4,10,
    2026-10-01,Axim,A1,10,#1 mouldy; #2 mouldy
    2026-10-02,Axim,A2,10,#1 mouldy; #2 mouldy
    """
  rules = """
    close after 0 days
    start light
    switch to strict when 2 of the last 3 lots failed
    switch to strict when 3 of the last 4 lots were undecided
    """
  given = files(header + rows, three_draws + rules)
  expect run_on(given, "status s.csv p.cut 2026-12-25") == CommandResult {
    stdout: """
      No lots are open on 2026-12-25.

      depot   passed  failed  undecided  open  level   since       first draw  switches after
      Axim         0       2          0     0  strict  2026-10-02          30  never
      Bekwai       2       0          2     0  light   start               10  2 failed or 2 undecided
      Ho           2       1          0     0  light   start               10  2 failed or 3 undecided
      Tafo         1       1          2     0  light   start               10  1 failed or 1 undecided

      """,
  }
}

test "before the first sample, status has nothing to list" with scenarios {
  expect run_on(files(october, weekly), "status s.csv p.cut 2026-09-30")
    == CommandResult { stdout: "No lots are open on 2026-09-30.\n" }
}

test "status quotes an impossible date, and a later sample's unknown defect" with scenarios {
  expect run_on(files(header + "2026-10-01,Ho,A,10,", weekly), "status s.csv p.cut 2026-02-30")
    == refusal(2, `DATE: expected a real date, written like 2026-10-05, but found "2026-02-30"`)

  rows = "2026-10-01,Ho,A,10,\n2026-12-01,Ho,B,10,#1 moldy"
  expect run_on(files(header + rows, weekly), "status s.csv p.cut 2026-10-02")
    == refusal(1, `s.csv:3: the procedure has no defect named "moldy" (in p.cut)`)
}

test "a revision adds a defect in the middle of the ranking, and limits it" with scenarios {
  rows = """
    2026-10-31,Ho,A,10,#3 slaty
    2026-11-01,Ho,B,10,#2 smoky; #5 slaty + smoky; #8 smoky
    2026-11-02,Ho,C,10,#4 smoky + mouldy
    2026-11-03,Ho,C,10,#1 smoky; #9 slaty
    """
  given = files(header + rows, always_light + smoke_limited)
  expect run_on(given, "grade s.csv p.cut") == CommandResult {
    stdout: """
      Ho lot A: grade I, passed
        Under light inspection, on 2026-10-31. Cut 10 of 10 beans.
        beans  mouldy  slaty
           10       0      1  settled
        Meets I: mouldy 0 <= 1 (10%), slaty 1 <= 2 (20%)

      Ho lot B: grade reject, failed
        Under light inspection as revised 2026-11-01, on 2026-11-01. Cut 10 of 10 beans.
        beans  mouldy  smoky  slaty
           10       0      3      0  settled
        Misses I: smoky 3 > 1 (10%)
        Bean #5 counts as smoky, and not as slaty.

      Ho lot C: grade I, passed
        Under light inspection as revised 2026-11-01, 2026-11-02 to 2026-11-03. Cut 20 of 20 beans.
        beans  mouldy  smoky  slaty
           10       1      0      0  borderline for I on mouldy
           20       1      1      1  settled
        Meets I: mouldy 1 <= 2 (10%), smoky 1 <= 2 (10%), slaty 1 <= 4 (20%)
        Bean #4 counts as mouldy, and not as smoky.

      depot  passed  failed  undecided  strict lots  beans cut  ends on
      Ho          2       1          0            0         40  light
      total       2       1          0            0         40

      """,
  }
}

test "a new defect has a column without a limit, and later revisions keep it" with scenarios {
  rows = """
    2026-11-12,Tafo,T1,10,#1 smoky; #2 smoky; #3 smoky; #4 smoky + slaty
    2026-12-01,Tafo,T2,10,#1 smoky; #7 mouldy + hammy
    """
  revisions = smoke_watched + """
    revised 2026-11-10
    close after 7 days
    revised 2026-12-01
    defects hammy > mouldy > slaty > smoky
    tally tainted = smoky + hammy
    grade I passes if mouldy <= 10% and slaty <= 20% and tainted <= 10%
    grade reject fails otherwise
    """
  given = files(header + rows, always_light + revisions)
  expect run_on(given, "grade s.csv p.cut") == CommandResult {
    stdout: """
      Tafo lot T1: grade I, passed
        Under light inspection as revised 2026-11-10, on 2026-11-12. Cut 10 of 10 beans.
        beans  mouldy  slaty  smoky
           10       0      1      3  settled
        Meets I: mouldy 0 <= 1 (10%), slaty 1 <= 2 (20%)
        Bean #4 counts as slaty, and not as smoky.

      Tafo lot T2: grade reject, failed
        Under light inspection as revised 2026-12-01, on 2026-12-01. Cut 10 of 10 beans.
        beans  hammy  mouldy  slaty  smoky  tainted
           10      1       0      0      1        2  settled
        Misses I: tainted 2 > 1 (10%)
        Bean #7 counts as hammy, and not as mouldy.

      depot  passed  failed  undecided  strict lots  beans cut  ends on
      Tafo        1       1          0            0         20  light
      total       1       1          0            0         20

      """,
  }
}

test "a grade that limits new defects through a tally has to limit those between" with scenarios {
  revisions = smoke_watched + """
    revised 2026-11-10
    close after 7 days
    revised 2026-12-01
    defects hammy > mouldy > slaty > smoky
    tally tainted = smoky + hammy
    grade I passes if mouldy <= 10% and tainted <= 10%
    grade reject fails otherwise
    """
  samples = header + "2026-12-01,Tafo,T2,10,#1 smoky; #7 mouldy + hammy"
  message = "p.cut:15:7: grade I has to limit slaty, which is ranked above a defect that it limits"
  expect_every_command_to_refuse(samples, always_light + revisions, message)
}

const smoky_season = header + """
  2026-10-20,Ho,A,10,
  2026-11-02,Ho,B,10,#6 smoky
  2026-11-05,Ho,B,10,#1 smoky; #2 smoky
  """

test "status shows a lot that's borderline on a new defect" with scenarios {
  given = files(smoky_season, always_light + smoke_limited)
  expect run_on(given, "status s.csv p.cut 2026-11-03") == CommandResult {
    stdout: """
      1 lot is open on 2026-11-03.

      depot  lot  level  beans  send  at most  due by      so far
      Ho     B    light     10    10       10  2026-11-16  borderline for I on smoky

      depot  passed  failed  undecided  open  level  since  first draw  switches after
      Ho          1       0          0     1  light  start          10  never

      """,
  }
}

test "compare sets watching a new defect against limiting it" with scenarios {
  given: Files = [
    ("s.csv", smoky_season),
    ("watch.cut", always_light + smoke_watched),
    ("limit.cut", always_light + smoke_limited),
  ]
  expect run_on(given, "compare s.csv watch.cut limit.cut") == CommandResult {
    stdout: """
      2 lots, with 30 beans supplied.

      procedure  passed  failed  undecided  strict lots  beans cut  beans needed  against the first
      watch.cut       2       0          0            0         20            20
      limit.cut       1       1          0            0         30            30  10 more

      The results differ on 1 lot:
      depot  lot  watch.cut        limit.cut
      Ho     B    grade I, passed  grade reject, failed

      """,
  }
}

test "every command refuses a new defect in a sample from before its revision" with scenarios {
  rows = """
    2026-11-02,Ho,B,10,#6 smoky
    2026-10-31,Ho,A,10,#2 smoky
    """
  command = each(
    "grade s.csv p.cut",
    "status s.csv p.cut 2026-10-01",
    "status s.csv p.cut 2026-11-03",
    "compare s.csv sooner.cut p.cut",
  )
  given: Files = [
    ("s.csv", header + rows),
    ("p.cut", always_light + smoke_limited),
    ("sooner.cut", always_light + smoke_limited.replace("11-01", "10-31")),
  ]
  expect run_on(given, command)
    == refusal(1, `s.csv:3: the procedure has no defect named "smoky" before 2026-11-01 (in p.cut)`)
}

test "a revision can't leave out a defect, or give a new one a tally's name" with scenarios {
  samples = header + "2026-10-20,Ho,A,10,"
  dropped = always_light + "revised 2026-11-01\ndefects mouldy > smoky\n"
  expect run_on(files(samples, dropped), "grade s.csv p.cut")
    == refusal(1, "p.cut:9:9: a revision has to keep every defect, but this leaves out slaty")

  tallied = always_light.replace("grade I", "tally tainted = mouldy + slaty\ngrade I")
    + "revised 2026-11-01\ndefects mouldy > slaty > tainted\n"
  expect run_on(files(samples, tallied), "grade s.csv p.cut")
    == refusal(1, `p.cut:10:26: "tainted" is already the name of a tally`)
}

fn expect_every_command_to_refuse(samples: Str, procedure: Str, message: Str) {
  for command in [
    "grade s.csv p.cut",
    "compare s.csv p.cut p.cut",
    "status s.csv p.cut 2026-10-01",
  ] {
    expect run_on(files(samples, procedure), command) == refusal(1, message)
  }
}

test "beans that a comma has moved into the notes are refused" with scenarios {
  samples = """
    date,depot,lot,beans,defects,notes
    2026-10-05,Tafo,T-1,10,,dry
    2026-10-05,Tafo,T-2,10,#1 mouldy, #2 mouldy; #3 mouldy
    """
  message = `s.csv:3: "#2 mouldy" looks like a bean; move it into "defects", or reword the note`
  expect_every_command_to_refuse(samples, always_light, message)
}

test "a row that two ditto marks have quoted is refused" with scenarios {
  samples = """
    date,depot,lot,beans,defects,notes
    2026-10-05,Tafo,T-1,10,,wet bags
    2026-10-05,Tafo,T-2,10,,"
    2026-10-05,Tafo,T-3,10,,"
    """
  flaws = each("", "#1 mouldy; #2 mouldy; #3 mouldy")
  message = `s.csv:3: a quoted cell seems to hold another row; look for a stray " or a ditto mark`
  expect_every_command_to_refuse(
    samples.replace("T-3,10,", "T-3,10,{flaws}"),
    always_light,
    message,
  )
}

test "a revision can't rank a defect with no limit above one that has a limit" with scenarios {
  flaws = List.filled_by(10, at => "#{at + 1} mouldy + smoky").join("; ")
  samples = "{header}2026-11-02,Tafo,T-1,10,{flaws}\n"
  procedure = always_light + "revised 2026-11-01\ndefects smoky > mouldy > slaty\n"
  message = "p.cut:9:1: grade I has to limit smoky, which is ranked above a defect that it limits"
  expect_every_command_to_refuse(samples, procedure, message)
}

test "a minus sign for a hyphen doesn't make a second lot" with scenarios {
  rows = "2026-10-05,Tafo,T-1,10,#1 mouldy\n2026-10-06,Tafo,T\u{2212}1,10,\n"
  message = `s.csv:3: "T<U+2212>1" is spelled "T-1" on line 2`
  expect_every_command_to_refuse(header + rows, always_light, message)
}

test "another kind of apostrophe doesn't make a second depot" with scenarios {
  rows = """
    2026-10-05,N'Douci,A,10,#1 mouldy; #2 mouldy; #3 mouldy
    2026-10-05,N'Douci,B,10,#1 mouldy; #2 mouldy; #3 mouldy
    2026-10-06,N\u{2019}Douci,C,10,
    """
  message = `s.csv:4: "N<U+2019>Douci" is spelled "N'Douci" on line 2`
  expect_every_command_to_refuse(header + rows, always_light, message)
}

test "a grade that no lot can get is refused" with scenarios {
  procedure = """
    defects mouldy > slaty
    grade fair passes if mouldy <= 20% and slaty <= 20%
    grade prime passes if mouldy <= 10% and slaty <= 20%
    grade reject fails otherwise
    inspection light
      draw 10 and decide
    start light
    """
  samples = header + "2026-10-05,Tafo,T-1,10,\n"
  message = "p.cut:3:7: no lot can get grade prime, since any that meets it gets fair or better"
  expect_every_command_to_refuse(samples, procedure, message)
}

test "a defect can't be ranked again with a capital" with scenarios {
  row = "2026-11-02,Tafo,T-1,10,#1 Mouldy; #2 Mouldy; #3 Mouldy; #4 Mouldy; #5 Mouldy\n"
  procedure = always_light + "revised 2026-11-01\ndefects mouldy > slaty > Mouldy\n"
  message = `p.cut:9:26: "Mouldy" differs only in case from "mouldy"`
  expect_every_command_to_refuse(header + row, procedure, message)
}

test "a file with none of these slips is graded, however near it comes" with scenarios {
  samples = """
    date,depot,lot,beans,defects,notes
    2026-11-12,N’Douci,T−1,10,#1 smoky; #2 smoky; #3 smoky; #4 smoky + slaty,#4471
    2026-12-01,N’Douci,T−2,10,#1 smoky; #2 smoky; #7 mouldy + hammy,"wet, dried again
    bag #12 torn"

    """
  revisions = smoke_watched + """
    revised 2026-11-10
    close after 7 days
    revised 2026-12-01
    defects hammy > mouldy > slaty > smoky
    tally tainted = smoky + hammy
    grade I passes if mouldy <= 10% and slaty <= 20% and tainted <= 10%
    grade II passes if mouldy <= 10% and slaty <= 10% and tainted <= 20%
    grade reject fails otherwise
    """
  expect run_on(files(samples, always_light + revisions), "grade s.csv p.cut") == CommandResult {
    stdout: """
      N’Douci lot T−1: grade I, passed
        Under light inspection as revised 2026-11-10, on 2026-11-12. Cut 10 of 10 beans.
        beans  mouldy  slaty  smoky
           10       0      1      3  settled
        Meets I: mouldy 0 <= 1 (10%), slaty 1 <= 2 (20%)
        Bean #4 counts as slaty, and not as smoky.

      N’Douci lot T−2: grade reject, failed
        Under light inspection as revised 2026-12-01, on 2026-12-01. Cut 10 of 10 beans.
        beans  hammy  mouldy  slaty  smoky  tainted
           10      1       0      0      2        3  settled
        Misses I: tainted 3 > 1 (10%)
        Misses II: tainted 3 > 2 (20%)
        Bean #7 counts as hammy, and not as mouldy.

      depot    passed  failed  undecided  strict lots  beans cut  ends on
      N’Douci       1       1          0            0         20  light
      total         1       1          0            0         20

      """,
  }
}
