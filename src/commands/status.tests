// What `status` prints, and what it refuses.
import server/scenarios { CommandResult }
import ../fixtures { header, small }
import ./helpers {
  always_light, files, refusal, run_on, small_season, smoke_limited, smoky_season, standard,
}

// The start of a procedure with enough draws for `send` and `at most` to differ at each level.
const three_draws = standard + """
  inspection light
    draw 10 and decide if clear by 5%
    draw 10 and decide if clear by 5%
    draw 20 and decide
  inspection strict
    draw 30 and decide if clear by 5%
    draw 30 and decide

  """

const weekly = three_draws + """
  close after 7 days
  start light
  switch to strict when 2 of the last 5 lots did not pass
  switch to light when 3 of the last 3 lots passed
  """

const october = header + """
  2026-10-01,Tafo,T1,10,
  2026-10-01,Ho,A,10,#1 mouldy; #2 mouldy; #3 mouldy
  2026-10-02,Ho,B,10,#4 mouldy
  2026-10-03,Tafo,T2,4,
  2026-10-04,Ho,B,3,
  2026-10-05,Ho,C,20,#2 mouldy; #5 slaty; #6 slaty; #12 slaty + mouldy
  2026-10-10,Tafo,T2,6,
  2026-10-10,Ho,B,7,
  2026-10-10,Ho,D,30,
  2026-10-10,Ho,E,10,
  2026-10-11,Ho,C,20,
  2026-10-20,Bekwai,K1,10,
  """

test "before the first sample, status has nothing to list" with scenarios {
  expect run_on(files(october, weekly), "status s.csv p.cut 2026-09-30")
    == CommandResult { stdout: "No lots are open on 2026-09-30.\n" }
}

test "status lists the open lots, the depots and a warning" with scenarios {
  expect run_on(files(october, weekly), "status s.csv p.cut 2026-10-09") == CommandResult {
    stdout: """
      3 lots are open on 2026-10-09.

      depot  lot  level  beans  send  at most  due by      so far
      Ho     B    light     13     7       27  2026-10-09  borderline for I on mouldy
      Tafo   T2   light      4     6       36  2026-10-10  no full draw
      Ho     C    light     20    20       20  2026-10-12  borderline for I on mouldy

      depot  passed  failed  undecided  open  level  since  first draw  switches after
      Ho          0       1          0     2  light  start          10  1 failed or 1 undecided
      Tafo        1       0          0     1  light  start          10  2 failed or 2 undecided

      If no more samples come, Ho switches to strict on 2026-10-09, when B closes.

      """,
  }
}

test "status shows a depot that a closing has switched" with scenarios {
  expect run_on(files(october, weekly), "status s.csv p.cut 2026-10-11") == CommandResult {
    stdout: """
      1 lot is open on 2026-10-11.

      depot  lot  level   beans  send  at most  due by      so far
      Ho     E    strict     10    20       50  2026-10-17  no full draw

      depot  passed  failed  undecided  open  level   since       first draw  switches after
      Ho          2       1          1     1  strict  2026-10-09          30  2 passed
      Tafo        2       0          0     0  light   start               10  2 failed or 2 undecided

      """,
  }
}

test "status takes each lot, depot and warning by its own revision" with scenarios {
  rows = """
    2026-10-28,Ho,A,10,#1 mouldy; #2 mouldy
    2026-10-29,Ho,B,10,#1 mouldy; #2 mouldy
    2026-10-31,Ho,C,10,#1 mouldy
    2026-11-01,Ho,E,100,
    2026-11-01,Ho,D,200,
    """
  rules = """
    start light
    switch to strict when 3 of the last 5 lots failed
    revised 2026-11-01
    inspection light
      draw 1500 and decide if clear by 1%
      draw 1500 and decide
    close after 2 days
    switch to strict when 2 of the last 5 lots failed
    revised 2026-11-10
    switch to strict when 1 of the last 1 lots were undecided
    """
  given = files(header + rows, three_draws + rules)
  expect run_on(given, "status s.csv p.cut 2026-11-02") == CommandResult {
    stdout: """
      3 lots are open on 2026-11-02.

      depot  lot  level  beans   send  at most  due by      so far
      Ho     E    light    100  1,400    2,900  2026-11-03  no full draw
      Ho     D    light    200  1,300    2,800  2026-11-03  no full draw
      Ho     C    light     10     10       30  2026-11-14  borderline for I on mouldy

      depot  passed  failed  undecided  open  level  since  first draw  switches after
      Ho          0       2          0     3  light  start       1,500  1 failed

      If no more samples come, Ho switches to strict on 2026-11-14, when C closes.

      """,
  }
}

test "status says how near each depot is to a switch" with scenarios {
  rows = """
    2026-10-01,Ho,H1,10,#1 mouldy; #2 mouldy
    2026-10-02,Ho,H2,10,
    2026-10-03,Ho,H3,10,
    2026-10-01,Tafo,T1,10,#1 mouldy; #2 mouldy
    2026-10-02,Tafo,T2,1,
    2026-10-03,Tafo,T3,10,
    2026-10-04,Tafo,T4,1,
    2026-10-01,Bekwai,B1,1,
    2026-10-02,Bekwai,B2,10,
    2026-10-03,Bekwai,B3,1,
    2026-10-04,Bekwai,B4,10,
    2026-10-01,Axim,A1,10,#1 mouldy; #2 mouldy
    2026-10-02,Axim,A2,10,#1 mouldy; #2 mouldy
    """
  rules = """
    close after 0 days
    start light
    switch to strict when 2 of the last 3 lots failed
    switch to strict when 3 of the last 4 lots were undecided
    """
  given = files(header + rows, three_draws + rules)
  expect run_on(given, "status s.csv p.cut 2026-12-25") == CommandResult {
    stdout: """
      No lots are open on 2026-12-25.

      depot   passed  failed  undecided  open  level   since       first draw  switches after
      Axim         0       2          0     0  strict  2026-10-02          30  never
      Bekwai       2       0          2     0  light   start               10  2 failed or 2 undecided
      Ho           2       1          0     0  light   start               10  2 failed or 3 undecided
      Tafo         1       1          2     0  light   start               10  1 failed or 1 undecided

      """,
  }
}

test "status shows a lot that's borderline on a new defect" with scenarios {
  given = files(smoky_season, always_light + smoke_limited)
  expect run_on(given, "status s.csv p.cut 2026-11-03") == CommandResult {
    stdout: """
      1 lot is open on 2026-11-03.

      depot  lot  level  beans  send  at most  due by      so far
      Ho     B    light     10    10       10  2026-11-16  borderline for I on smoky

      depot  passed  failed  undecided  open  level  since  first draw  switches after
      Ho          1       0          0     1  light  start          10  never

      """,
  }
}

test "status quotes an impossible date, and a later sample's unknown defect" with scenarios {
  expect run_on(files(header + "2026-10-01,Ho,A,10,", weekly), "status s.csv p.cut 2026-02-30")
    == refusal(2, `DATE: expected a real date, written like 2026-10-05, but found "2026-02-30"`)

  rows = "2026-10-01,Ho,A,10,\n2026-12-01,Ho,B,10,#1 moldy"
  expect run_on(files(header + rows, weekly), "status s.csv p.cut 2026-10-02")
    == refusal(1, `s.csv:3: the procedure has no defect named "moldy" (in p.cut)`)
}

test "a mistake stops status as it stops grade, even in a later sample" with scenarios {
  row = each("2026-12-01,Ho,d,10,#1 moldy", "2026-12-01,Ho,d,5,#6 slaty", "2026-12-01,HO,d,5,")
  given = files("{small_season}\n{row}", small)
  result = run_on(given, "status s.csv p.cut 2026-10-02")
  expect result.exit_code == 1
  expect result == run_on(given, "grade s.csv p.cut")
}
