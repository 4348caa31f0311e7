// What `compare` prints.
import server/scenarios { CommandResult }
import ../fixtures { header, small }
import ./helpers {
  Files, always_light, light, run_on, small_season, smoke_limited, smoke_watched, smoky_season,
  standard, strict,
}

test "compare gives each procedure its own depot records" with scenarios {
  lax = small.replace("1 of the last 1", "2 of the last 2")
  given: Files = [("s.csv", small_season), ("small.cut", small), ("lax.cut", lax)]
  output = run_on(given, "compare s.csv small.cut lax.cut").stdout
  expect output.contains(
    "small.cut       1       1          1            1         40            50\n"
      + "lax.cut         2       1          0            0         30            30  20 fewer\n"
  )
  expect output.ends_with("Tafo   c    undecided  grade A, passed\n")
}

test "compare sets each procedure's range against the first one's" with scenarios {
  given: Files = [
    ("s.csv", header + "2026-10-01,Ho,A,5,\n2026-10-02,Ho,B,15,\n"),
    ("staged.cut", always_light),
    ("twelve.cut", standard + "inspection light\n  draw 12 and decide\nstart light\n"),
    ("five.cut", standard + "inspection light\n  draw 5 and decide\nstart light\n"),
  ]
  expect run_on(given, "compare s.csv staged.cut twelve.cut five.cut") == CommandResult {
    stdout: """
      2 lots, with 20 beans supplied.

      procedure   passed  failed  undecided  strict lots  beans cut  beans needed  against the first
      staged.cut       1       0          1            0         15      20 to 30
      twelve.cut       1       0          1            0         17            24  from 6 fewer to 4 more
      five.cut         2       0          0            0         10            10  10 to 20 fewer

      An undecided lot needs at least the draw that ran out, and at most every draw.
      Deciding it could also change how its depot's later lots are inspected.

      The results differ on 1 lot:
      depot  lot  staged.cut  twelve.cut  five.cut
      Ho     A    undecided   undecided   grade I, passed

      """,
  }
}

test "compare closes lots by each procedure's own days" with scenarios {
  rows = """
    2026-10-01,Ho,A,10,#1 mouldy
    2026-10-05,Ho,B,20,#11 mouldy; #12 mouldy; #13 mouldy; #14 mouldy; #15 mouldy
    2026-10-08,Ho,A,10,
    """
  rules = "start light\nswitch to strict when 1 of the last 3 lots did not pass"
  given: Files = [
    ("s.csv", header + rows),
    ("slow.cut", standard + light + strict + rules),
    ("quick.cut", standard + light + strict + "close after 2 days\n" + rules),
  ]
  expect run_on(given, "compare s.csv slow.cut quick.cut") == CommandResult {
    stdout: """
      2 lots, with 40 beans supplied.

      procedure  passed  failed  undecided  strict lots  beans cut  beans needed  against the first
      slow.cut        2       0          0            0         30            30
      quick.cut       0       1          1            1         30            40  10 more

      An undecided lot needs at least the draw that ran out, and at most every draw.
      Deciding it could also change how its depot's later lots are inspected.

      The results differ on 2 lots:
      depot  lot  slow.cut         quick.cut
      Ho     A    grade I, passed  undecided
      Ho     B    grade I, passed  grade reject, failed

      """,
  }
}

test "compare sets watching a new defect against limiting it" with scenarios {
  given: Files = [
    ("s.csv", smoky_season),
    ("watch.cut", always_light + smoke_watched),
    ("limit.cut", always_light + smoke_limited),
  ]
  expect run_on(given, "compare s.csv watch.cut limit.cut") == CommandResult {
    stdout: """
      2 lots, with 30 beans supplied.

      procedure  passed  failed  undecided  strict lots  beans cut  beans needed  against the first
      watch.cut       2       0          0            0         20            20
      limit.cut       1       1          0            0         30            30  10 more

      The results differ on 1 lot:
      depot  lot  watch.cut        limit.cut
      Ho     B    grade I, passed  grade reject, failed

      """,
  }
}
