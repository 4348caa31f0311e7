// The mistakes in a file that stop a command.
import server/scenarios { CommandResult }
import ../fixtures { header }
import ./helpers {
  Files, always_light, files, light, refusal, run_on, smoke_limited, smoke_watched, standard,
  strict,
}

fn expect_every_command_to_refuse(samples: Str, procedure: Str, message: Str) {
  for command in [
    "grade s.csv p.cut",
    "compare s.csv p.cut p.cut",
    "status s.csv p.cut 2026-10-01",
  ] {
    expect run_on(files(samples, procedure), command) == refusal(1, message)
  }
}

// In the samples

test "beans that a comma has moved into the notes are refused" with scenarios {
  samples = """
    date,depot,lot,beans,defects,notes
    2026-10-05,Tafo,T-1,10,,dry
    2026-10-05,Tafo,T-2,10,#1 mouldy, #2 mouldy; #3 mouldy
    """
  message = `s.csv:3: "#2 mouldy" looks like a bean; move it into "defects", or reword the note`
  expect_every_command_to_refuse(samples, always_light, message)
}

test "a defect that a comma has moved into a column with no name is refused" with scenarios {
  samples = "date,depot,lot,beans,defects,\n2026-10-05,Ho,A,10,#1 slaty, mouldy\n"
  message = `s.csv:2: "mouldy" has no heading; move it into "defects", or name its column`
  expect_every_command_to_refuse(samples, always_light, message)
}

test "a row that two ditto marks have quoted is refused" with scenarios {
  samples = """
    date,depot,lot,beans,defects,notes
    2026-10-05,Tafo,T-1,10,,wet bags
    2026-10-05,Tafo,T-2,10,,"
    2026-10-05,Tafo,T-3,10,,"
    """
  flaws = each("", "#1 mouldy; #2 mouldy; #3 mouldy")
  message = `s.csv:3: a quoted cell seems to hold another row; look for a stray " or a ditto mark`
  expect_every_command_to_refuse(
    samples.replace("T-3,10,", "T-3,10,{flaws}"),
    always_light,
    message,
  )
}

test "a row that ditto marks have spread over several cells is refused" with scenarios {
  samples = """
    date,depot,lot,beans,defects,grader,bags,notes
    2026-10-05,Ho,A,10,,Ama,",wet
    2026-10-05,Ho,B,10,#1 mouldy; #2 mouldy,",","
    """
  message = `s.csv:2: a quoted cell seems to hold another row; look for a stray " or a ditto mark`
  expect_every_command_to_refuse(samples, always_light, message)
}

test "a minus sign for a hyphen doesn't make a second lot" with scenarios {
  rows = "2026-10-05,Tafo,T-1,10,#1 mouldy\n2026-10-06,Tafo,T\u{2212}1,10,\n"
  message = `s.csv:3: "T<U+2212>1" is spelled "T-1" on line 2`
  expect_every_command_to_refuse(header + rows, always_light, message)
}

test "another kind of apostrophe doesn't make a second depot" with scenarios {
  rows = """
    2026-10-05,N'Douci,A,10,#1 mouldy; #2 mouldy; #3 mouldy
    2026-10-05,N'Douci,B,10,#1 mouldy; #2 mouldy; #3 mouldy
    2026-10-06,N\u{2019}Douci,C,10,
    """
  message = `s.csv:4: "N<U+2019>Douci" is spelled "N'Douci" on line 2`
  expect_every_command_to_refuse(header + rows, always_light, message)
}

test "every command refuses a new defect in a sample from before its revision" with scenarios {
  rows = """
    2026-11-02,Ho,B,10,#6 smoky
    2026-10-31,Ho,A,10,#2 smoky
    """
  command = each(
    "grade s.csv p.cut",
    "status s.csv p.cut 2026-10-01",
    "status s.csv p.cut 2026-11-03",
    "compare s.csv sooner.cut p.cut",
  )
  given: Files = [
    ("s.csv", header + rows),
    ("p.cut", always_light + smoke_limited),
    ("sooner.cut", always_light + smoke_limited.replace("11-01", "10-31")),
  ]
  expect run_on(given, command)
    == refusal(1, `s.csv:3: the procedure has no defect named "smoky" before 2026-11-01 (in p.cut)`)
}

// In the procedure

test "a defect can't be ranked twice, in the original or in a revision" with scenarios {
  samples = header + "2026-10-05,Ho,A,10,\n"
  original = always_light.replace("mouldy > slaty", "mouldy > slaty > mouldy")
  expect_every_command_to_refuse(samples, original, `p.cut:1:26: "mouldy" is already defined`)

  revised = always_light + "revised 2026-11-01\ndefects mouldy > slaty > mouldy\n"
  expect_every_command_to_refuse(samples, revised, `p.cut:9:26: "mouldy" is listed twice`)
}

test "a defect can't be ranked again with a capital" with scenarios {
  row = "2026-11-02,Tafo,T-1,10,#1 Mouldy; #2 Mouldy; #3 Mouldy; #4 Mouldy; #5 Mouldy\n"
  procedure = always_light + "revised 2026-11-01\ndefects mouldy > slaty > Mouldy\n"
  message = `p.cut:9:26: "Mouldy" differs only in case from "mouldy"`
  expect_every_command_to_refuse(header + row, procedure, message)
}

test "a revision can't leave out a defect, or give a new one a tally's name" with scenarios {
  samples = header + "2026-10-20,Ho,A,10,"
  dropped = always_light + "revised 2026-11-01\ndefects mouldy > smoky\n"
  expect run_on(files(samples, dropped), "grade s.csv p.cut")
    == refusal(1, "p.cut:9:9: a revision has to keep every defect, but this leaves out slaty")

  tallied = always_light.replace("grade I", "tally tainted = mouldy + slaty\ngrade I")
    + "revised 2026-11-01\ndefects mouldy > slaty > tainted\n"
  expect run_on(files(samples, tallied), "grade s.csv p.cut")
    == refusal(1, `p.cut:10:26: "tainted" is already the name of a tally`)
}

test "a revision can't rank a defect with no limit above one that has a limit" with scenarios {
  flaws = List.filled_by(10, at => "#{at + 1} mouldy + smoky").join("; ")
  samples = "{header}2026-11-02,Tafo,T-1,10,{flaws}\n"
  procedure = always_light + "revised 2026-11-01\ndefects smoky > mouldy > slaty\n"
  message = "p.cut:9:1: grade I has to limit smoky, which is ranked above a defect that it limits"
  expect_every_command_to_refuse(samples, procedure, message)
}

test "a grade that limits new defects through a tally has to limit those between" with scenarios {
  revisions = smoke_watched + """
    revised 2026-11-10
    close after 7 days
    revised 2026-12-01
    defects hammy > mouldy > slaty > smoky
    tally tainted = smoky + hammy
    grade I passes if mouldy <= 10% and tainted <= 10%
    grade reject fails otherwise
    """
  samples = header + "2026-12-01,Tafo,T2,10,#1 smoky; #7 mouldy + hammy"
  message = "p.cut:15:7: grade I has to limit slaty, which is ranked above a defect that it limits"
  expect_every_command_to_refuse(samples, always_light + revisions, message)
}

test "a grade that no lot can get is refused" with scenarios {
  procedure = """
    defects mouldy > slaty
    grade fair passes if mouldy <= 20% and slaty <= 20%
    grade prime passes if mouldy <= 10% and slaty <= 20%
    grade reject fails otherwise
    inspection light
      draw 10 and decide
    start light
    """
  samples = header + "2026-10-05,Tafo,T-1,10,\n"
  message = "p.cut:3:7: no lot can get grade prime, since any that meets it gets fair or better"
  expect_every_command_to_refuse(samples, procedure, message)
}

test "more than 365 days is a mistake" with scenarios {
  procedure = standard + light + strict + "close after 366 days\nstart light"
  expect run_on(files(header + "2026-10-01,Ho,A,10,", procedure), "grade s.csv p.cut")
    == refusal(1, `p.cut:9:13: expected a whole number of days, from 0 to 365, but found "366"`)
}

// In neither

test "a file with none of these slips is graded, however near it comes" with scenarios {
  samples = """
    date,depot,lot,beans,defects,notes
    2026-11-12,N’Douci,T−1,10,#1 smoky; #2 smoky; #3 smoky; #4 smoky + slaty,#4471
    2026-12-01,N’Douci,T−2,10,#1 smoky; #2 smoky; #7 mouldy + hammy,"wet, dried again
    bag #12 torn"

    """
  revisions = smoke_watched + """
    revised 2026-11-10
    close after 7 days
    revised 2026-12-01
    defects hammy > mouldy > slaty > smoky
    tally tainted = smoky + hammy
    grade I passes if mouldy <= 10% and slaty <= 20% and tainted <= 10%
    grade II passes if mouldy <= 10% and slaty <= 10% and tainted <= 20%
    grade reject fails otherwise
    """
  expect run_on(files(samples, always_light + revisions), "grade s.csv p.cut") == CommandResult {
    stdout: """
      N’Douci lot T−1: grade I, passed
        Under light inspection as revised 2026-11-10, on 2026-11-12. Cut 10 of 10 beans.
        beans  mouldy  slaty  smoky
           10       0      1      3  settled
        Meets I: mouldy 0 <= 1 (10%), slaty 1 <= 2 (20%)
        Bean #4 counts as slaty, and not as smoky.

      N’Douci lot T−2: grade reject, failed
        Under light inspection as revised 2026-12-01, on 2026-12-01. Cut 10 of 10 beans.
        beans  hammy  mouldy  slaty  smoky  tainted
           10      1       0      0      2        3  settled
        Misses I: tainted 3 > 1 (10%)
        Misses II: tainted 3 > 2 (20%)
        Bean #7 counts as hammy, and not as mouldy.

      depot    passed  failed  undecided  strict lots  beans cut  ends on
      N’Douci       1       1          0            0         20  light
      total         1       1          0            0         20

      """,
  }
}
