import ./fixtures { Graded, grade_files, header, small }

// Returns a line for each lot, in the order in which their inspections ended.
fn story(rows: Str, procedure: Str = small) -> List<Text> {
  Graded { season, grading, .. } = grade_files(header + rows, procedure)
  grading.endings.map(ending => {
    Outcome { level, inspection, .. } = grading.outcomes[ending.lot]
    var line = "{season.lots[ending.lot].name} {level} {inspection.verdict()} {inspection.cut}"
    if ending.switch is some(switch) { line.add(", to {switch.rule.counted.switches_to}") }
    line
  })
}

test "each depot's own record is carried forward" {
  expect story("""
    2026-10-01,Ho,a,30,#1 mouldy; #2 mouldy
    2026-10-02,Tafo,b,30,
    2026-10-03,Ho,c,30,
    2026-10-04,Ho,d,30,
    2026-10-05,Ho,e,30,
    """)
    == [
      "a light failed 10, to strict",
      "b light passed 10",
      "c strict passed 30",
      "d strict passed 30, to light",
      "e light passed 10",
    ]
}

test "a strict depot doesn't get light inspection by a name that only looks the same" {
  rows = "2026-10-01,Ho East,a,10,#1 mouldy; #2 mouldy\n2026-10-02,Ho\u{A0}East,b,30,"
  expect story(rows) fails Mistake { line: 3, .. }
}

test "an open lot keeps its level when its depot switches, and its light pass earns nothing" {
  expect story("""
    2026-10-01,Ho,a,10,#1 mouldy
    2026-10-02,Ho,b,10,#1 mouldy; #2 mouldy
    2026-10-03,Ho,a,20,
    2026-10-04,Ho,c,30,
    """)
    == ["b light failed 10, to strict", "a light passed 20", "c strict passed 30"]
}

test "a failure doesn't reach the record before the sample that shows it" {
  expect story("""
    2026-10-01,Ho,a,10,#1 mouldy
    2026-10-02,Ho,b,30,
    2026-10-02,Ho,a,10,#1 mouldy; #2 mouldy
    2026-10-02,Ho,c,30,
    """)
    == ["b light passed 10", "a light failed 20, to strict", "c strict passed 30"]
}

test "a lot that runs out enters the record as undecided, and never as a pass" {
  expect story("""
    2026-10-01,Ho,a,9,
    2026-10-16,Ho,b,30,
    2026-10-17,Ho,c,29,
    2026-11-01,Ho,d,30,
    """)
    == [
      "a light undecided 9, to strict",
      "b strict passed 30",
      "c strict undecided 29",
      "d strict passed 30",
    ]
}

test "a late bean doesn't change the grade of a lot in between" {
  rows = "2026-10-01,Ho,a,5,\n2026-11-01,Ho,b,30,#11 mouldy; #12 mouldy; #13 mouldy; #14 mouldy"
  expect story(rows + each("", "\n2027-01-09,Ho,a,1,"))
    == ["a light undecided 5, to strict", "b strict failed 30"]
}

test "a bean is cut on the closing day, and not on the day after" {
  expect story("2026-10-01,Ho,a,9,\n2026-10-15,Ho,a,1,") == ["a light passed 10"]
  expect story("2026-10-01,Ho,a,9,\n2026-10-16,Ho,a,1,") == ["a light undecided 9, to strict"]
}

test "lots close after all of the day's samples, in the order in which they began" {
  expect story("""
    2026-10-02,Ho,b,1,
    2026-10-01,Ho,z,1,
    2026-10-01,Ho,a,1,
    2026-10-03,Ho,z,1,
    2026-10-15,Ho,c,30,
    2026-10-16,Ho,d,30,
    """)
    == [
      "c light passed 10",
      "z light undecided 2, to strict",
      "a light undecided 1",
      "d strict passed 30",
      "b light undecided 1",
    ]
}

test "lots close in order even after the last day that a file can name" {
  expect story("9999-12-31,Ho,b,1,\n9999-12-30,Ho,a,1,\n9999-12-31,Ho,a,1,")
    == ["a light undecided 2, to strict", "b light undecided 1"]
}

test "samples that come after the grade change nothing" {
  expect story("2026-10-01,Ho,a,10,\n2026-10-02,Ho,a,10,#1 mouldy; #2 mouldy; #3 mouldy")
    == ["a light passed 10"]
}

test "a lot ends once when its last cut bean is at either edge of a sample" {
  beans = each(9, 10)
  rows = "2026-10-01,Ho,a,{beans},\n2026-10-02,Ho,b,10,\n2026-10-03,Ho,a,1,\n2026-10-04,Ho,a,1,"
  ended: List<Text> = ["a light passed 10", "b light passed 10"]
  expect story(rows) == if beans == 10 { ended } else { ended.reversed() }
}

test "a defect that the procedure doesn't know is refused" {
  expect story("2026-10-01,Ho,a,10,\n2026-10-02,Ho,a,10,#1 moldy") fails Mistake {
    line: 3,
    message: `the procedure has no defect named "moldy"`,
  }
}

test "an unknown defect is refused in a sample that came too late" {
  expect story("2026-10-01,Ho,a,1,\n2027-01-09,Ho,a,1,#1 moldy") fails Mistake { line: 3, .. }
}

test "an unknown defect is refused beside a known one, and on a bean that isn't cut" {
  entry = each("#1 mouldy + moldy", "#1 slaty; #30 moldy")
  expect story("2026-10-01,Ho,a,30,{entry}") fails Mistake { line: 2, .. }
}

// The second adds smoky, above mouldy, and the third ranks it last.
const three_revisions = small + """
  revised 2026-10-05 close after 20 days
  revised 2026-10-10 defects smoky > mouldy > slaty
    grade A passes if smoky <= 50% and mouldy <= 10% and slaty <= 20% grade B fails otherwise
  revised 2026-10-20 defects mouldy > slaty > smoky
  """

test "a new defect may be written from its revision's date on, whenever its lot began" {
  date = each("2026-10-10", "2026-10-20", "9999-12-31")
  expect story("{date},Ho,a,10,#1 smoky", three_revisions) == ["a light passed 10"]
  expect story("2026-10-09,Ho,a,10,\n{date},Ho,a,10,#1 smoky", three_revisions)
    == ["a light passed 10"]
}

test "the first row in the file that has a defect too early is refused, even if it isn't cut" {
  rows = """
    2026-10-10,Ho,a,10,#1 smoky
    2026-10-09,Ho,b,30,{each("#1 smoky", "#1 mouldy + smoky", "#30 smoky")}
    2026-10-01,Ho,c,10,#1 smoky; #2 moldy
    2026-10-09,Ho,d,10,#1 smoky
    """
  expect story(rows, three_revisions) fails Mistake {
    line: 3,
    message: `the procedure has no defect named "smoky" before 2026-10-10`,
  }
}

test "a new defect that outranks mould doesn't rescue a mouldy lot that was already open" {
  beans = "10,#1 mouldy + smoky; #2 smoky + mouldy"
  rows = "2026-10-09,Ho,a,1,\n2026-10-10,Tafo,b,{beans}\n2026-10-10,Ho,a,{beans}"
  expect story(rows, three_revisions) == ["b light passed 10", "a light failed 10, to strict"]
}

test "a lot that's open on the day of a revision keeps its ranking, limits and draws" {
  revised = small + """
    revised 2026-10-02
    defects slaty > mouldy
    grade A passes if mouldy <= 0% and slaty <= 50% grade B fails otherwise
    inspection light draw 5 and decide
    """
  rows = """
    2026-10-01,Ho,a,10,#1 mouldy
    2026-10-02,Tafo,b,10,#1 mouldy + slaty
    2026-10-02,Tafo,c,10,#1 mouldy
    2026-10-03,Ho,a,10,
    """
  expect story(rows, revised)
    == ["b light passed 5", "c light failed 5, to strict", "a light passed 20"]
}

test "a depot is switched by the rules of the day on which a lot ends" {
  revised = small + "revised 2026-10-02 never switch to strict"
  expect story("2026-10-01,Ho,a,1,\n2026-10-02,Ho,a,1,", revised) == ["a light undecided 2"]
}

test "an undecided lot ends under the rules of its closing day" {
  rows = "2026-10-01,Ho,a,1,"
  expect story(rows, small + "revised 2026-10-15 never switch to strict") == ["a light undecided 1"]
  expect story(rows, small + "revised 2026-10-16 never switch to strict")
    == ["a light undecided 1, to strict"]
}

test "a revision keeps a depot's record, and a light failure still counts after a switch" {
  revised = small + "revised 2026-10-04 switch to light when 2 of the last 2 lots passed"
  rows = """
    2026-09-18,Ho,b,1,
    2026-10-01,Ho,a,1,#1 mouldy
    2026-10-03,Ho,c,30,
    2026-10-05,Ho,d,30,
    """
  failure = "\n2026-10-04,Ho,a,9,#1 mouldy"
  expect story(rows, revised).last_items(2)
    == ["d strict passed 30, to light", "a light undecided 1, to strict"]
  expect story(rows + failure, revised).last_items(2) == ["a light failed 10", "d strict passed 30"]
}

test "an easier rule doesn't let an undecided lot relax a depot" {
  revised = small + "revised 2026-10-03 switch to light when 1 of the last 5 lots passed"
  expect story("2026-09-01,Ho,a,1,\n2026-10-02,Ho,b,30,\n2026-10-03,Ho,c,1,", revised)
    == ["a light undecided 1, to strict", "b strict passed 30", "c strict undecided 1"]
}
