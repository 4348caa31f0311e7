import scan
import ./beans { Counts }
import ./fixtures { chars_with, limit, small, staged }
import ./grades { judge }

// Returns the error for the example procedure, after one change to its text.
fn mistake(right: Str, wrong: Str) -> Text {
  _ = parse(staged.replace(right, wrong)) catch scan.ParseError(e) {
    return "{e.line}:{e.column}: {e.message}"
  }

  "no mistake"
}

test "the example is read as it's written" {
  procedure = parse(staged)
  standard = procedure.original.standard
  other = Tally { name: "other", defects: ["insect", "germinated", "flat"] }
  expect standard.ranking == ["mouldy", "slaty", "insect", "germinated", "flat"]
  expect standard.grades.map(grade => grade.passes) == [true, true, false]
  expect standard.grades[1].limits
    == [limit("mouldy", 4), limit("slaty", 8), Limit { tally: other, most: 6 }]
  expect procedure.original.plan(:light).map(draw => draw.total) == [100, 200, 300]
  expect procedure.original.plan(:light)[0].margin == Margin { under: 2, over: 2 }
  expect procedure.original.plan(:strict)[0].margin == Margin { under: 1, over: 0.5 }
  expect procedure.start == :light
  expect procedure.original.rules == [
    Rule { at_least: 2, window: 5, counted: :not_passed },
    Rule { at_least: 3, window: 3, counted: :passed },
  ]
}

test "a tally of tallies has each of their defects, and a revision can add one" {
  procedure = parse(
    staged + """
      revised 2027-02-01
        tally all = mouldy + other + flat
        grade I passes if all <= 9% and slaty <= 9% grade II fails otherwise
      """
  )
  expect procedure.revisions[1].edition.standard.grades[0].limits[0].tally
    == Tally { name: "all", defects: ["mouldy", "insect", "germinated", "flat"] }
}

test "mistakes in defects, tallies and grades" {
  expect mistake("> flat", "> slaty") == `3:48: "slaty" is already defined`
  expect mistake("+ flat", "+ other") == `4:37: no defect or tally is named "other"`
  expect mistake("+ flat", "+ Flat") == `4:37: no defect or tally is named "Flat"`
  expect mistake("slaty <= 8%", "mouldy <= 8%") == "7:46: this grade already has a limit on mouldy"
  expect mistake("slaty <= 8%", "slaty < 8%") == `7:52: expected "<=", but found "<"`
  expect mistake("grade II ", "grade I ") == "7:7: grade I is already defined"
  expect mistake("I           passes", "I fails")
    == "7:7: grades go from best to worst, but II follows one that fails"
  expect mistake("otherwise", "if flat <= 9%")
    == `10:1: expected "and" or another grade (the last one ends in "otherwise"), but found "inspection"`
}

// Returns the grade of ten beans, of which these are mouldy and slaty.
fn rank_of(grades: Grades, mouldy: Size, slaty: Size) -> Size {
  found = List.filled(mouldy, Text("mouldy")) + List.filled(slaty, Text("slaty"))
  judge(grades, Counts { cut: 10, found }, Margin {}).rank
}

test "grades are accepted just if some lot can get each of them" {
  var grades = List<Grade>(), source = "defects mouldy > slaty"
  for (name, passes) in [("A", true), ("B", true), ("C", false)] {
    var limits: List<Limit> = [limit("mouldy", each(0, 10, 20))]
    if each(false, true) { limits.insert(0, limit("slaty", each(0, 10))) }
    grades.push(Grade { name, passes, limits })
    written = limits.map(limit => "{limit.tally.name} <= {limit.most}%").join(" and ")
    source.add(" grade {name} {if passes { "passes" } else { "fails" }} if {written}")
  }

  grades.push(Grade { name: "D", passes: false, limits: [] })
  source.add(" grade D fails otherwise inspection light draw 10 and decide start light")
  var awarded = Set<Size>()
  for mouldy in 0..=5 {
    for slaty in 0..=5 { _ = awarded.add(rank_of(grades, mouldy, slaty)) }
  }

  if awarded.size == grades.size {
    expect parse(source).original.standard.grades == grades
  } else {
    expect parse(source) fails scan.ParseError { .. }
  }
}

test "a grade is refused for repeating any earlier one, in a revision too" {
  grades = "grade A passes if mouldy <= 1% and other <= 5% and slaty <= 2.5%"
    + " grade B passes if mouldy <= 0%"
    + " grade C {each("passes", "fails")} if slaty <= 2.49% and other <= 5% and mouldy <= 1%"
  expect mistake("2027-01-01", "2027-01-01 {grades}")
    == "24:122: no lot can get grade C, since any that meets it gets A or better"
}

test "a limit on another name isn't a repeat, even if it's on the same defects" {
  grades = "tally mould = mouldy grade A passes if mouldy <= 2% grade B passes if mould <= 1%"
  expect mistake("2027-01-01", "2027-01-01 {grades} grade C fails otherwise") == "no mistake"
}

test "every inspection has to end in one draw that always decides" {
  expect mistake("  draw 100 and decide\n", "")
    == `14:1: expected another draw, for the borderline lots, but found "inspection"`
  expect mistake(" if clear by 2%", each("", " if clear by 0%"))
    == "12:3: the draw before this one always decides"
  expect mistake("draw 300", "draw 9223372036854775807")
    == "17:8: that's more beans than can be counted"
  expect mistake("inspection strict", "inspection light")
    == "15:12: inspection light is already defined"
}

test "mistakes in switching" {
  expect mistake("2 of the last 5", "6 of the last 5") == "20:23: 6 of the last 5 can never happen"
  expect mistake("lots passed", "lots were undecided")
    == `21:43: expected "passed" in a switch to light, but found "were"`
  expect mistake("lots passed", "lots passed twice")
    == `21:50: expected "switch to", "revised" or the end of the file, but found "twice"`
  expect parse(
    "defects a grade b fails otherwise inspection light draw 1 and decide start strict"
  ) fails scan.ParseError { message: `there is no "inspection strict"`, .. }
}

test "a procedure with one inspection may say that it never switches" {
  source = "defects a grade b fails otherwise inspection light draw 1 and decide start light"
  expect parse("{source} never switch to strict") == parse(source)
}

test "a procedure is accepted just if it has an inspection for each level that it can reach" {
  defined = each(Level.all)
  start = each(Level.all)
  target = each(Level.all)
  switches = each(false, true)
  counted = if target is :light { "passed" } else { "failed" }
  rule = if switches {
    "switch to {target} when 1 of the last 1 lot {counted}"
  } else {
    "never switch to {target}"
  }

  source = "defects a grade b fails otherwise inspection {defined} draw 1 and decide start {start}"
    + " {each("", "revised 2027-01-01")} {rule}"
  if start == defined and (target == defined or not switches) {
    _ = parse(source)
  } else {
    missing = if defined is :light { "strict" } else { "light" }
    expect parse(source) fails scan.ParseError {
      message: "there is no \"inspection {missing}\"",
      ..,
    }
  }
}

test "a revision keeps whatever it doesn't restate" {
  procedure = parse(
    staged + """
      revised 2027-02-01
        inspection strict draw 500 and decide
        switch to light when 9 of the last 10 lots passed
      revised 2027-03-01
        never switch to strict
      """
  )
  [.., before, february, march] = procedure.revisions.map(revision => revision.edition.value)
    else panic("there are three revisions")
  expect february.standard == before.standard and february.plan(:light) == before.plan(:light)
  expect february.plan(:strict) == [Draw { total: 500, margin: Margin {} }]
  relax = Rule { at_least: 9, window: 10, counted: :passed }
  expect february.rules == [before.rules[0], relax]
  expect march == Edition { ..february, rules: [relax] }
}

test "lots close after 14 days unless it says otherwise, and a revision keeps the number" {
  expect parse(small).original.days_open == 14
  procedure = parse(
    small.replace("start light", "close after 365# a year\n days start light") + """
      revised 2027-01-01 inspection light draw 5 and decide
      revised 2027-02-01 inspection light draw 9 and decide close after 0 days never switch to light
      revised 2027-03-01
      revised 2027-04-01 close after 1 day
      """
  )
  expect procedure.original.days_open == 365
  expect procedure.revisions.map(revision => revision.edition.days_open) == [365, 0, 0, 1]
}

test "a wrong number of days is refused with the range" {
  number = each("366", "-1", "1.5", "1,000", "9223372036854775808", "seven", "7days")
  message = "expected a whole number of days, from 0 to 365, but found \"{number}\""
  expect mistake("start light", "close after {number} days start light") == "19:13: {message}"
  expect mistake("2027-01-01", "2027-01-01 close after {number} days") == "24:32: {message}"
}

test "the days are given once, just after the inspections" {
  expect mistake("start light", "close after 2 weeks")
    == `19:15: expected "days", but found "weeks"`
  expect mistake("start light", "closes after 2 days")
    == `19:1: expected "inspection", "close after" or "start", but found "closes"`
  expect mistake("start light", "close after 2 days close after 2 days")
    == `19:20: expected "start", but found "close"`
  expect mistake("inspection strict", "close after 2 days inspection strict")
    == `15:20: expected "start", but found "inspection"`

  unexpected = `expected "switch to", "revised" or the end of the file, but found`
  expect mistake("start light", "start light close after 2 days") == "19:13: {unexpected} \"close\""
  expect mistake("2027-01-01", "2027-01-01 close after 2 days close after 2 days")
    == "24:39: {unexpected} \"close\""
  expect mistake("2027-01-01", "2027-01-01 close after 2 days")
    == "26:1: {unexpected} \"inspection\""
}

test "mistakes in a revision" {
  expect mistake("2027-01-01", "2027-02-30")
    == `24:9: expected a date like 2027-01-31, but found "2027-02-30"`
  expect mistake("2027-01-01", "2027-01-01 revised 2027-01-01")
    == "24:28: this revision has to be dated after 2027-01-01"
  expect mistake("2027-01-01", "2027-01-01 defects slaty > mouldy")
    == "24:28: a revision has to keep every defect, but this leaves out insect, germinated, flat"
  expect mistake("2027-01-01", "2027-01-01 tally other = flat")
    == `24:26: "other" is already defined`
  expect mistake("lots passed", "lots passed never switch to light")
    == "21:50: this contradicts another rule for the switch to light"
}

test "a revision can't go back in time, swap a defect, or bar a switch and then allow it" {
  expect mistake("2027-01-01", "2027-01-01 revised 2026-12-31")
    == "24:28: this revision has to be dated after 2027-01-01"
  most = "2027-01-01 defects slaty > mouldy > insect > germinated"
  expect mistake("2027-01-01", "{most} > slaty") == `24:67: "slaty" is listed twice`
  expect mistake("2027-01-01", "{most} > broken")
    == "24:28: a revision has to keep every defect, but this leaves out flat"
  expect mistake("switch to light", "never switch to light switch to light")
    == "21:23: this contradicts another rule for the switch to light"
}

test "a revision can add a defect anywhere, but can only leave the grades alone if it comes last" {
  original = parse(staged).original.standard
  var ranking = copy original.ranking
  ranking.insert(each(0..=ranking.size), "smoky")
  source = "{staged} revised 2027-02-01 defects {ranking.join(" > ")}"
  regraded = parse("{source} grade none fails otherwise").revisions
  expect regraded[0].edition.standard == original
  expect regraded[1].edition.standard.ranking == ranking
  if ranking.last() == "smoky" {
    expect parse(source).revisions.map(revision => revision.edition.standard)
      == [original, Standard { ranking, grades: original.grades }]
  } else {
    expect parse(source) fails scan.ParseError { message: unlimited("I", "smoky"), .. }
  }
}

fn unlimited(grade: Str, defect: Str) -> Text {
  "grade {grade} has to limit {defect}, which is ranked above a defect that it limits"
}

test "a passing grade is refused for the highest defect that it leaves out above its limits" {
  expect mistake("mouldy <= 4% and slaty <= 8% and ", "") == "7:7: {unlimited("II", "mouldy")}"
  expect mistake("insect + germinated", "insect") == "6:7: {unlimited("I", "germinated")}"
  expect mistake("2027-01-01", "2027-01-01 grade A passes if flat <= 1% and mouldy <= 1%")
    == "24:26: {unlimited("A", "slaty")}"
}

test "a grade may leave out the lowest defects, and one that fails may leave out any" {
  expect mistake(" and other <= 6%", "") == "no mistake"
  expect mistake("grade substandard", "grade poor fails if flat <= 9% grade bad") == "no mistake"
}

test "each revision's grades have to fit its ranking, even if the next would mend that" {
  reranked = "revised 2027-01-01 defects slaty > mouldy"
  source = small.replace(" and slaty <= 20%", "") + reranked
  mended = "grade A passes if slaty <= 5% grade B fails otherwise"
  expect parse("{source} {mended}").revisions.size == 1
  expect parse("{source}\nrevised 2027-01-02 {mended}") fails scan.ParseError {
    line: 12,
    message: unlimited("A", "slaty"),
    ..,
  }
}

test "later revisions keep a new defect, and can use it and add more" {
  procedure = parse(
    small + """
      revised 2027-01-01 defects smoky > mouldy > slaty grade B fails otherwise
      revised 2027-02-01 grade A passes if smoky <= 5% grade B fails otherwise
      revised 2027-03-01 defects hammy > slaty > mouldy > smoky > flat
        tally tainted = smoky + hammy
        grade A passes if tainted <= 9% and slaty <= 9% and mouldy <= 9% grade B fails otherwise
      """
  )
  [_, february, march] =
    procedure.revisions.map(revision => revision.edition.standard) else panic("there are three")
  expect february.ranking == ["smoky", "mouldy", "slaty"]
  expect february.grades[0].limits == [limit("smoky", 5)]
  expect march.ranking == ["hammy", "slaty", "mouldy", "smoky", "flat"]
  expect march.grades[0].limits[0].tally == Tally { name: "tainted", defects: ["smoky", "hammy"] }
}

test "mistakes in adding a defect" {
  known = "defects mouldy > slaty > insect > germinated > flat"
  adding = "2027-01-01 {known} > smoky"
  expect mistake("2027-01-01", "{adding} > smoky") == `24:82: "smoky" is listed twice`
  expect mistake("2027-01-01", "{adding} > other")
    == `24:82: "other" is already the name of a tally`
  expect mistake("2027-01-01", "{adding} tally smoky = flat") == `24:86: "smoky" is already defined`
  expect mistake("2027-01-01", "{adding} revised 2027-02-01 {known}")
    == "24:107: a revision has to keep every defect, but this leaves out smoky"
  expect mistake("2027-01-01", "2026-12-01 tally tainted = smoky revised {adding}")
    == `24:36: no defect or tally is named "smoky"`
  expect mistake("2027-01-01", "2026-12-01 tally smoky = flat revised {adding}")
    == `24:112: "smoky" is already the name of a tally`
}

test "a ranking needs a name after each sign" {
  expect mistake("> flat", "> >") == `3:48: expected the name of a defect, but found ">"`
  expect mistake("2027-01-01", "2027-01-01 defects flat > >")
    == `24:35: expected a defect, but found ">"`
}

test "two defects or tallies are refused just if their names differ only in case" {
  (first, second, is_alike) = each(
    ("smoky", "Smoky", true),
    ("SMOKY", "smoky", true),
    ("fumé", "FUMÉ", true),
    ("ruß", "RUSS", true),
    ("fumé", "Fume", false),
    ("a-b", "A_b", false),
  )

  // Each name is a defect or a tally, in the original or in one of two revisions.
  places = 6
  first_at = each(0..places)
  second_at = each(first_at..places)
  var source = "", ranking = "mouldy"
  for edition in 0..3 {
    var tallies = ""
    for (name, at) in [(first, first_at), (second, second_at)] {
      if at == 2 * edition { ranking.add(" > {name}") }
      if at == 2 * edition + 1 { tallies.add(" tally {name} = mouldy") }
    }

    if edition > 0 { source.add(" revised 2027-01-0{edition} ") }
    source.add("defects {ranking}{tallies} grade B fails otherwise")
    if edition == 0 {
      source.add(" inspection light draw 1 and decide start light")
    }
  }

  if is_alike {
    message = "\"{second}\" differs only in case from \"{first}\""
    expect parse(source) fails scan.ParseError { message, .. }
  } else {
    _ = parse(source)
  }
}

test "a comment in a file whose lines end in CR doesn't hide the rules after it" {
  source = small.replace("start light", "start light  # until a lot fails").replace("\n", "\r")
  expect parse(source).original.rules.size == 2
}

const line_breaks: List<Text> = [
  "\n",
  "\r\n",
  "\r",
  "\u{B}",
  "\u{C}",
  "\u{85}",
  "\u{2028}",
  "\u{2029}",
]

test "any line break ends a comment, and begins a line that an error can name" {
  line_break = each(line_breaks)
  lines = staged.lines()
  at = each(0..lines.size)
  before = lines[..at].map(line => "{line} # a note{line_break}").join("")
  expect parse(before + lines[at..].join("\n")) == parse(staged)
  expect parse(before + "?") fails scan.ParseError { line: at + 1, column: 1, .. }
}

test "a no-break space isn't taken for the end of the file" {
  expect mistake("draw 150", "draw\u{A0}150") == "no mistake"
}

test "a procedure means the same with any kind of space" {
  space = each(chars_with("White_Space"))
  expect parse(small.replace("%", " %").replace(" ", "{space}")) == parse(small)
}

test "a damaged procedure is read or refused, and never panics" (position: u16, new_byte: u8?) {
  var bytes = copy staged.bytes
  at = Int(position) % bytes.size
  if new_byte is some(byte) { bytes[at] = byte } else { bytes.truncate(at) }
  _ = parse(bytes.utf8_lossy()) catch scan.ParseError(e) {
    expect e.line >= 1
    return
  }
}
