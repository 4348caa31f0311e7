import scan
import ./fixtures { limit, staged }

// Returns the error for the example procedure, after one change to its text.
fn mistake(right: Str, wrong: Str) -> Text {
  _ = parse(staged.replace(right, wrong)) catch scan.ParseError(e) {
    return "{e.line}:{e.column}: {e.message}"
  }

  "no mistake"
}

test "the example is read as it's written" {
  procedure = parse(staged)
  standard = procedure.original.standard
  other = Tally { name: "other", defects: ["insect", "germinated", "flat"] }
  expect standard.ranking == ["mouldy", "slaty", "insect", "germinated", "flat"]
  expect standard.grades.map(grade => grade.passes) == [true, true, false]
  expect standard.grades[1].limits
    == [limit("mouldy", 4), limit("slaty", 8), Limit { tally: other, most: 6 }]
  expect procedure.original.plan(:light).map(draw => draw.total) == [100, 200, 300]
  expect procedure.original.plan(:light)[0].margin == Margin { under: 2, over: 2 }
  expect procedure.original.plan(:strict)[0].margin == Margin { under: 1, over: 0.5 }
  expect procedure.start == :light
  expect procedure.original.rules == [
    Rule { at_least: 2, window: 5, counted: :not_passed },
    Rule { at_least: 3, window: 3, counted: :passed },
  ]
}

test "mistakes in defects, tallies and grades" {
  expect mistake("> flat", "> slaty") == `3:48: "slaty" is already defined`
  expect mistake("+ flat", "+ other") == `4:37: no defect or tally is named "other"`
  expect mistake("slaty <= 8%", "mouldy <= 8%") == "7:46: this grade already has a limit on mouldy"
  expect mistake("slaty <= 8%", "slaty < 8%") == `7:52: expected "<=", but found "<"`
  expect mistake("grade II ", "grade I ") == "7:7: grade I is already defined"
  expect mistake("I           passes", "I fails")
    == "7:7: grades go from best to worst, but II follows one that fails"
  expect mistake("otherwise", "if flat <= 9%")
    == `10:1: expected "and" or another grade (the last one ends in "otherwise"), but found "inspection"`
}

test "every inspection has to end in one draw that always decides" {
  expect mistake("  draw 100 and decide\n", "")
    == `14:1: expected another draw, for the borderline lots, but found "inspection"`
  expect mistake(" if clear by 2%", each("", " if clear by 0%"))
    == "12:3: the draw before this one always decides"
  expect mistake("draw 300", "draw 9223372036854775807")
    == "17:8: that's more beans than can be counted"
  expect mistake("inspection strict", "inspection light")
    == "15:12: inspection light is already defined"
}

test "mistakes in switching" {
  expect mistake("2 of the last 5", "6 of the last 5") == "20:23: 6 of the last 5 can never happen"
  expect mistake("lots passed", "lots were undecided")
    == `21:43: expected "passed" in a switch to light, but found "were"`
  expect mistake("lots passed", "lots passed twice")
    == `21:50: expected "switch to" or the end of the file, but found "twice"`
  expect parse(
    "defects a grade b fails otherwise inspection light draw 1 and decide start strict"
  ) fails scan.ParseError { message: `there is no "inspection strict"`, .. }
}

test "a damaged procedure is read or refused, and never panics" (position: u16, new_byte: u8?) {
  var bytes = copy staged.bytes
  at = Int(position) % bytes.size
  if new_byte is some(byte) { bytes[at] = byte } else { bytes.truncate(at) }
  _ = parse(bytes.utf8_lossy()) catch scan.ParseError(e) {
    expect e.line >= 1
    return
  }
}
