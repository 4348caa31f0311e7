import ./fixtures { Graded, day, grade_files, header, small }

// Returns the parts of the report, without their last line breaks.
fn parts_on(date: Str, rows: Str, source: Str = small) -> List<Text> {
  Graded { season, procedure, grading } = grade_files(header + rows, source, day(date))
  report = status_report(season, procedure, grading, day(date))
  report.trim_end().split_text("\n\n").map(part => "{part}")
}

test "a lot is open from its first sample to its closing day" {
  rows = "2026-10-01,Ho,a,4,"
  expect parts_on("2026-09-30", rows)[0] == "No lots are open on 2026-09-30."
  expect parts_on("2026-10-01", rows)[0] == "1 lot is open on 2026-10-01."
  expect parts_on("2026-10-15", rows)[0] == "1 lot is open on 2026-10-15."
  expect parts_on("2026-10-16", rows)[0] == "No lots are open on 2026-10-16."
}

test "a lot is no longer open on the day of the sample that settles it" {
  rows = "2026-10-01,Ho,a,4,\n2026-10-03,Ho,a,6,"
  expect parts_on("2026-10-02", rows)[0] == "1 lot is open on 2026-10-02."
  expect parts_on("2026-10-03", rows)[0] == "No lots are open on 2026-10-03."
}

test "open lots are listed as they'd close, each by its own level and revision" {
  rows = """
    2026-10-01,Ho,a,13,#1 mouldy; #12 slaty; #13 slaty
    2026-10-02,Ho,b,10,#1 mouldy; #2 mouldy
    2026-10-03,Tafo,d,1200,
    2026-10-03,Ho,c,5,
    """
  revision = """
    revised 2026-10-03
    inspection light
      draw 2000 and decide if clear by 1%
      draw 3000 and decide
    close after 1 day
    """
  expect parts_on("2026-10-04", rows, small + revision)[1] == """
    depot  lot  level   beans  send  at most  due by      so far
    Tafo   d    light   1,200   800    3,800  2026-10-04  no full draw
    Ho     c    strict      5    25       25  2026-10-04  no full draw
    Ho     a    light      13     7        7  2026-10-15  borderline for A on mouldy
    """
}

test "a lot can be due after the last day that a date can name" {
  expect parts_on("9999-12-31", "9999-12-31,Ho,a,4,")[1].ends_with("10000-01-14  no full draw")
}

// Returns the depots' rows, with one space between words.
fn depots_on(date: Str, rows: Str, source: Str = small) -> List<Text> {
  table = parts_on(date, rows, source).first_where(part => part.starts_with("depot  passed"))
    else return []
  table.lines()[1..].map(line => line.words().list().join(" "))
}

test "a lot that's due today hasn't yet changed its depot" {
  rows = "2026-10-01,Ho,a,4,"
  expect depots_on("2026-10-15", rows) == ["Ho 0 0 0 1 light start 10 1 failed or 1 undecided"]
  expect depots_on("2026-10-16", rows) == ["Ho 0 0 1 0 strict 2026-10-15 30 2 passed"]
}

test "a depot is listed from its first sample, in the order of names" {
  rows = "2026-10-01,Tafo,a,10,\n2026-10-02,Ho,b,4,"
  expect depots_on("2026-09-30", rows) == []
  expect depots_on("2026-10-01", rows).map(row => row.first_bytes(2)) == ["Ta"]
  expect depots_on("2026-10-02", rows).map(row => row.first_bytes(2)) == ["Ho", "Ta"]
}

test "a light pass that's left out of the record counts as passed, and brings no switch nearer" {
  rows = """
    2026-10-01,Ho,a,10,#1 mouldy
    2026-10-02,Ho,b,10,#1 mouldy; #2 mouldy
    2026-10-03,Ho,a,10,
    2026-10-04,Ho,c,30,
    2026-10-05,Ho,d,30,
    """
  expect depots_on("2026-10-03", rows) == ["Ho 1 1 0 0 strict 2026-10-02 30 2 passed"]
  expect depots_on("2026-10-04", rows) == ["Ho 2 1 0 0 strict 2026-10-02 30 1 passed"]
  expect depots_on("2026-10-05", rows) == ["Ho 3 1 0 0 light 2026-10-05 10 1 failed or 1 undecided"]
}

test "the first draw and the next switch go by the revision that's in force on the date" {
  rows = "2026-10-01,Ho,a,10,"
  source = small + """
    revised 2026-10-05
    inspection light
      draw 1500 and decide
    switch to strict when 1000 of the last 2000 lots were undecided
    revised 2026-10-06
    never switch to strict
    """
  expect depots_on("2026-10-04", rows, source)
    == ["Ho 1 0 0 0 light start 10 1 failed or 1 undecided"]
  expect depots_on("2026-10-05", rows, source) == ["Ho 1 0 0 0 light start 1,500 1,000 undecided"]
  expect depots_on("2026-10-06", rows, source) == ["Ho 1 0 0 0 light start 1,500 never"]
}

test "each switch that closings would cause has a warning, in the order of closing" {
  rows = """
    2026-10-01,Tafo,a,4,
    2026-10-02,Tafo,b,4,
    2026-10-02,Ho,c,4,
    """
  tafo = "If no more samples come, Tafo switches to strict on 2026-10-15, when a closes."
  ho = "If no more samples come, Ho switches to strict on 2026-10-16, when c closes."
  expect parts_on("2026-10-15", rows)[3..] == ["{tafo}\n{ho}"]
  expect parts_on("2026-10-16", rows)[3..] == [ho]
}

test "a warning goes by the rules of the closing day" {
  source = small + "revised 2026-10-15\nnever switch to strict"
  expect parts_on("2026-10-02", "2026-09-30,Ho,a,4,", source).size == 4
  expect parts_on("2026-10-02", "2026-10-01,Ho,a,4,", source).size == 3
}
