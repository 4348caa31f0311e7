import ./fixtures { Graded, grade_files, header, small }

// Describes the lot whose inspection ended last.
fn last_lot(rows: Str, source: Str = small) -> Text {
  Graded { season, procedure, grading } = grade_files(header + rows, source)
  ending = grading.endings[grading.endings.size - 1]
  describe_lot(season.lots[ending.lot], grading.outcomes[ending.lot], ending, procedure)
}

test "a pass shows each draw, the limits that it met, and the cut beans with several defects" {
  rows = "2026-10-01,Ho,a,10,#3 slaty + mouldy\n2026-10-02,Ho,a,15,#10 slaty; #11 slaty + mouldy"
  expect last_lot(rows) == """
    Ho lot a: grade A, passed
      Under light inspection, 2026-10-01 to 2026-10-02. Cut 20 of 25 beans.
      beans  mouldy  slaty
         10       1      0  borderline for A on mouldy
         20       1      1  settled
      Meets A: mouldy 1 <= 2 (10%), slaty 1 <= 4 (20%)
      Bean #3 counts as mouldy, and not as slaty.

    """
}

test "a failure shows the limits that it broke, and the switch that followed" {
  expect last_lot("2026-10-01,Ho,a,10,#1 mouldy; #2 mouldy; #3 slaty") == """
    Ho lot a: grade B, failed
      Under light inspection, on 2026-10-01. Cut 10 of 10 beans.
      beans  mouldy  slaty
         10       2      1  settled
      Misses A: mouldy 2 > 1 (10%)
      Ho switches to strict: 1 of the last 1 lot did not pass (a).

    """
}

test "a limit that falls between two beans is rounded down, and one that's reached is met" {
  source = """
    defects mouldy
    grade A passes if mouldy <= 33.33% grade B passes if mouldy <= 33.34% grade C fails otherwise
    inspection light draw 3 and decide start light
    """
  expect last_lot("2026-10-01,Ho,a,3,#3 mouldy", source)
    .ends_with("  Misses A: mouldy 1 > 0 (33.33%)\n  Meets B: mouldy 1 <= 1 (33.34%)\n")
}

test "an undecided lot shows how far it got, and no grade" {
  expect last_lot("2026-10-01,Ho,a,19,#1 mouldy; #19 slaty") == """
    Ho lot a: undecided
      Under light inspection, on 2026-10-01. Cut 19 of 19 beans.
      beans  mouldy  slaty
         10       1      0  borderline for A on mouldy
         19       1      1  not a full draw
      The samples ran out 1 bean short of draw 2, due by 2026-10-15.
      Ho switches to strict: 1 of the last 1 lot did not pass (a).

    """
}

test "late beans count as supplied, and the dates are those of the samples that were cut" {
  late = "\n2026-10-16,Ho,a,4,#1 mouldy + slaty\n2026-12-01,Ho,a,2,"
  expect last_lot("2026-10-01,Ho,a,5,\n2026-10-03,Ho,a,2," + late) == """
    Ho lot a: undecided
      Under light inspection, 2026-10-01 to 2026-10-03. Cut 7 of 13 beans.
      6 beans came after 2026-10-15, too late to count.
      beans  mouldy  slaty
          7       0      0  not a full draw
      The samples ran out 3 beans short of draw 1, due by 2026-10-15.
      Ho switches to strict: 1 of the last 1 lot did not pass (a).

    """
}

test "a settled lot shows its late beans, and not those that were only spare" {
  expect last_lot("2026-10-01,Ho,a,10,\n2026-10-15,Ho,a,5,\n2026-10-16,Ho,a,1,").starts_with("""
    Ho lot a: grade A, passed
      Under light inspection, on 2026-10-01. Cut 10 of 16 beans.
      1 bean came after 2026-10-15, too late to count.
      beans  mouldy  slaty
    """)
}

test "a closing day may be after the year 9999" {
  expect last_lot("9999-12-31,Ho,a,1,").contains("short of draw 1, due by 10000-01-14.\n")
}

test "a light pass that's left out of the record says so" {
  expect last_lot("2026-10-01,Ho,b,1,\n2026-10-14,Ho,a,5,\n2026-10-16,Ho,a,5,")
    .ends_with("  Ho has since gone strict, so this light pass is left out of its record.\n")
}

test "a lot is described by the edition that it began under" {
  revised = small + "revised 2026-10-02 grade top passes otherwise"
  expect last_lot("2026-10-02,Ho,a,10,", revised).starts_with(
    "Ho lot a: grade top, passed\n  Under light inspection as revised 2026-10-02, on 2026-10-02."
  )
  expect last_lot("2026-10-01,Ho,a,5,\n2026-10-02,Ho,a,5,", revised)
    .starts_with("Ho lot a: grade A, passed\n  Under light inspection, 2026-10-01 to 2026-10-02.")
}

test "the evidence follows the lot's own revision, and each draw's own grade and margin" {
  revised = small + """
    revised 2026-09-01
    revised 2026-10-01
    defects slaty > mouldy
    tally both = mouldy + slaty
    grade A passes if mouldy <= 0% and slaty <= 100%
    grade B passes if slaty <= 20% and both <= 30%
    grade C fails otherwise
    inspection light
      draw 10 and decide if clear by 16% under and 0% over
      draw 10 and decide if clear by 5%
      draw 10 and decide
    switch to strict when 1 of the last 3 lots failed
    """
  flaws = "#1 mouldy; #2 slaty; #11 mouldy; #12 mouldy; #13 mouldy; #14 mouldy; #21 mouldy;"
    + "#22 mouldy; #23 mouldy; #30 mouldy + slaty; #31 mouldy + slaty"
  expect last_lot("2026-10-01,Ho,a,31,{flaws}", revised) == """
    Ho lot a: grade C, failed
      Under light inspection as revised 2026-10-01, on 2026-10-01. Cut 30 of 31 beans.
      beans  slaty  mouldy  both
         10      1       1     2  borderline for B on slaty, both
         20      1       5     6  borderline for B on both
         30      2       8    10  settled
      Misses A: mouldy 8 > 0 (0%)
      Misses B: both 10 > 9 (30%)
      Bean #30 counts as slaty, and not as mouldy.
      Ho switches to strict: 1 of the last 3 lots failed (a).

    """
}

const smoke_from_october_15 = small + """
  revised 2026-10-15
  defects smoky > mouldy > slaty
  grade A passes if mouldy <= 10% and smoky <= 10%
  grade B fails otherwise

  """

test "a lot has a column for a new defect unless it ended before the revision" {
  (rows, headings) = each(
    ("2026-10-14,Ho,a,10,\n2026-10-15,Ho,a,10,", "beans  mouldy  slaty"),
    ("2026-10-14,Ho,a,9,\n2026-10-15,Ho,a,1,", "beans  mouldy  slaty  smoky"),
    ("2026-09-30,Ho,a,9,\n2026-10-15,Ho,a,1,", "beans  mouldy  slaty"),
    ("2026-10-01,Ho,a,9,", "beans  mouldy  slaty  smoky"),
    ("2026-10-15,Ho,a,10,", "beans  smoky  mouldy  slaty"),
  )
  expect last_lot(rows, smoke_from_october_15).contains("\n  {headings}\n")
}

test "a lot that was already open counts a new defect last, and keeps its own limits" {
  rows = """
    2026-10-14,Ho,a,10,#1 mouldy
    2026-10-15,Ho,a,10,#1 smoky; #2 smoky; #3 smoky; #4 smoky + slaty
    """
  expect last_lot(rows, smoke_from_october_15) == """
    Ho lot a: grade A, passed
      Under light inspection, 2026-10-14 to 2026-10-15. Cut 20 of 20 beans.
      beans  mouldy  slaty  smoky
         10       1      0      0  borderline for A on mouldy
         20       1      1      3  settled
      Meets A: mouldy 1 <= 2 (10%), slaty 1 <= 4 (20%)
      Bean #14 counts as slaty, and not as smoky.

    """
}

test "several new defects rank as on the day that the lot ends, whatever is revised after that" {
  no_limits = "grade B fails otherwise"
  revised = smoke_from_october_15
    + "revised 2026-10-16 defects slaty > hammy > mouldy > smoky {no_limits} "
    + each("", "revised 2026-10-29 defects flat > smoky > hammy > mouldy > slaty")
  rows = "2026-10-14,Ho,a,1,\n2026-10-16,Ho,a,3,#1 smoky + hammy; #2 smoky; #3 slaty + mouldy"
  expect last_lot(rows, revised) == """
    Ho lot a: undecided
      Under light inspection, 2026-10-14 to 2026-10-16. Cut 4 of 4 beans.
      beans  mouldy  slaty  hammy  smoky
          4       1      0      1      1  not a full draw
      The samples ran out 6 beans short of draw 1, due by 2026-10-28.
      Bean #2 counts as hammy, and not as smoky.
      Bean #4 counts as mouldy, and not as slaty.
      Ho switches to strict: 1 of the last 1 lot did not pass (a).

    """
}

test "a new defect that comes after a lot has ended changes none of its evidence" {
  rows = "{each("2026-10-14,Ho,a,10,", "2026-09-30,Ho,a,9,")}\n2026-10-15,Ho,a,10,"
  expect last_lot("{rows}#1 smoky; #2 smoky + slaty", smoke_from_october_15) == last_lot(rows)
}
