import ./fixtures { compare_files, header, small }

// Compares the small procedure with one that always cuts the same number of beans.
fn against_single_draw(beans: Int, rows: Str, first: Str = small) -> Text {
  single = """
    defects mouldy > slaty
    grade A passes if mouldy <= 10% grade B fails otherwise
    inspection strict draw {beans} and decide
    start strict
    """
  compare_files(header + rows, [("small", first), ("single", single)])
}

test "procedures that decide every lot get exact counts" {
  expect against_single_draw(30, "2026-10-01,Ho,a,30,\n2026-10-01,Ho,b,30,#1 mouldy") == """
    2 lots, with 60 beans supplied.

    procedure  passed  failed  undecided  strict lots  beans cut  beans needed  against the first
    small           2       0          0            0         30            30
    single          2       0          0            2         60            60  30 more

    Every lot has the same result under each procedure.

    """
}

test "running out doesn't make a procedure look cheap" {
  expect against_single_draw(5, "2026-10-01,Ho,a,5,") == """
    1 lot, with 5 beans supplied.

    procedure  passed  failed  undecided  strict lots  beans cut  beans needed  against the first
    small           0       0          1            0          5      10 to 20
    single          1       0          0            1          5             5  5 to 15 fewer

    An undecided lot needs at least the draw that ran out, and at most every draw.
    Deciding it could also change how its depot's later lots are inspected.

    The results differ on 1 lot:
    depot  lot  small      single
    Ho     a    undecided  grade A, passed

    """
}

test "each result is named by the edition that graded it" {
  samples = header + "2026-10-01,Ho,a,10,\n2026-10-02,Ho,b,10,"
  revised = small + "revised 2026-10-02 grade top passes otherwise"
  expect compare_files(samples, [("p", small), ("p", revised)]).ends_with("""
    The results differ on 1 lot:
    depot  lot  p                p
    Ho     b    grade A, passed  grade top, passed

    """)
}

test "neither is called cheaper while their ranges overlap" {
  expect against_single_draw(12, "2026-10-01,Ho,a,5,").contains("from 8 fewer to 2 more")
  expect against_single_draw(10, "2026-10-01,Ho,a,5,").contains("0 to 10 fewer")
  expect against_single_draw(10, "2026-10-01,Ho,a,10,").contains("  the same\n")
}

// The report warns of this.
test "deciding a lot can switch its depot, and so reverse the comparison" {
  lax = small.replace("did not pass", "failed")
  rows = "2026-10-01,Ho,a,5,\n2026-10-02,Ho,b,30,\n2026-10-03,Ho,c,30,\n2026-10-04,Ho,d,30,"
  expect against_single_draw(15, rows, lax).contains("60  10 to 20 more\n")
  decided = rows + "\n2026-10-01,Ho,a,10,#1 mouldy; #2 mouldy"
  expect against_single_draw(15, decided, lax).contains("60  20 fewer\n")
}

fn against_10_to_20(least: i128, most: i128) -> Text {
  difference(Need { least, most }, Need { least: 10, most: 20 }).words()
}

test against_10_to_20 {
  1, 9            => "1 to 19 fewer"
  1, 10           => "0 to 19 fewer"
  1, 11           => "from 19 fewer to 1 more"
  10, 20          => "from 10 fewer to 10 more"
  19, 30          => "from 1 fewer to 20 more"
  20, 30          => "0 to 20 more"
  1020, 1_000_010 => "1,000 to 1,000,000 more"
}

test "needs beyond the largest Int are still exact" {
  expect against_single_draw(Int.max_value(), "2026-10-01,Ho,a,1,\n2026-10-01,Ho,b,1,")
    .contains(" 18,446,744,073,709,551,614 ")
}
