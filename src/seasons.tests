import ./fixtures { day, header }
import ./samples { read_season }

test "a lot's samples are joined by date, and then in the file's order" {
  season = read_season(
    header + """
      2026-10-06,Tafo,1,50,#1 flat
      2026-10-05,Tafo,2,10,
      2026-10-05,Tafo,1,100,#100 slaty + mouldy + slaty; #7 flat;
      2026-10-05,Tafo,1,20,#20 slaty
      """
  )
  expect season.lots.map(lot => "{lot.name} {lot.began}") == ["2 2026-10-05", "1 2026-10-05"]
  expect season.lots[1].beans == Beans(170, [
    Flaw { number: 7, defects: ["flat"] },
    Flaw { number: 100, defects: ["slaty", "mouldy"] },
    Flaw { number: 120, defects: ["slaty"] },
    Flaw { number: 121, defects: ["flat"] },
  ])

  expect season.samples.map(sample => (sample.lot, sample.first, sample.last))
    == [(0, 1, 10), (1, 1, 100), (1, 101, 120), (1, 121, 170)]
  expect season.mentions.get(Mention { defect: "flat", date: day("2026-10-06") }) == 2
}

test "a lot begins with its earliest sample, wherever that is in the file" {
  season = read_season(
    header + "9999-12-31,Ho,a,5,\n2027-01-01,Ho,b,5,\n2026-12-31,Ho,a,5,\n2027-02-01,Ho,a,5,"
  )
  expect season.lots.map(lot => "{lot.name} {lot.began}") == ["a 2026-12-31", "b 2027-01-01"]
}

test "two depots may use the same lot number" {
  expect read_season(header + "2026-10-05,Tafo,1,5,\n2026-10-05,Ho,1,5,").lots.size == 2
}

test "a season that's read up to a date has that day's samples, and no later one" {
  rows = """
    2026-10-06,Ho,a,5,#1 flat
    2026-10-04,Ho,a,10,#2 slaty
    2026-10-06,Tafo,b,10,
    2026-10-05,Ho,a,20,
    """
  season = read_season(header + rows, day("2026-10-05"))
  expect season.lots.map(lot => lot.beans) == [Beans(30, [Flaw { number: 2, defects: ["slaty"] }])]
  expect season.samples.size == 2
  expect season.mentions.get(Mention { defect: "flat", date: day("2026-10-06") }) == 2
}
