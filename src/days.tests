fn days_after(start: Str, days: Int) -> Text {
  day = Day.read(start) else return "not a date"
  "{day.plus(days)}"
}

test days_after {
  "0000-01-01", 0   => "0000-01-01"
  "1969-12-31", 1   => "1970-01-01"
  "2026-12-25", 14  => "2027-01-08"
  "2028-02-28", 1   => "2028-02-29"
  "2100-02-28", 1   => "2100-03-01"
  "9999-12-31", 1   => "10000-01-01"
  "9999-12-31", 365 => "10000-12-30"
  "2027-02-29", 0   => "not a date"
}

test "a day is printed as it was written, and days are in the calendar's order" (
  first: time.Date,
  second: time.Date,
) {
  day = Day.read("{first}") else panic("it's a date")
  other = Day.read("{second}") else panic("it's a date")
  expect "{day}" == "{first}"
  expect (day < other) == (first < second)
}
