// Reads a season's samples from CSV.
import csv
import unicode
import ./beans { BeanCount, Beans, Flaw, are_distinct_beans }
import ./days { Day }
import ./seasons { Mistake, Row, Season, join, join_until }
import ./slips
import ./spelling

const columns: List<Text> = ["date", "depot", "lot", "beans", "defects"]

// Samples dated after `until` are left out, but a mistake in one is still refused.
pub fn read_season(text: Str, until: Day? = none) -> Season {
  claim if succeeds and until is some(date) {
    every sample in result.samples { sample.date <= date }
  }

  rows = read_rows(text) catch csv.ParseError(e) {
    fail Mistake { line: e.line, message: "{e.kind.message()}" }
  }

  slips.check_spellings(rows)
  check_total(rows)
  if until is some(date) { join_until(rows, date) } else { join(rows) }
}

// One row of the file, as it was written.
data Record { line: Int, headings: [Text], cells: [Text] } where cells.size == headings.size

fn read_rows(text: Str) -> List<Row> {
  // A named reader would refuse a repeated heading even among the columns that are ignored.
  var reader = csv.reader(text, ',')
  headings: List<Text> = if reader.next() { reader.row.map(spelling.key) } else { [] }
  check_headings(headings, reader.line)
  slips.check_header(reader.row, reader.line, columns.size)
  spare = slips.spare_columns(headings, columns)
  var rows = List<Row>()
  while reader.next() {
    line = reader.line
    if reader.row.size != headings.size {
      fail Mistake { line, message: "a row has a different number of cells than the header" }
    }

    // A spreadsheet saves an empty row as a line of commas.
    if reader.row.all(cell => cell.is_blank()) { continue }
    slips.check_row(reader.row, line, spare)
    rows.push(read_row(Record { line, headings, cells: reader.row }))
  }

  rows
}

fn check_headings(headings: [Text], line: Int) {
  for column in columns {
    count = headings.count(heading => heading == column)
    if count != 1 {
      how_many = if count == 0 { "no" } else { "more than one" }
      fail Mistake { line, message: "the header has {how_many} column named \"{column}\"" }
    }
  }
}

fn Record.cell(self, column: Str) -> Text {
  position = @headings.find(column) else panic("the header was checked for every column")
  unicode.trim(@cells[position])
}

fn read_row(record: Record) -> Row {
  line = record.line
  date = Day.read(record.cell("date"))
    else fail Mistake { line, message: "the date has to be a real one, written like 2026-10-05" }
  supplied = positive(record.cell("beans"))
    else fail Mistake { line, message: "the number of beans has to be a whole number, from 1 up" }
  beans = Beans(supplied, read_flaws(record.cell("defects"), supplied, line))
  Row { line, date, depot: read_name(record, "depot"), lot: read_name(record, "lot"), beans }
}

fn positive(text: Str) -> BeanCount? {
  number = try text.parse_digits(10)
  if number >= 1 { number } else { none }
}

// A name is printed in reports, where a line break or an escape code could forge a result.
fn read_name(record: Record, column: Str) -> Text {
  name = record.cell(column)
  if spelling.key(name).is_empty() or name.chars.any(char => char.is_unsafe_to_print()) {
    fail Mistake { line: record.line, message: "the {column} needs a name that can be printed" }
  }

  name
}

// Reads "#7 mouldy; #23 slaty + flat".
fn read_flaws(text: Str, supplied: BeanCount, line: Int) -> List<Flaw> {
  claim if succeeds { are_distinct_beans(result, supplied) }

  var flaws = List<Flaw>(), numbers = Set<Int>()
  for part in text.split(';') {
    invariant every flaw in flaws { numbers.has(flaw.number) }

    entry = unicode.words(part).join(" ")
    if entry.is_empty() { continue }
    flaw = read_flaw(entry) else fail Mistake {
      line,
      message: "expected a bean like \"#7 mouldy\", but found \"{entry}\"",
    }

    if flaw.number > supplied {
      fail Mistake { line, message: "there is no bean #{flaw.number} in a sample of {supplied}" }
    }

    // It may be a slip for another bean's number, and merging the two would then hide a defect.
    if not numbers.add(flaw.number) {
      fail Mistake { line, message: "bean #{flaw.number} is listed twice; join its defects with +" }
    }

    flaws.push(flaw)
  }

  flaws.sort_by(flaw => flaw.number)
  flaws
}

fn read_flaw(entry: Str) -> Flaw? {
  claim if result is some(flaw) { flaw.number >= 1 }

  (digits, names) = (try entry.strip_prefix("#")).cut(' ')
  var defects = List<Text>()
  for name in (try names).split('+') {
    if name.is_blank() { return none }
    _ = defects.push_unique(name.trim())
  }

  Flaw { number: try positive(digits), defects }
}

// Every later sum of supplied or cut beans is a part of this one, so none of them can overflow.
fn check_total(rows: [Row]) {
  var total = 0
  for row in rows {
    total = total.checked_add(row.beans.supplied)
      else fail Mistake { line: row.line, message: "that's more beans than can be counted" }
  }
}
