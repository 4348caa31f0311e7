// Reads a season's samples from CSV, and joins each lot's samples into one run of beans.
import csv
import unicode
import ./beans { BeanCount, Beans, Flaw, are_distinct_beans }
import ./days { Day }
import ./spelling { is_line_break, spelled_out }

pub data Mistake { line: Int, message: Text }

// A lot's inspection begins with its first sample.
pub data Lot { depot: Text, name: Text, began: Day, beans: Beans }

// This sample has the beans numbered `first` to `last` of the lot at position `lot`.
pub data Sample { date: Day, lot: Size, first: Int, last: Int }

// A defect that's written in a sample with this date.
pub data Mention { defect: Text, date: Day }

pub type Season {
  pub readonly lots: List<Lot>,              // in the order in which they began
  pub readonly samples: List<Sample>,        // by date, and on the same date in the file's order
  pub readonly mentions: Map<Mention, Int>,  // the first line with each, in the file's order
}
  claim every sample in @samples {
    sample.lot < @lots.size and 1 <= sample.first <= sample.last <= @lots[sample.lot].beans.supplied
  }
  // Every lot has beans, and each of them came in exactly one sample.
  claim every position, lot in @lots {
    lot.beans.supplied >= 1
      and every bean in 1..=lot.beans.supplied { times_brought(@samples, position, bean) == 1 }
  }
  // Samples are in order of date, and each lot's beans are numbered in that order.
  claim every at, sample in @samples {
    every earlier in 0..at {
      @samples[earlier].date <= sample.date
        and (@samples[earlier].lot != sample.lot or @samples[earlier].last < sample.first)
    }
  }
  // A lot began on the day of its earliest sample.
  claim every sample in @samples {
    @lots.get(sample.lot) is some(lot)
      and lot.began <= sample.date
      and (sample.first > 1 or lot.began == sample.date)
  }
  // `mentions` has each defect of each bean, with the date of the sample that brought the bean.
  claim every sample in @samples {
    @lots.get(sample.lot) is some(lot) and are_mentioned(sample.flaws(lot), sample.date, @mentions)
  }
  // Lots are listed in the order of their first samples.
  claim @lots.size == lots_begun(@samples)
  claim every at, sample in @samples {
    if sample.first == 1 {
      sample.lot == lots_begun(@samples[..at])
    } else {
      sample.lot < lots_begun(@samples[..at])
    }
  }

pub spec fn Sample.brings(self, lot: Int, bean: Int) -> Bool {
  @lot == lot and @first <= bean <= @last
}

pub spec fn times_brought(samples: [Sample], lot: Int, bean: Int) -> Int {
  samples.count(sample => sample.brings(lot, bean))
}

pub spec fn lots_begun(samples: [Sample]) -> Int { samples.count(sample => sample.first == 1) }

spec fn are_mentioned(flaws: [Flaw], date: Day, mentions: Map<Mention, Int>) -> Bool {
  every flaw in flaws {
    every defect in flaw.defects { mentions.has(Mention { defect, date }) }
  }
}

const columns: List<Text> = ["date", "depot", "lot", "beans", "defects"]

// Its flaws are numbered within the row's own sample.
data Row { line: Int, date: Day, depot: Text, lot: Text, beans: Beans } where beans.supplied >= 1

// Samples dated after `until` are left out, but a mistake in one is still refused.
pub fn read_season(text: Str, until: Day? = none) -> Season {
  claim if succeeds and until is some(date) {
    every sample in result.samples { sample.date <= date }
  }

  rows = read_rows(text) catch csv.ParseError(e) {
    fail Mistake { line: e.line, message: "{e.kind.message()}" }
  }

  check_spellings(rows)
  check_total(rows)
  if until is some(date) { join_until(rows, date) } else { join(rows) }
}

pub spec fn Sample.flaws(self, lot: Lot) -> [Flaw] {
  lot.beans.flaws.filter(flaw => @first <= flaw.number <= @last)
}

// Whether the sample is this row: the same date, lot and beans, numbered on within the lot.
spec fn is_from_row(sample: Sample, lots: [Lot], row: Row) -> Bool {
  lots.get(sample.lot) is some(lot)
    and (sample.date, lot.depot, lot.name) == (row.date, row.depot, row.lot)
    and sample.last - sample.first + 1 == row.beans.supplied
    and sample.flaws(lot)
      == row.beans.flaws.map(flaw => Flaw { ..flaw, number: sample.first - 1 + flaw.number })
}

fn join(take rows: List<Row>) -> Season {
  // Each row becomes one sample. Rows with the same date keep their order.
  claim result.samples.size == (old rows).size
  claim every at, row in (old rows).sorted_by(row => row.date) {
    is_from_row(result.samples[at], result.lots, row)
  }

  // A lot's samples are never split between two lots.
  claim result.lots.all_distinct(lot => (lot.depot, lot.name))

  var season = Season { lots: [], samples: [], mentions: first_mentions(rows) }
  var positions = Map<(Text, Text), Size>()
  rows.sort_by(row => row.date)

  // Sorting in place gives the order that the claim names, since both sorts are stable.
  spec sorted = rows
  prove identical(sorted, (old rows).sorted_by(row => row.date)) by {
    stable_sorts_agree(
      sorted,
      (old rows).sorted_by(row => row.date),
      old rows,
      (a, b) => a.date < b.date,
    )
  }

  for at, row in take rows {
    invariant season.samples.size == at
    invariant every earlier in 0..at { season.samples[earlier].date == sorted[earlier].date }

    // `positions` is an exact index of the lots.
    invariant every key, position in positions {
      season.lots.get(position) is some(lot) and key == (lot.depot, lot.name)
    }

    invariant every position, lot in season.lots {
      positions.get((lot.depot, lot.name)) == position
    }

    position = copy positions.get_or_insert((row.depot, row.lot), season.lots.size)
    season.add(position, row)
  }

  season
}

// The later rows' defects are still listed, so that grading refuses one that isn't ranked.
fn join_until(take rows: List<Row>, date: Day) -> Season {
  // The lots and samples are those of a file without the later rows.
  spec so_far = join((old rows).filter(row => row.date <= date))
  claim result.lots == so_far.lots and result.samples == so_far.samples
  claim every sample in result.samples { sample.date <= date }
  claim identical(result.mentions, first_mentions(old rows))

  mentions = first_mentions(rows)
  rows.retain(row => row.date <= date)
  Season { ..join(rows), mentions }
}

fn first_mentions(rows: [Row]) -> Map<Mention, Int> {
  claim every mention: Mention {
    result.has(mention) == any row in rows {
      row.date == mention.date and row.beans.has_defect(mention.defect)
    }
  }

  var mentions = Map<Mention, Int>()
  for row in rows {
    for flaw in row.beans.flaws {
      for defect in flaw.defects {
        // Unlike `get_or_insert`, this only copies the name when the mention is new.
        if mentions.has(Mention { defect, date: row.date }) { continue }
        mentions[Mention { defect, date: row.date }] = row.line
      }
    }
  }

  mentions
}

fn Season.add(edit self, position: Size, take row: Row) {
  proved require position == @lots.size
    or @lots.get(position) is some(lot) and (lot.depot, lot.name) == (row.depot, row.lot)
  proved require every sample in @samples { sample.date <= row.date }
  proved require are_mentioned(row.beans.flaws, row.date, @mentions)
  claim identical(@mentions, old @mentions)

  // The row becomes the last sample, of the lot at `position`.
  claim @samples.last() is some(sample)
    and @samples == old @samples + [sample]
    and sample.lot == position
    and is_from_row(sample, @lots, row)
  claim @lots.size == max(old @lots.size, position + 1)

  // Earlier samples keep their lots and their beans.
  claim every at, lot in old @lots { (@lots[at].depot, @lots[at].name) == (lot.depot, lot.name) }
  claim every sample in old @samples {
    sample.flaws(@lots[sample.lot]) == sample.flaws((old @lots)[sample.lot])
  }

  if position == @lots.size {
    @lots.push(Lot { depot: row.depot, name: row.lot, began: row.date, beans: Beans(0, []) })
  }

  edit beans = @lots[position].beans
  earlier = copy beans.supplied
  beans.append(row.beans)
  @samples.push(Sample { date: row.date, lot: position, first: earlier + 1, last: beans.supplied })
}

// One row of the file, as it was written.
data Record { line: Int, headings: [Text], cells: [Text] } where cells.size == headings.size

fn read_rows(text: Str) -> List<Row> {
  // A named reader would refuse a repeated heading even among the columns that are ignored.
  var reader = csv.reader(text, ',')
  headings: List<Text> = if reader.next() { reader.row.map(spelling.key) } else { [] }
  check_headings(headings, reader.line)

  // Stray quotes in the header can make it seem wider than the rows are.
  check_quoting(reader.row, reader.line, columns.size)
  var rows = List<Row>()
  while reader.next() {
    line = reader.line
    if reader.row.size != headings.size {
      fail Mistake { line, message: "a row has a different number of cells than the header" }
    }

    check_quoting(reader.row, line, headings.size)

    // A spreadsheet saves an empty row as a line of commas.
    if not reader.row.all(cell => cell.is_blank()) {
      rows.push(read_row(Record { line, headings, cells: reader.row }))
    }
  }

  rows
}

fn check_headings(headings: [Text], line: Int) {
  for column in columns {
    count = headings.count(heading => heading == column)
    if count != 1 {
      how_many = if count == 0 { "no" } else { "more than one" }
      fail Mistake { line, message: "the header has {how_many} column named \"{column}\"" }
    }
  }
}

// Two stray quotes, such as ditto marks, make one cell of all that's between them. More than two
// can spread a row over several cells. Each of the file's rows has at least `width` cells.
fn check_quoting(cells: [Text], line: Int, width: Size) {
  is_in_one_cell = cells.any(cell => {
    cell.count(",") >= cells.size - 1 and cell.char_list().any(is_line_break)
  })

  is_spread = cells.any(cell => cell.has('\n'))
    and cells.join(",").lines().count(written => looks_like_row(written, width)) > 1
  if is_in_one_cell or is_spread {
    message = `a quoted cell seems to hold another row; look for a stray " or a ditto mark`
    fail Mistake { line, message }
  }
}

// Whether a line has a row's commas, and either a date or the heading for one.
fn looks_like_row(written: Str, width: Size) -> Bool {
  written.count(",") >= width - 1 and written.split(',').any(cell => {
    Day.read(unicode.trim(cell)) is not none or spelling.key(cell) == "date"
  })
}

fn Record.position(self, column: Str) -> Size {
  @headings.find(column) else panic("the header was checked for every column")
}

fn Record.cell(self, column: Str) -> Text { unicode.trim(@cells[@position(column)]) }

// A stray comma spills defects into the next cells, whose columns have no name or are for notes.
// Ignoring those would make their beans count as sound.
fn check_spill(record: Record) {
  for at in record.position("defects") + 1..record.headings.size {
    if columns.has(record.headings[at]) { continue }
    spilled = unicode.trim(record.cells[at])
    if record.headings[at].is_empty() and not spilled.is_empty() {
      fail Mistake {
        line: record.line,
        message: "\"{spilled}\" has no heading; move it into \"defects\", or name its column",
      }
    }

    for part in spilled.split(';') {
      entry = unicode.trim(part)
      if begins_like_bean(entry) {
        fail Mistake {
          line: record.line,
          message: "\"{entry}\" looks like a bean; move it into \"defects\", or reword the note",
        }
      }
    }
  }
}

// Whether it begins with #, digits and any kind of space. A spilled bean is all on one line.
fn begins_like_bean(entry: Str) -> Bool {
  numbered = entry.strip_prefix("#") else return false
  (digits, rest) = unicode.split_prefix_where(numbered, char => char.is_digit())
  (next, _) = rest.decode_char(0) else return false
  not digits.is_empty() and next.is_space() and next is not '\n' | '\r'
}

fn read_row(record: Record) -> Row {
  check_spill(record)
  line = record.line
  date = Day.read(record.cell("date"))
    else fail Mistake { line, message: "the date has to be a real one, written like 2026-10-05" }
  supplied = positive(record.cell("beans"))
    else fail Mistake { line, message: "the number of beans has to be a whole number, from 1 up" }
  beans = Beans(supplied, read_flaws(record.cell("defects"), supplied, line))
  Row { line, date, depot: read_name(record, "depot"), lot: read_name(record, "lot"), beans }
}

fn positive(text: Str) -> BeanCount? {
  number = try text.parse_digits(10)
  if number >= 1 { number } else { none }
}

// A name is printed in reports, where a line break or an escape code could forge a result.
fn read_name(record: Record, column: Str) -> Text {
  name = record.cell(column)
  if spelling.key(name).is_empty() or name.char_list().any(char => char.is_unsafe_to_print()) {
    fail Mistake { line: record.line, message: "the {column} needs a name that can be printed" }
  }

  name
}

// Reads "#7 mouldy; #23 slaty + flat".
fn read_flaws(text: Str, supplied: BeanCount, line: Int) -> List<Flaw> {
  claim if succeeds { are_distinct_beans(result, supplied) }

  var flaws = List<Flaw>(), numbers = Set<Int>()
  for part in text.split(';') {
    invariant every flaw in flaws { numbers.has(flaw.number) }

    entry = unicode.words(part).join(" ")
    if entry.is_empty() { continue }
    flaw = read_flaw(entry) else fail Mistake {
      line,
      message: "expected a bean like \"#7 mouldy\", but found \"{entry}\"",
    }

    if flaw.number > supplied {
      fail Mistake { line, message: "there is no bean #{flaw.number} in a sample of {supplied}" }
    }

    // It may be a slip for another bean's number, and merging the two would then hide a defect.
    if not numbers.add(flaw.number) {
      fail Mistake { line, message: "bean #{flaw.number} is listed twice; join its defects with +" }
    }

    flaws.push(flaw)
  }

  flaws.sort_by(flaw => flaw.number)
  flaws
}

fn read_flaw(entry: Str) -> Flaw? {
  claim if result is some(flaw) { flaw.number >= 1 }

  (digits, names) = (try entry.strip_prefix("#")).cut(' ')
  var defects = List<Text>()
  for name in (try names).split('+') {
    if name.is_blank() { return none }
    _ = defects.push_unique(name.trim())
  }

  Flaw { number: try positive(digits), defects }
}

// A second spelling would split a depot's record, or a lot's beans, without anyone noticing.
fn check_spellings(rows: [Row]) {
  var depots = Map<Text, Size>(), lots = Map<(Text, Text), Size>()
  for at, row in rows {
    first_of_depot = rows[depots.get_or_insert(spelling.key(row.depot), at)]
    check_spelling(row.depot, row.line, first_of_depot.depot, first_of_depot.line)
    first_of_lot = rows[lots.get_or_insert((row.depot, spelling.key(row.lot)), at)]
    check_spelling(row.lot, row.line, first_of_lot.lot, first_of_lot.line)
  }
}

fn check_spelling(name: Str, line: Int, first: Str, first_line: Int) {
  if name != first {
    message = "\"{spelled_out(name)}\" is spelled \"{spelled_out(first)}\" on line {first_line}"
    fail Mistake { line, message }
  }
}

// Every later sum of supplied or cut beans is a part of this one, so none of them can overflow.
fn check_total(rows: [Row]) {
  var total = 0
  for row in rows {
    total = total.checked_add(row.beans.supplied)
      else fail Mistake { line: row.line, message: "that's more beans than can be counted" }
  }
}
