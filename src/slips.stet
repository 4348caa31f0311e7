// Catches the typists' slips that leave a samples file readable, but would change a grade.
// README.md gives each rule, and what it misses.
import unicode
import ./days { Day }
import ./line_breaks { is_line_break }
import ./seasons { Mistake, Row }
import ./spelling { spelled_out }

// A column to the right of `defects` that isn't read. A stray comma spills defects into it, and
// their beans would then count as sound.
pub data SpareColumn { position: Size, is_named: Bool }

pub fn spare_columns(headings: [Text], read_columns: [Text]) -> List<SpareColumn> {
  defects = headings.find("defects") else panic("the header was checked for every column")
  var spare = List<SpareColumn>()
  for position in defects + 1..headings.size {
    if not read_columns.has(headings[position]) {
      spare.push(SpareColumn { position, is_named: not headings[position].is_empty() })
    }
  }

  spare
}

// Stray quotes can join a row's cells to the header's, so the header may be wider than the rows
// that it hides. All that's known of those is that they have the `required` cells.
pub fn check_header(cells: [Text], line: Int, required: Size) {
  if hides_row_in_one_cell(cells) or hides_row_across_cells(cells, required) {
    fail hidden_row(line)
  }
}

// The row has to be as wide as the header.
pub fn check_row(cells: [Text], line: Int, spare: [SpareColumn]) {
  if hides_row_in_one_cell(cells) or hides_row_across_cells(cells, cells.size) {
    fail hidden_row(line)
  }

  for column in spare {
    cell = cells[column.position]
    if column.is_named { check_note(cell, line) } else { check_unnamed(cell, line) }
  }
}

fn hidden_row(line: Int) -> Mistake {
  message = `a quoted cell seems to hold another row; look for a stray " or a ditto mark`
  Mistake { line, message }
}

// Two stray quotes, such as ditto marks, make one cell of all that's between them. It then has at
// least the commas that separate these cells. Few notes do, so any kind of line break counts here.
fn hides_row_in_one_cell(cells: [Text]) -> Bool {
  cells.any(cell => cell.count(",") >= cells.size - 1 and cell.char_list().any(is_line_break))
}

// More stray quotes can share a row's commas among several cells. This finds the rows that there
// would be without any quotes, so only what ends a row of CSV ends a line here: LF or CR LF.
fn hides_row_across_cells(cells: [Text], width: Size) -> Bool {
  // Nearly every row is on one line, and isn't worth joining up.
  if not cells.any(cell => cell.has('\n')) { return false }
  cells.join(",").lines().count(written => looks_like_row(written, width)) > 1
}

// Whether a line has the commas for `width` cells, and either a date or the heading for one.
fn looks_like_row(written: Str, width: Size) -> Bool {
  written.count(",") >= width - 1 and written.split(',').any(cell => {
    Day.read(unicode.trim(cell)) is not none or spelling.key(cell) == "date"
  })
}

// A column with no name isn't meant for anything, so whatever is in it may have spilled there.
fn check_unnamed(cell: Str, line: Int) {
  spilled = unicode.trim(cell)
  if not spilled.is_empty() {
    message = "\"{spilled}\" has no heading; move it into \"defects\", or name its column"
    fail Mistake { line, message }
  }
}

// A column with a name may have any note, except for one that reads as a bean.
fn check_note(cell: Str, line: Int) {
  for part in cell.split(';') {
    entry = unicode.trim(part)
    if begins_like_bean(entry) {
      message = "\"{entry}\" looks like a bean; move it into \"defects\", or reword the note"
      fail Mistake { line, message }
    }
  }
}

// Whether it begins with #, digits and a space. `defects` takes any kind of space, even a line
// break, but a bean that a comma has spilled has no quotes around it.
fn begins_like_bean(entry: Str) -> Bool {
  numbered = entry.strip_prefix("#") else return false
  (digits, rest) = unicode.split_prefix_where(numbered, char => char.is_digit())
  (next, _) = rest.decode_char(0) else return false
  not digits.is_empty() and next.is_space() and not needs_quotes(next)
}

// CSV only allows these two kinds of space in a quoted cell.
fn needs_quotes(space: Char) -> Bool { space is '\n' | '\r' }

// A second spelling would split a depot's record, or a lot's beans, without anyone noticing.
pub fn check_spellings(rows: [Row]) {
  var depots = Map<Text, Size>(), lots = Map<(Text, Text), Size>()
  for at, row in rows {
    first_of_depot = rows[depots.get_or_insert(spelling.key(row.depot), at)]
    check_spelling(row.depot, row.line, first_of_depot.depot, first_of_depot.line)
    first_of_lot = rows[lots.get_or_insert((row.depot, spelling.key(row.lot)), at)]
    check_spelling(row.lot, row.line, first_of_lot.lot, first_of_lot.line)
  }
}

fn check_spelling(name: Str, line: Int, first: Str, first_line: Int) {
  if name != first {
    message = "\"{spelled_out(name)}\" is spelled \"{spelled_out(first)}\" on line {first_line}"
    fail Mistake { line, message }
  }
}
