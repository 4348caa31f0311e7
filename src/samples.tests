import ./fixtures { chars_with, day, header }

fn mistake(rows: Str) -> Text {
  _ = read_season(header + rows) catch e { return "{e.line}: {e.message}" }
  "no mistake"
}

test "a spreadsheet's file is read" {
  text = "\u{FEFF}Lot,Grader, Depot ,Date,Beans,Defects\r\n,,,,,\r\n1,Ama,\"Ho, East\", 2026-10-05,5,\r\n"
  expect read_season(text).lots.map(lot => lot.depot) == ["Ho, East"]
}

test "a header needs every column" {
  expect read_season("") fails Mistake { line: 1, .. }
  expect read_season("date,depot,lot,beans\n") fails Mistake {
    line: 1,
    message: `the header has no column named "defects"`,
  }

  expect read_season(header).lots.is_empty()
}

test "a bad date, name or size is refused" {
  expect mistake("2026-02-30,Ho,1,5,")
    == "2: the date has to be a real one, written like 2026-10-05"
  expect mistake("2026-10-05, ,1,5,") == "2: the depot needs a name that can be printed"
  expect mistake("2026-10-05,Ho,\"1\n2\",5,") == "2: the lot needs a name that can be printed"
  expect mistake("2026-10-05,Ho,1,{each("0", "-5", "", "1.5")},")
    == "2: the number of beans has to be a whole number, from 1 up"
  expect mistake("2026-10-05,Ho,1,9223372036854775807,\n2026-10-05,Ho,2,1,")
    == "3: that's more beans than can be counted"
  expect mistake("2026-10-05,Ho,1,5").starts_with("2: ")
}

test "a bad bean is refused" {
  entry = each("3 flat", "#3", "#0 flat", "#x flat", "#3 flat +")
  expect mistake("2026-10-05,Ho,1,5,{entry}")
    == "2: expected a bean like \"#7 mouldy\", but found \"{entry}\""
  expect mistake("2026-10-05,Ho,1,5,#6 flat") == "2: there is no bean #6 in a sample of 5"
  expect mistake("2026-10-05,Ho,1,5,#3 flat; {each("", "#1 flat; ")}#3 slaty")
    == "2: bean #3 is listed twice; join its defects with +"
}

test "a second spelling of a name is refused" {
  expect mistake("2026-10-05,Ho,a,5,\n2026-10-05,HO,b,5,") == `3: "HO" is spelled "Ho" on line 2`
  expect mistake("2026-10-05,Ho,a,5,\n2026-10-05,Ho,A,5,") == `3: "A" is spelled "a" on line 2`
}

test "spellings are compared beyond ASCII, and a lot's only within its depot" {
  other = each("ÉD", "e\u{301}d")
  expect mistake("2026-10-05,éd,a,5,\n2026-10-05,{other},b,5,")
    == "3: \"{other}\" is spelled \"éd\" on line 2"
  expect mistake("2026-10-05,Ho,éd,5,\n2026-10-05,Ho,{other},5,")
    == "3: \"{other}\" is spelled \"éd\" on line 2"
  expect mistake("2026-10-05,Ho,a,5,\n2026-10-05,Tafo,A,5,") == "no mistake"
}

// Returns other ways to type `name` that a reader would take for the same.
fn lookalikes(name: Str) -> List<Text> {
  var names = List<Text>()
  for char in chars_with("Default_Ignorable_Code_Point") {
    at = Int(char) % (name.size + 1)
    names.push("{name[..at]}{char}{name[at..]}")
  }

  for char in chars_with("White_Space") {
    names += ["{char}{name}", "{name}{char}", name.replace(" ", "{char}")]
    names += [name.replace(" ", " {char}"), name.replace(" ", "{char}\u{200B} ")]
  }

  names + chars_with("Dash_Punctuation").map(char => name.replace("-", "{char}"))
}

// Returns none if the file is refused.
fn lot_count(text: Str) -> Int? {
  season = read_season(text) catch _ { return none }
  season.lots.size
}

test "names that look the same are one name, or are refused" {
  for name in lookalikes("Ho East-1") {
    for place in ["\"{name}\",Ho East-1", "Ho East-1,\"{name}\""] {
      rows = "2026-10-05,Ho East-1,Ho East-1,5,\n2026-10-05,{place},5,"
      expect lot_count(header + rows) is none | some(1)
    }
  }
}

test "any one kind of dash or apostrophe is fine, and any second kind is refused" {
  kinds: List<Char> = each(chars_with("Dash"), "'`\u{B4}\u{2BC}\u{2018}\u{2019}".char_list())
  place = each("N?Douci,a", "Ho,?T?1?")
  for first in kinds {
    for second in kinds {
      rows = [first, second].map(kind => "2026-10-05,{place.replace("?", "{kind}")},5,\n").join("")
      if first == second {
        expect lot_count(header + rows) == 1
      } else {
        expect read_season(header + rows) fails Mistake { line: 3, .. }
      }
    }
  }
}

test "an apostrophe that's encoded in another way is still a second spelling" {
  (first, second) = each(("\u{B4}", "\u{1FFD}"), ("`", "\u{1FEF}"), ("\u{2BC}n", "\u{149}"))
  rows = "2026-10-05,N{first},a,5,\n2026-10-05,N{second},a,5,"
  expect read_season(header + rows) fails Mistake { line: 3, .. }
}

test "a heading that looks like \"defects\" is that column, and is never ignored" {
  for name in lookalikes("defects") {
    expect lot_count("date,depot,lot,beans,\"{name}\"\n2026-10-05,Ho,a,5,") == 1
    expect lot_count("date,depot,lot,beans,defects,\"{name}\"\n") is none
  }
}

test "names that look different are kept apart" {
  names = ["1 11", "11 1", "111", "1-11", "1.11", "1'11", "Ho", "Hò", "Hɔ"]
  expect lot_count(header + names.map(name => "2026-10-05,Ho,{name},5,\n").join("")) == names.size
}

test "a mistake shows the characters that can't be seen" {
  expect mistake("2026-10-05,Ho\u{200B},a,5,\n2026-10-05,Ho,b,5,")
    == `3: "Ho" is spelled "Ho<U+200B>" on line 2`
  expect mistake("2026-10-05,Ho,B-1,5,\n2026-10-05,Ho,B\u{2011}1,5,")
    == `3: "B<U+2011>1" is spelled "B-1" on line 2`
  expect mistake("2026-10-05,\u{200B},a,5,") == "2: the depot needs a name that can be printed"
}

test "a no-break space beside a name doesn't make a second depot" {
  season = read_season(header + "2026-10-05,Ho,a,5,\n2026-10-05,Ho\u{A0},b,5,")
  expect season.lots.map(lot => lot.depot) == ["Ho", "Ho"]
}

test "defects mean the same with any kind of space" {
  space = each(chars_with("White_Space"))
  plain = "2026-10-05,Ho,a,5,\" #1 flat + slaty ; #2  flat ; \""
  expect read_season(header + plain.replace(" ", "{space}")) == read_season(header + plain)
}

test "a gap never hides a sample or a bean" {
  expect mistake(",Ho,1,5,") == "2: the date has to be a real one, written like 2026-10-05"
  season = read_season(header + "2026-10-05,Ho,1,5,;#1 flat; ;#2 flat")
  expect season.lots[0].beans.flaws.map(flaw => flaw.number) == [1, 2]
}

test "a second column of defects, or a comma among them, is refused and not ignored" {
  expect read_season("date,depot,lot,beans,defects,Defects\n") fails Mistake { line: 1, .. }
  expect mistake("2026-10-05,Ho,1,5,#1 flat,#2 flat")
    == "2: a row has a different number of cells than the header"
}

test "beans that spill into a column with no name aren't taken for sound ones" {
  text = "date,depot,lot,beans,defects,\n2026-10-05,Ho,a,5,#1 slaty,#2 mouldy; #3 mouldy"
  expect read_season(text) fails Mistake {
    line: 2,
    message: `"#2 mouldy; #3 mouldy" has no heading; move it into "defects", or name its column`,
  }
}

test "wherever defects are split among unnamed cells, all are read or the file is refused" {
  // The first column has no name either, like the row numbers that some programs write.
  others = [("date", "2026-10-05"), ("depot", "Ho"), ("lot", "a"), ("beans", "5"), ("note", "#4")]
  at = each(0..=others.size)
  unnamed = each("", " ", "\u{A0}")
  spare = each(1..=3)
  var defects = "#1 slaty", splits = 0
  for (sign, more) in [("+", "mouldy"), (";", "#2 flat"), (";", "#3 flat")] {
    is_split = splits < spare and each(false, true)
    if is_split { splits += 1 }
    defects.add("{if is_split { "," } else { sign }} {more}")
  }

  var headings = others.map(other => Text(other.0)), cells = others.map(other => Text(other.1))
  headings.insert(at, "defects" + ",{unnamed}".repeat(spare))
  cells.insert(at, defects + ", ".repeat(spare - splits))
  season = read_season(",{headings.join(",")}\n1,{cells.join(",")}") catch e {
    expect splits > 0 and e.line == 2
    return
  }

  expect season.lots[0].beans.flaws.map(flaw => flaw.defects.join(" "))
    == ["slaty mouldy", "flat", "flat"]
}

test "whichever semicolons are typed as commas, every bean is read or the row is refused" {
  // A line break would end the row.
  space = each(chars_with("White_Space").filter(char => char is not '\n' | '\r'))
  spare = each(1..=2)
  var defects = "#1 slaty", splits = 0
  for bean in ["#2 flat", " ; #30 flat + slaty ", " #400  mouldy"] {
    is_split = splits < spare and each(false, true)
    if is_split { splits += 1 }
    defects.add("{if is_split { "," } else { ";" }}{bean.replace(" ", "{space}")}")
  }

  headings = "date,depot,beans,defects{",notes".repeat(spare)},lot"
  row = "2026-10-05,Ho,500,{defects}{",".repeat(spare - splits)},a"
  season = read_season("{headings}\n{row}") catch e {
    expect splits > 0 and e.line == 2
    return
  }

  expect season.lots[0].beans.flaws.map(flaw => flaw.number) == [1, 2, 30, 400]
}

test "a note is refused for a bean in any of its parts, whatever the number or the defect" {
  entry = each("#2 mouldy", "#0 x", "#99999999999999999999 bags torn")
  note = each("{entry}", "wet;\u{A0}{entry} ; dry", "\"wet, torn;\n{entry}\"")
  text = "date,depot,lot,beans,defects,grader,notes\n2026-10-05,Ho,a,5,,Ama,{note}"
  expect read_season(text) fails Mistake {
    line: 2,
    message: "\"{entry}\" looks like a bean; move it into \"defects\", or reword the note",
  }
}

test "other notes may have a #, and so may any cell that's read or is to the left of defects" {
  note = each("#4471", "#4471 ; #12 ", "bag #12 torn", "# 2 torn", "#2a torn", "\"#4471\nwet\"")
  text = "bag,date,depot,beans,defects,lot,notes\n#1 torn,2026-10-05,Ho,5,,#2 east,{note}"
  expect lot_count(text) == 1
}

test "whichever notes are ditto marks, every row is read or the file is refused" {
  line_break = each("\n", "\r\n")
  before = each(0..=3)
  var lines = List<Text>()
  for cells in [header.trim(), "2026-10-05,Ho,a,5,", "2026-10-05,Ho,b,5,#1 flat"] {
    var row: List<Text> = List.filled_by(3, _ => each("wet", "\""))
    row.insert(before, cells)
    lines.push(row.join(","))
  }

  expect lot_count(lines.join(line_break)) is none | some(2)
}

const hidden_row = `a quoted cell seems to hold another row; look for a stray " or a ditto mark`

test "a row is refused when several ditto marks share its commas between two cells" {
  text = """
    date,depot,lot,beans,defects,grader,bags,notes
    2026-10-05,Ho,a,5,,Ama,",wet
    2026-10-05,Ho,b,5,#1 flat,",","
    """
  expect read_season(text) fails Mistake { line: 2, message: hidden_row }
}

test "a cell with a line break and a row's commas is refused, at the line where its row begins" {
  cell = "\"a,b,c,d{each("\n", "\r\n", "\r", "\u{2028}")},e,f\""
  expect read_season("{cell},{header}") fails Mistake { line: 1, message: hidden_row }
  rows = "\"wet\ndry\",2026-10-05,Ho,a,5,\n{cell},2026-10-05,Ho,b,5,"
  expect read_season("notes,{header}{rows}") fails Mistake { line: 4, message: hidden_row }
}

test "other notes may have commas, and run over several lines" {
  row = "2026-10-05,\"Ho, East\",a,5,"
  notes = each(
    "\"a,b,c,d,e,f,g\",\"wet,\n,dry\"",
    "\"wet\ndry\",\"a,b,c,d,e,f,g\"",
    ",\"see\n2026-10-06,Ho,b,5,,\"",
  )
  expect lot_count("grader,notes,{header}{notes},{row}") == 1
  expect lot_count("{header.trim()},grader,notes\n{row},{notes}") == 1
}

test "columns that are ignored may share a name" {
  extra = each("note,note", "Note,note", " , ")
  expect lot_count("date,depot,lot,beans,defects,{extra}\n2026-10-05,Ho,a,5,,,") == 1
}

test "no column that's read may be repeated, and no row may be longer or shorter than the header" {
  column = each(columns)
  expect read_season("\n{column},{header}") fails Mistake {
    line: 2,
    message: "the header has more than one column named \"{column}\"",
  }

  expect mistake(each("2026-10-05,Ho,1,5", "2026-10-05,Ho,1,5,,"))
    == "2: a row has a different number of cells than the header"
}

test "damaged samples are read or refused, and never panic" (position: u8, new_byte: u8?) {
  var bytes = concat([header, "2026-10-05,Ho,1,50,#7 flat + slaty; #9 flat\n2026-10-06,Ho,1,5,\n"])
  at = Int(position) % bytes.size
  if new_byte is some(byte) { bytes[at] = byte } else { bytes.truncate(at) }
  _ = read_season(bytes.utf8_lossy()) catch e {
    expect e.line >= 1
    return
  }
}

test "a mistake after that date is still refused" {
  later = each("2026-10-06,Ho,b,5,#6 flat", "2026-10-06,HO,b,5,", "2026-10-06,Ho,A,5,")
  expect read_season("{header}2026-10-04,Ho,a,10,\n{later}", day("2026-10-05")) fails Mistake {
    line: 3,
    ..,
  }
}
