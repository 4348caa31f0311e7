import ./fixtures { chars_with, day, header }

pub fn mistake(rows: Str) -> Text {
  _ = read_season(header + rows) catch e { return "{e.line}: {e.message}" }
  "no mistake"
}

// Returns none if the file is refused.
pub fn lot_count(text: Str) -> Int? {
  season = read_season(text) catch _ { return none }
  season.lots.size
}

// Returns other ways to type `name` that a reader would take for the same.
pub fn lookalikes(name: Str) -> List<Text> {
  var names = List<Text>()
  for char in chars_with("Default_Ignorable_Code_Point") {
    at = Int(char) % (name.size + 1)
    names.push("{name[..at]}{char}{name[at..]}")
  }

  for char in chars_with("White_Space") {
    names += ["{char}{name}", "{name}{char}", name.replace(" ", "{char}")]
    names += [name.replace(" ", " {char}"), name.replace(" ", "{char}\u{200B} ")]
  }

  names + chars_with("Dash_Punctuation").map(char => name.replace("-", "{char}"))
}

test "a spreadsheet's file is read" {
  text = "\u{FEFF}Lot,Grader, Depot ,Date,Beans,Defects\r\n,,,,,\r\n1,Ama,\"Ho, East\", 2026-10-05,5,\r\n"
  expect read_season(text).lots.map(lot => lot.depot) == ["Ho, East"]
}

test "a header needs every column" {
  expect read_season("") fails Mistake { line: 1, .. }
  expect read_season("date,depot,lot,beans\n") fails Mistake {
    line: 1,
    message: `the header has no column named "defects"`,
  }

  expect read_season(header).lots.is_empty()
}

test "a bad date, name or size is refused" {
  expect mistake("2026-02-30,Ho,1,5,")
    == "2: the date has to be a real one, written like 2026-10-05"
  expect mistake("2026-10-05, ,1,5,") == "2: the depot needs a name that can be printed"
  expect mistake("2026-10-05,Ho,\"1\n2\",5,") == "2: the lot needs a name that can be printed"
  expect mistake("2026-10-05,Ho,1,{each("0", "-5", "", "1.5")},")
    == "2: the number of beans has to be a whole number, from 1 up"
  expect mistake("2026-10-05,Ho,1,9223372036854775807,\n2026-10-05,Ho,2,1,")
    == "3: that's more beans than can be counted"
  expect mistake("2026-10-05,Ho,1,5").starts_with("2: ")
}

test "a bad bean is refused" {
  entry = each("3 flat", "#3", "#0 flat", "#x flat", "#3 flat +")
  expect mistake("2026-10-05,Ho,1,5,{entry}")
    == "2: expected a bean like \"#7 mouldy\", but found \"{entry}\""
  expect mistake("2026-10-05,Ho,1,5,#6 flat") == "2: there is no bean #6 in a sample of 5"
  expect mistake("2026-10-05,Ho,1,5,#3 flat; {each("", "#1 flat; ")}#3 slaty")
    == "2: bean #3 is listed twice; join its defects with +"
}

test "a heading that looks like \"defects\" is that column, and is never ignored" {
  for name in lookalikes("defects") {
    expect lot_count("date,depot,lot,beans,\"{name}\"\n2026-10-05,Ho,a,5,") == 1
    expect lot_count("date,depot,lot,beans,defects,\"{name}\"\n") is none
  }
}

test "a no-break space beside a name doesn't make a second depot" {
  season = read_season(header + "2026-10-05,Ho,a,5,\n2026-10-05,Ho\u{A0},b,5,")
  expect season.lots.map(lot => lot.depot) == ["Ho", "Ho"]
}

test "defects mean the same with any kind of space" {
  space = each(chars_with("White_Space"))
  plain = "2026-10-05,Ho,a,5,\" #1 flat + slaty ; #2  flat ; \""
  expect read_season(header + plain.replace(" ", "{space}")) == read_season(header + plain)
}

test "a gap never hides a sample or a bean" {
  expect mistake(",Ho,1,5,") == "2: the date has to be a real one, written like 2026-10-05"
  season = read_season(header + "2026-10-05,Ho,1,5,;#1 flat; ;#2 flat")
  expect season.lots[0].beans.flaws.map(flaw => flaw.number) == [1, 2]
}

test "a second column of defects, or a comma among them, is refused and not ignored" {
  expect read_season("date,depot,lot,beans,defects,Defects\n") fails Mistake { line: 1, .. }
  expect mistake("2026-10-05,Ho,1,5,#1 flat,#2 flat")
    == "2: a row has a different number of cells than the header"
}

test "columns that are ignored may share a name" {
  extra = each("note,note", "Note,note", " , ")
  expect lot_count("date,depot,lot,beans,defects,{extra}\n2026-10-05,Ho,a,5,,,") == 1
}

test "no column that's read may be repeated, and no row may be longer or shorter than the header" {
  column = each(columns)
  expect read_season("\n{column},{header}") fails Mistake {
    line: 2,
    message: "the header has more than one column named \"{column}\"",
  }

  expect mistake(each("2026-10-05,Ho,1,5", "2026-10-05,Ho,1,5,,"))
    == "2: a row has a different number of cells than the header"
}

test "damaged samples are read or refused, and never panic" (position: u8, new_byte: u8?) {
  var bytes = concat([header, "2026-10-05,Ho,1,50,#7 flat + slaty; #9 flat\n2026-10-06,Ho,1,5,\n"])
  at = Int(position) % bytes.size
  if new_byte is some(byte) { bytes[at] = byte } else { bytes.truncate(at) }
  _ = read_season(bytes.utf8_lossy()) catch e {
    expect e.line >= 1
    return
  }
}

test "a mistake after that date is still refused" {
  later = each("2026-10-06,Ho,b,5,#6 flat", "2026-10-06,HO,b,5,", "2026-10-06,Ho,A,5,")
  expect read_season("{header}2026-10-04,Ho,a,10,\n{later}", day("2026-10-05")) fails Mistake {
    line: 3,
    ..,
  }
}
