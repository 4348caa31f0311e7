import ./fixtures { chars_with, header }
import ./samples { lookalikes, lot_count, mistake, read_season }

// Stray quotes

const stray_quotes = `a quoted cell seems to hold another row; look for a stray " or a ditto mark`

test "whichever notes are ditto marks, every row is read or the file is refused" {
  line_break = each("\n", "\r\n")
  before = each(0..=3)
  var lines = List<Text>()
  for cells in [header.trim(), "2026-10-05,Ho,a,5,", "2026-10-05,Ho,b,5,#1 flat"] {
    var row: List<Text> = List.filled_by(3, _ => each("wet", "\""))
    row.insert(before, cells)
    lines.push(row.join(","))
  }

  expect lot_count(lines.join(line_break)) is none | some(2)
}

test "a row is refused when several ditto marks share its commas between two cells" {
  text = """
    date,depot,lot,beans,defects,grader,bags,notes
    2026-10-05,Ho,a,5,,Ama,",wet
    2026-10-05,Ho,b,5,#1 flat,",","
    """
  expect read_season(text) fails Mistake { line: 2, message: stray_quotes }
}

test "a cell with a line break and a row's commas is refused, at the line where its row begins" {
  cell = "\"a,b,c,d{each("\n", "\r\n", "\r", "\u{2028}")},e,f\""
  expect read_season("{cell},{header}") fails Mistake { line: 1, message: stray_quotes }
  rows = "\"wet\ndry\",2026-10-05,Ho,a,5,\n{cell},2026-10-05,Ho,b,5,"
  expect read_season("notes,{header}{rows}") fails Mistake { line: 4, message: stray_quotes }
}

test "other notes may have commas, and run over several lines" {
  row = "2026-10-05,\"Ho, East\",a,5,"
  notes = each(
    "\"a,b,c,d,e,f,g\",\"wet,\n,dry\"",
    "\"wet\ndry\",\"a,b,c,d,e,f,g\"",
    ",\"see\n2026-10-06,Ho,b,5,,\"",
  )
  expect lot_count("grader,notes,{header}{notes},{row}") == 1
  expect lot_count("{header.trim()},grader,notes\n{row},{notes}") == 1
}

test "a row only runs over two lines at an LF" {
  row = `2026-10-05,Ho,a,5,,"x,x,x?2026-10-06,x,x","x,x,x,x",x`
  text = "{header.trim()},grader,bags,notes\n{row}"
  expect lot_count(text.replace("?", each("\r", "\u{2028}"))) == 1
  broken = text.replace("?", each("\n", "\r\n"))
  expect read_season(broken) fails Mistake { line: 2, message: stray_quotes }
}

test "a wide header may run over a line with four commas, unless that has a date" {
  text = "{header.trim()},grader,bags,\"notes\n?,Ho,a,5,\""
  expect lot_count(text.replace("?", "wet")) == 0
  dated = text.replace("?", "2026-10-05")
  expect read_season(dated) fails Mistake { line: 1, message: stray_quotes }
}

// Stray commas

test "beans that spill into a column with no name aren't taken for sound ones" {
  text = "date,depot,lot,beans,defects,\n2026-10-05,Ho,a,5,#1 slaty,#2 mouldy; #3 mouldy"
  expect read_season(text) fails Mistake {
    line: 2,
    message: `"#2 mouldy; #3 mouldy" has no heading; move it into "defects", or name its column`,
  }
}

test "wherever defects are split among unnamed cells, all are read or the file is refused" {
  // The first column has no name either, like the row numbers that some programs write.
  others = [("date", "2026-10-05"), ("depot", "Ho"), ("lot", "a"), ("beans", "5"), ("note", "#4")]
  at = each(0..=others.size)
  unnamed = each("", " ", "\u{A0}")
  spare = each(1..=3)
  var defects = "#1 slaty", splits = 0
  for (sign, more) in [("+", "mouldy"), (";", "#2 flat"), (";", "#3 flat")] {
    is_split = splits < spare and each(false, true)
    if is_split { splits += 1 }
    defects.add("{if is_split { "," } else { sign }} {more}")
  }

  var headings = others.map(other => Text(other.0)), cells = others.map(other => Text(other.1))
  headings.insert(at, "defects" + ",{unnamed}".repeat(spare))
  cells.insert(at, defects + ", ".repeat(spare - splits))
  season = read_season(",{headings.join(",")}\n1,{cells.join(",")}") catch e {
    expect splits > 0 and e.line == 2
    return
  }

  expect season.lots[0].beans.flaws.map(flaw => flaw.defects.join(" "))
    == ["slaty mouldy", "flat", "flat"]
}

test "whichever semicolons are typed as commas, every bean is read or the row is refused" {
  // A line break would end the row.
  space = each(chars_with("White_Space").filter(char => char is not '\n' | '\r'))
  spare = each(1..=2)
  var defects = "#1 slaty", splits = 0
  for bean in ["#2 flat", " ; #30 flat + slaty ", " #400  mouldy"] {
    is_split = splits < spare and each(false, true)
    if is_split { splits += 1 }
    defects.add("{if is_split { "," } else { ";" }}{bean.replace(" ", "{space}")}")
  }

  headings = "date,depot,beans,defects{",notes".repeat(spare)},lot"
  row = "2026-10-05,Ho,500,{defects}{",".repeat(spare - splits)},a"
  season = read_season("{headings}\n{row}") catch e {
    expect splits > 0 and e.line == 2
    return
  }

  expect season.lots[0].beans.flaws.map(flaw => flaw.number) == [1, 2, 30, 400]
}

test "a note is refused for a bean in any of its parts, whatever the number or the defect" {
  entry = each("#2 mouldy", "#0 x", "#99999999999999999999 bags torn")
  note = each("{entry}", "wet;\u{A0}{entry} ; dry", "\"wet, torn;\n{entry}\"")
  text = "date,depot,lot,beans,defects,grader,notes\n2026-10-05,Ho,a,5,,Ama,{note}"
  expect read_season(text) fails Mistake {
    line: 2,
    message: "\"{entry}\" looks like a bean; move it into \"defects\", or reword the note",
  }
}

test "other notes may have a #, and so may any cell that's read or is to the left of defects" {
  note = each("#4471", "#4471 ; #12 ", "bag #12 torn", "# 2 torn", "#2a torn", "\"#4471\nwet\"")
  text = "bag,date,depot,beans,defects,lot,notes\n#1 torn,2026-10-05,Ho,5,,#2 east,{note}"
  expect lot_count(text) == 1
}

test "a number in a note is only like a bean's before a space that needs no quotes" {
  space = each(chars_with("White_Space"))
  text = "{header.trim()},notes\n2026-10-05,Ho,a,5,,\"#4{space}wet\""
  expect (lot_count(text) == 1) == (space is '\n' | '\r')
}

// Second spellings

test "a second spelling of a name is refused" {
  expect mistake("2026-10-05,Ho,a,5,\n2026-10-05,HO,b,5,") == `3: "HO" is spelled "Ho" on line 2`
  expect mistake("2026-10-05,Ho,a,5,\n2026-10-05,Ho,A,5,") == `3: "A" is spelled "a" on line 2`
}

test "spellings are compared beyond ASCII, and a lot's only within its depot" {
  other = each("ÉD", "e\u{301}d")
  expect mistake("2026-10-05,éd,a,5,\n2026-10-05,{other},b,5,")
    == "3: \"{other}\" is spelled \"éd\" on line 2"
  expect mistake("2026-10-05,Ho,éd,5,\n2026-10-05,Ho,{other},5,")
    == "3: \"{other}\" is spelled \"éd\" on line 2"
  expect mistake("2026-10-05,Ho,a,5,\n2026-10-05,Tafo,A,5,") == "no mistake"
}

test "names that look the same are one name, or are refused" {
  for name in lookalikes("Ho East-1") {
    for place in ["\"{name}\",Ho East-1", "Ho East-1,\"{name}\""] {
      rows = "2026-10-05,Ho East-1,Ho East-1,5,\n2026-10-05,{place},5,"
      expect lot_count(header + rows) is none | some(1)
    }
  }
}

test "any one kind of dash or apostrophe is fine, and any second kind is refused" {
  kinds: List<Char> = each(chars_with("Dash"), "'`\u{B4}\u{2BC}\u{2018}\u{2019}".char_list())
  place = each("N?Douci,a", "Ho,?T?1?")
  for first in kinds {
    for second in kinds {
      rows = [first, second].map(kind => "2026-10-05,{place.replace("?", "{kind}")},5,\n").join("")
      if first == second {
        expect lot_count(header + rows) == 1
      } else {
        expect read_season(header + rows) fails Mistake { line: 3, .. }
      }
    }
  }
}

test "an apostrophe that's encoded in another way is still a second spelling" {
  (first, second) = each(("\u{B4}", "\u{1FFD}"), ("`", "\u{1FEF}"), ("\u{2BC}n", "\u{149}"))
  rows = "2026-10-05,N{first},a,5,\n2026-10-05,N{second},a,5,"
  expect read_season(header + rows) fails Mistake { line: 3, .. }
}

test "names that look different are kept apart" {
  names = ["1 11", "11 1", "111", "1-11", "1.11", "1'11", "Ho", "Hò", "Hɔ"]
  expect lot_count(header + names.map(name => "2026-10-05,Ho,{name},5,\n").join("")) == names.size
}

test "a mistake shows the characters that can't be seen" {
  expect mistake("2026-10-05,Ho\u{200B},a,5,\n2026-10-05,Ho,b,5,")
    == `3: "Ho" is spelled "Ho<U+200B>" on line 2`
  expect mistake("2026-10-05,Ho,B-1,5,\n2026-10-05,Ho,B\u{2011}1,5,")
    == `3: "B<U+2011>1" is spelled "B-1" on line 2`
  expect mistake("2026-10-05,\u{200B},a,5,") == "2: the depot needs a name that can be printed"
}
