// What counts as a line break in the files that people write.

// Whether an editor may show a new line here. Most of these don't end a row of CSV.
pub fn is_line_break(char: Char) -> Bool {
  char is '\n'..='\r' | '\u{85}' | '\u{2028}' | '\u{2029}'
}
