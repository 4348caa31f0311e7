// Tells when two names in a file would look the same to the person who reads it.
import unicode

pub fn is_line_break(char: Char) -> Bool {
  char is '\n'..='\r' | '\u{85}' | '\u{2028}' | '\u{2029}'
}

// Returns what a reader takes this character for, which is none if it can't be seen.
fn seen_as(char: Char) -> Char? {
  if unicode.is_default_ignorable(char) { return none }
  if char.is_space() { return ' ' }
  if unicode.category(char) is :dash_punctuation { '-' } else { char }
}

// Names have the same key if they differ only in case, in how an accent is encoded, in the kind or
// width of a space, in the kind of dash, or in characters that can't be seen.
pub fn key(name: Str) -> Text {
  var seen = ""
  for char in name.chars {
    if seen_as(char) is some(plain) { seen.push_char(plain) }
  }

  unicode.name_key(seen.words().list().join(" "))
}

// Writes out each character that passes for another or for nothing, so that it can be found.
pub fn spelled_out(name: Str) -> Text {
  var text = ""
  for char in name.chars {
    text.add(if seen_as(char) == char { "{char}" } else { "<U+{Int(char).hex(4).upper_ascii()}>" })
  }

  text
}
