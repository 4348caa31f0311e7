// Tells when two names in a file would look the same to the person who reads it.
import unicode

const last_ascii_code = 0x7F

// The first and last code of each range. The category of dash punctuation lacks the minus signs.
const dashes: List<Int> = unicode.property_ranges("Dash") else panic("Unicode has this property")

fn is_dash(char: Char) -> Bool {
  // Most names are all ASCII, which has only one dash, so this saves searching the ranges.
  if Int(char) <= last_ascii_code { return char == '-' }
  dashes.chunks(2).any(range => range[0] <= Int(char) <= range[1])
}

// Returns what a reader takes this character for, which is none if it can't be seen.
fn seen_as(char: Char) -> Char? {
  if unicode.is_default_ignorable(char) { return none }
  if char.is_space() { return ' ' }
  if char is '`' | '\u{B4}' | '\u{2BC}' | '\u{2018}' | '\u{2019}' { return '\'' }
  if is_dash(char) { '-' } else { char }
}

fn as_seen(name: Str) -> Text {
  var seen = ""
  for char in name.chars {
    if seen_as(char) is some(plain) { seen.push_char(plain) }
  }

  seen
}

// Names have the same key if they differ only in case, in how an accent is encoded, in the kind or
// width of a space, in the kind of dash or apostrophe, or in characters that can't be seen.
pub fn key(name: Str) -> Text {
  folded = unicode.name_key(as_seen(name).words().list().join(" "))

  // Folding can bring in an apostrophe, as when U+1FFD becomes U+00B4.
  if name.is_ascii() { folded } else { as_seen(folded) }
}

// Writes out each character that passes for another or for nothing, so that it can be found.
pub fn spelled_out(name: Str) -> Text {
  var text = ""
  for char in name.chars {
    text.add(if seen_as(char) == char { "{char}" } else { "<U+{Int(char).hex(4).upper_ascii()}>" })
  }

  text
}
