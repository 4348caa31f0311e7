// The words, numbers and signs of the procedure language. Line breaks count as spaces.
import scan { Scanner }
import unicode
import ./days { Day }
import ./grades { Hundredths, Percent }
import ./line_breaks { is_line_break }

const number_bytes = ascii_set("0123456789.")

pub type Words { scanner: Scanner }

// Makes each line break an LF, and each other space a plain one. The scanner skips only ASCII
// spaces, and ends a comment only at LF, so another line break would hide the rules after it.
pub fn with_plain_spacing(text: Str) -> Text {
  var plain = ""
  for char in text.replace("\r\n", "\n").chars {
    plain.push_char(if is_line_break(char) { '\n' } else if char.is_space() { ' ' } else { char })
  }

  plain
}

// The text should come from `with_plain_spacing`.
pub fn Words.new(text: Str) -> Words {
  Words { scanner: scan.new(text.trim_prefix("\u{FEFF}"), scan.Comments { line: "#" }) }
}

// Returns where the next word begins, for a later call of `error_at`.
pub fn Words.mark(edit self) -> Size {
  _ = @scanner.skip_to_token()
  @scanner.offset()
}

pub fn Words.is_at_end(edit self) -> Bool { @scanner.skip_to_token() is none }

pub fn Words.error_at(self, mark: Size, message: Str) -> scan.ParseError {
  @scanner.error_at(mark, message)
}

// Returns the error for finding something else where `wanted` should come next.
pub fn Words.expected(edit self, wanted: Str) -> scan.ParseError {
  mark = @mark()
  var ahead = copy @scanner
  next = ahead.eat_chars_while(char => not char.is_space())
  found: Text = if next.is_empty() { "the end of the file" } else { "\"{next}\"" }
  @error_at(mark, "expected {wanted}, but found {found}")
}

// Returns the next word, which is empty if a sign comes next.
fn Words.word(edit self) -> Text {
  _ = @mark()
  @scanner.eat_chars_while(char => unicode.is_letter(char) or char.is_digit() or char is '_' | '-')
}

pub fn Words.name(edit self, wanted: Str) -> Text {
  name = @word()
  if name.is_empty() { fail @expected(wanted) }
  name
}

// Consumes the words of `phrase` if they all come next, and otherwise consumes nothing.
pub fn Words.eat(edit self, phrase: Str) -> Bool {
  var ahead = copy self
  for word in phrase.words() {
    if ahead.word() != word { return false }
  }

  self = ahead
  true
}

pub fn Words.need(edit self, phrase: Str) {
  if not @eat(phrase) { fail @expected("\"{phrase}\"") }
}

pub fn Words.eat_sign(edit self, sign: Str) -> Bool { @scanner.eat_token(sign) }

pub fn Words.need_sign(edit self, sign: Str) {
  if not @eat_sign(sign) { fail @expected("\"{sign}\"") }
}

// Reads one word, which `parse` has to accept.
fn Words.value<T: Owned>(edit self, wanted: Str, parse: fn(Str) -> T?) -> T {
  var ahead = copy self
  value = parse(ahead.word()) else fail @expected(wanted)
  self = ahead
  value
}

pub fn Words.count(edit self, noun: Str) -> Int {
  claim if succeeds { result >= 1 }

  @value("a number of {noun}, from 1 up", word => {
    number = try word.parse_digits(10)
    if number >= 1 { number } else { none }
  })
}

// The number runs to the next space or comment, so that 1,000 or 1.5 is refused whole, with the
// range.
pub fn Words.whole_number(edit self, noun: Str, most: Int) -> Int {
  claim if succeeds { 0 <= result <= most }

  _ = @mark()
  var ahead = copy @scanner
  digits = ahead.eat_chars_while(char => not char.is_space() and char != '#')
  if digits.parse_digits(10) is some(number) and number <= most {
    @scanner = ahead
    return number
  }

  fail @expected("a whole number of {noun}, from 0 to {most}")
}

pub fn Words.date(edit self) -> Day { @value("a date like 2027-01-31", word => Day.read(word)) }

pub fn Words.percent(edit self) -> Percent {
  var ahead = copy @scanner
  if Hundredths.read(ahead.eat_word(number_bytes)) is some(number)
      and Percent.of(number) is some(percent)
      and ahead.eat_token("%") {
    @scanner = ahead
    return percent
  }

  fail @expected("a percentage from 0% to 100%, with at most two decimals")
}
