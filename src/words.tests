fn percent_of(text: Str) -> Percent {
  var words = Words(text)
  words.percent()
}

fn count_of(text: Str) -> Int {
  var words = Words(text)
  words.count("beans")
}

test "a phrase is taken whole or not at all, across lines and comments" {
  var words = Words("\u{FEFF}did # a comment\r\n  not passe mitée")
  expect not words.eat("did not pass")
  expect words.eat("did not passe")
  expect words.name("a defect") == "mitée"
  expect words.is_at_end()
}

test "an error says where it is, and what's there" {
  var words = Words("draw\n  many beans")
  words.need("draw")
  error = words.expected("a number")
  expect (error.line, error.column) == (2, 3)
  expect error.message == "expected a number, but found \"many\""
}

test "a percentage is exact, and in range" {
  expect percent_of("2.75%") == 2.75
  expect percent_of("100 %") == 100
  expect percent_of(each("3", "100.01%", "2.755%", "-1%", "%", "1.2.3%", "")) fails _
}

test "a count is a whole number from 1 up" {
  expect count_of("300") == 300
  expect count_of(each("0", "-1", "ten", "10x", "9223372036854775808", "")) fails _
}
