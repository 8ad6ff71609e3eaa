import unicode

test "a wide space parts words too" {
  expect split("\u{3000}code  E000\tたか\u{3000}こう ") == ["code", "E000", "たか", "こう"]
  expect skip_spaces(" \u{3000}#. ") == "#. "
}

test "gives the library's words" (before: Text, between: Char, after: Text) {
  line = "{before}{between}{after}"
  expect split(line) == unicode.words(line)
  expect skip_spaces(line).starts_with(unicode.trim(line))
}
