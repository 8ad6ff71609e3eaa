import unicode

test "the private codes are those that Unicode calls private" {
  for number in 0..0x110000 {
    if char_of(number) is some(c) { expect is_private(c) == (unicode.category(c).label == "Co") }
  }
}

test "a character's number reads back" (c: Char) { expect char_from_hex(hex(c)) == c }

test "only a private code's number is a code" {
  expect code_from_hex("e000") == '\u{E000}'
  expect code_from_hex(each("", "9AD8", "D800", "F900", "FFFFE", "110000", "1000E000", "+E000"))
    is none
}

test "a range includes both its ends" {
  range = Range.parse("F8FD-F8FF") else panic("it's a range")
  expect range.codes().map(code => hex(code)) == ["F8FD", "F8FE", "F8FF"]
  expect "{range}" == "F8FD-F8FF"
}

test "a range can't run backward, or cross standard characters" {
  expect Range.parse(each("E001-E000", "F8FF-F0000", "FFFFD-100000", "E000", "4E00-E000")) is none
}
