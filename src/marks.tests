import ./samples { shape }

test "a mark is the start of the SHA-256 of a shape's size and dots" {
  expect of(shape(".##./####/.##./#..#")) == "8bbe81d54ce0"
  expect of(shape("#.")) == "82fee51e0260"
  expect of(shape("#/.")) == "ace363ce5f10"
}

test "a mark has just twelve lowercase hex digits" {
  expect Mark.of("0123456789af") is not none
  expect Mark.of(each("", "0123456789a", "0123456789abc", "0123456789AB", "0123456789ag")) is none
}
