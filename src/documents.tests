fn decode_body(body: [u8]) -> Document { decode(framing.wrap(:document, body)) }

test "the layout, worked by hand" {
  expect encode(Document { set_name: "o", records: ["\u{E000}a", ""] })
    == framing.wrap(:document, [1, 'o', 2, 4, 0xEE, 0x80, 0x80, 'a', 0])
}

test "a record of 128 bytes has a two-byte length" {
  record = "a".repeat(128)
  expect encode(Document { set_name: "o", records: [record] })
    == framing.wrap(:document, concat([[1, 'o', 1, 0x80, 1], record]))
}

test "a document reads back" (records: List<Text>) {
  document = Document { set_name: "大阪", records }
  expect decode(encode(document)) == document
}

test "lengths have to match the file" {
  expect decode_body([1, 'o', 1, 2, 'a']) fails Damage.length
  expect decode_body([1, 'o', 1, 1, 'a', 'b']) fails Damage.length
  expect decode_body([1, 'o', 0xFF, 0xFF, 0xFF, 0xFF, 0xFF, 0x7F]) fails Damage.length
}

test "a code can't be split between two records" {
  expect decode_body([1, 'o', 2, 2, 0xEE, 0x80, 1, 0x80]) fails Damage.text
}

test "the name is checked" { expect decode_body([2, '.', '.', 0]) fails Damage.name }
