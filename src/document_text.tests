test "each line is a record, and braces hold a character's number" {
  expect parse("\u{feff}document osaka\r\n\{e000}橋 }\r\n\n\u{F0000}\{7B}")
    == Document { set_name: "osaka", records: ["\u{E000}橋 }", "", "\u{F0000}\{"] }
}

test "private codes and control characters are printed as numbers" {
  expect print(Document { set_name: "o", records: ["\u{E000}橋\u{3000}太郎\n\u{1b}\{"] })
    == "document o\n\{E000}橋\u{3000}太郎\{000A}\{001B}\{007B}\n"
}

test "what's printed reads back" (records: List<Text>) {
  document = Document { set_name: "大阪", records }
  expect is_document(print(document))
  expect parse(print(document)) == document
}

test "a mistake is reported with its line" {
  expect parse(each("", "document", "document a b", "document ..")) fails Mistake {
    line_number: 1,
    ..,
  }

  expect parse("document o\nok\n" + each("\{", "\{E000", "\{}", "\{D800}", "\{x}")) fails Mistake {
    line_number: 3,
    ..,
  }
}
