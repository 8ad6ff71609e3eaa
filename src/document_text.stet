// A document as text that a person can edit: a heading, and then a line for each record.
import unicode
import ./characters { Name }
import ./codes
import ./documents { Document }
import ./mistakes { Mistake }

pub fn is_document(text: Str) -> Bool { unicode.words(heading(text)).first() == "document" }

fn heading(text: Str) -> Str { text.trim_prefix("\u{feff}").cut('\n').0 }

pub fn parse(text: Str) -> Document {
  ["document", name] = unicode.words(heading(text))
    else fail Mistake { line_number: 1, message: "expected `document NAME`" }
  set_name = Name.of(name) else fail Mistake { line_number: 1, message: characters.name_rule }
  var records = List<Text>()
  for index, line in text.lines()[1..] {
    record = unescape(line) else fail Mistake {
      line_number: index + 2,
      message: "expected a character's number in braces, such as \{E000}",
    }

    records.push(record)
  }

  Document { set_name, records }
}

fn unescape(line: Str) -> Text? {
  var record = "", rest = line
  loop {
    (plain, escape) = rest.cut('{')
    record.add(plain)
    (digits, after) = (escape else return record).cut('}')
    record.push_char(try codes.char_from_hex(digits))
    rest = try after
  }
}

pub fn print(document: Document) -> Text {
  var text = "document {document.set_name}\n"
  for record in document.records {
    for c in record.chars {
      if needs_escape(c) { text.add(codes.in_braces(c)) } else { text.push_char(c) }
    }

    text.add("\n")
  }

  text
}

// A terminal would draw a private code with a shape of its own, or with none.
fn needs_escape(c: Char) -> Bool {
  codes.is_private(c) or c is '{' | '\n' | '\r' | '\t' or c.is_unsafe_to_print()
}
