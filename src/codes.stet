// Private codes, and ranges of them. Every other Unicode character belongs to the standard set,
// and means the same in every office.

// Unicode has three private use areas.
pub fn is_private(c: Char) -> Bool {
  Int(c) is 0xE000..=0xF8FF | 0xF0000..=0xFFFFD | 0x100000..=0x10FFFD
}

pub type Code = Char where is_private(it)

pub fn code_of(number: Int) -> Code? { Code.of(try char_of(number)) }

fn char_of(number: Int) -> Char? { Char.of(try u32.of(number)) }

// Writes a character's number as Unicode's charts do, such as E000.
pub fn hex(c: Char) -> Text {
  claim result.bytes.parse_digits(16) == Int(c)

  Int(c).hex(4).upper_ascii()
}

pub fn in_braces(c: Char) -> Text { "\{{hex(c)}}" }

pub fn char_from_hex(digits: Str) -> Char? { char_of(try digits.bytes.parse_digits(16)) }

pub fn code_from_hex(digits: Str) -> Code? { Code.of(try char_from_hex(digits)) }

// Both ends are included. They're in one plane, so that every code between them is private too.
pub data Range { first: Code, last: Code } where is_range(first, last)

fn is_range(first: Code, last: Code) -> Bool {
  first <= last and Int(first) / 0x10000 == Int(last) / 0x10000
}

pub fn Range.between(first: Code, last: Code) -> Range? {
  if is_range(first, last) { Range { first, last } } else { none }
}

// Reads a range such as E000-E0FF.
pub fn Range.parse(text: Str) -> Range? {
  (first, last) = text.cut('-')
  Range.between(try code_from_hex(first), try code_from_hex(try last))
}

pub Range is Shown {
  fn text(self) -> Text { "{hex(@first)}-{hex(@last)}" }
}

pub fn Range.has(self, code: Code) -> Bool { @first <= code <= @last }

pub fn Range.overlaps(self, other: Range) -> Bool { @first <= other.last and other.first <= @last }

pub fn Range.codes(self) -> List<Code> {
  claim never panics
  claim every code: Code { result.has(code) == (@first <= code <= @last) }
  claim result.all_distinct(code => code)

  var found = List<Code>()
  for number in Int(@first)..=Int(@last) {
    found.push(code_of(number) else panic("every code in a range is private"))
  }

  found
}
