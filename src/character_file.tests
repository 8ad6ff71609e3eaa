import ./character_text
import ./samples

const source = "characters o\nrange E000-E0FF\n\ncode E001 ta\n#..\n.#.\n###\n"

const body: List<u8> = [
  1, 'o',                                 // the name
  1, 0, 0, 0xE0, 0x00, 0, 0, 0xE0, 0xFF,  // one range
  1, 0, 0, 0xE0, 0x01,                    // one character, and its code
  3, 3, 0b1000_1011, 0b1000_0000,         // its shape
  1, 2, 't', 'a',                         // its one reading
]

// Decodes the body above with one byte changed, under a checksum that's right.
fn decode_changed(at: Int, byte: u8) -> CharacterSet {
  var changed = copy body
  changed[at] = byte
  decode(framing.wrap(:characters, changed))
}

test "the layout, worked by hand" {
  expect encode(character_text.parse(source)) == framing.wrap(:characters, body)
}

test "a set reads back" (drawings: List<samples.Drawing>) {
  set = samples.set_of("大阪", drawings)
  expect decode(encode(set)) == set
}

test "each field is checked" {
  expect decode_changed(1, '/') fails Damage.name
  expect decode_changed(1, 0xFF) fails Damage.text
  expect decode_changed(5, 0x4E) fails Damage.code
  expect decode_changed(5, 0xE1) fails Damage.range
  expect decode_changed(14, 0xE1) fails characters.Conflict.outside_ranges('\u{E101}')
  expect decode_changed(each(16, 17), 0) fails Damage.shape
  expect decode_changed(19, 0b1000_0001) fails Damage.shape
  expect decode_changed(22, 0x1B) fails Damage.reading
  expect decode_changed(11, each(0, 2)) fails Damage.length
}

test "a code can't have two shapes" {
  twice = concat([body[..11], [2], body[12..], body[12..]])
  expect decode(framing.wrap(:characters, twice)) fails characters.Conflict.repeated_code(
    '\u{E001}'
  )
}

test "a changed body is refused, or else read as just what it says" (at: u8, byte: u8) {
  var changed = copy body
  changed[Int(at) % body.size] = byte
  file = framing.wrap(:characters, changed)
  set = decode(file) catch _ { return }
  expect encode(set) == file
}
