// A set of characters as a binary file. README.md has the layout.
import cursor
import leb128
import ./characters { Character, CharacterSet, Name, Reading }
import ./codes { Code, Range }
import ./framing { Damage }
import ./shapes { Shape, Side }

pub fn encode(set: CharacterSet) -> List<u8> {
  var body = List<u8>()
  framing.put_text(edit body, set.name)
  leb128.put(edit body, u64(set.ranges.size))
  for range in set.ranges {
    body.put_be32(u32(range.first))
    body.put_be32(u32(range.last))
  }

  leb128.put(edit body, u64(set.characters.size))
  for code, character in set.characters {
    body.put_be32(u32(code))
    body.push(u8(character.shape.width))
    body.push(u8(character.shape.height))
    body.extend(character.shape.bits)
    framing.put_texts(edit body, character.readings.map(reading => Text(reading)))
  }

  framing.wrap(:characters, body)
}

pub fn decode(file: [u8]) -> CharacterSet {
  var input = cursor.new(framing.unwrap(:characters, file))
  set = read_set(edit input) catch cursor.Error(_) { fail Damage.length }
  if not input.is_at_end() { fail Damage.length }
  set
}

fn read_set(edit input: cursor.Cursor) -> CharacterSet {
  var set = CharacterSet.new(Name.of(framing.read_text(edit input)) else fail Damage.name)
  for _ in 0..input.varint_size() { set.add_range(read_range(edit input)) }
  for _ in 0..input.varint_size() {
    code = read_code(edit input)
    set.add(code, read_character(edit input))
  }

  set
}

fn read_code(edit input: cursor.Cursor) -> Code {
  codes.code_of(input.be32()) else fail Damage.code
}

fn read_range(edit input: cursor.Cursor) -> Range {
  first = read_code(edit input)
  Range.between(first, read_code(edit input)) else fail Damage.range
}

fn read_character(edit input: cursor.Cursor) -> Character {
  width = Side.of(input.u8()) else fail Damage.shape
  height = Side.of(input.u8()) else fail Damage.shape
  bits = input.bytes(shapes.packed_size(width * height))
  shape = Shape.from_bits(width, height, bits) else fail Damage.shape
  readings = framing.read_texts(edit input).map(text => Reading.of(text) else fail Damage.reading)
  Character { shape, readings }
}
