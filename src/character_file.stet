// A set of characters as a binary file. README.md has the layout.
import cursor
import leb128
import ./characters { Character, CharacterSet, Name, Reading }
import ./codes { Code, Range }
import ./framing { Damage }
import ./shapes { Shape, Side }

type Entry = MapEntry<Code, Character>

pub proof fn reads_back(set: CharacterSet) { claim decode(encode(set)) == set }

spec fn set_bytes(set: CharacterSet) -> List<u8> {
  framing.text_bytes(set.name)
    + ranges_bytes(set.ranges)
    + entries_bytes(set.characters.entry_list())
}

pub fn encode(set: CharacterSet) -> List<u8> {
  claim result == framing.wrapped(:characters, set_bytes(set))

  var body = List<u8>()
  framing.put_text(edit body, set.name)
  put_ranges(edit body, set.ranges)
  put_entries(edit body, set.characters.entry_list())
  framing.wrap(:characters, body)
}

pub fn decode(file: [u8]) -> CharacterSet {
  claim if succeeds {
    framing.is_intact(file) and framing.Kind.characters.is_kind_of(file)
  }

  claim every saved: CharacterSet {
    if file == framing.wrapped(:characters, set_bytes(saved)) { succeeds and result == saved }
  }

  var input = cursor.new(framing.unwrap(:characters, file))
  set = read_set(edit input) catch cursor.Error(_) { fail Damage.length }
  if not input.is_at_end() { fail Damage.length }
  set
}

fn read_set(edit input: cursor.Cursor) -> CharacterSet {
  claim every saved: CharacterSet {
    if old input.rest == set_bytes(saved) { succeeds and result == saved and input.rest.size == 0 }
  }

  name = Name.of(framing.read_text(edit input)) else fail Damage.name
  ranges = read_ranges(edit input)
  CharacterSet.of(name, ranges, read_entries(edit input))
}

// ## Codes and ranges

spec fn code_bytes(code: Code) -> List<u8> { big_endian_bytes(Int(code), 4) }

fn put_code(edit out: List<u8>, code: Code) {
  claim out == old out + code_bytes(code)

  out.put_be32(u32(code))
}

fn read_code(edit input: cursor.Cursor) -> Code {
  claim every code: Code {
    if (old input.rest).starts_with(code_bytes(code)) {
      succeeds and result == code and old input.rest == code_bytes(code) + input.rest
    }
  }

  codes.code_of(input.be32()) else fail Damage.code
}

spec fn range_bytes(range: Range) -> List<u8> { code_bytes(range.first) + code_bytes(range.last) }

fn put_range(edit out: List<u8>, range: Range) {
  claim out == old out + range_bytes(range)

  put_code(edit out, range.first)
  put_code(edit out, range.last)
}

fn read_range(edit input: cursor.Cursor) -> Range {
  claim every range: Range {
    if (old input.rest).starts_with(range_bytes(range)) {
      succeeds and result == range and old input.rest == range_bytes(range) + input.rest
    }
  }

  first = read_code(edit input)
  Range.between(first, read_code(edit input)) else fail Damage.range
}

spec fn ranges_bytes(ranges: [Range]) -> List<u8> {
  leb128.encoding(ranges.size) + ranges.flat_map(range_bytes)
}

fn put_ranges(edit out: List<u8>, ranges: [Range]) {
  claim out == old out + ranges_bytes(ranges)

  leb128.put(edit out, u64(ranges.size))
  for at, range in ranges {
    invariant out == old out + leb128.encoding(ranges.size) + ranges[..at].flat_map(range_bytes)

    put_range(edit out, range)
  }
}

fn read_ranges(edit input: cursor.Cursor) -> List<Range> {
  claim every ranges: List<Range> {
    if (old input.rest).starts_with(ranges_bytes(ranges)) {
      succeeds and result == ranges and old input.rest == ranges_bytes(ranges) + input.rest
    }
  }

  count = input.varint_size()
  var found = List<Range>()
  for at in 0..count {
    invariant every ranges: List<Range> {
      if (old input.rest).starts_with(ranges_bytes(ranges)) {
        count == ranges.size
          and found == ranges[..at]
          and old input.rest
            == leb128.encoding(count) + ranges[..at].flat_map(range_bytes) + input.rest
      }
    }

    found.push(read_range(edit input))
  }

  found
}

// ## Characters

spec fn shape_bytes(shape: Shape) -> List<u8> { [u8(shape.width), u8(shape.height)] + shape.bits }

fn put_shape(edit out: List<u8>, shape: Shape) {
  claim out == old out + shape_bytes(shape)

  out.extend(shape.to_bytes())
}

fn read_shape(edit input: cursor.Cursor) -> Shape {
  claim every shape: Shape {
    if (old input.rest).starts_with(shape_bytes(shape)) {
      succeeds and result == shape and old input.rest == shape_bytes(shape) + input.rest
    }
  }

  width = Side.of(input.u8()) else fail Damage.shape
  height = Side.of(input.u8()) else fail Damage.shape
  bits = input.bytes(shapes.packed_size(width * height))
  Shape.from_bits(width, height, bits) else fail Damage.shape
}

spec fn reading_bytes(reading: Reading) -> List<u8> { framing.text_bytes(reading) }

fn put_reading(edit out: List<u8>, reading: Reading) {
  claim out == old out + reading_bytes(reading)

  framing.put_text(edit out, reading)
}

fn read_reading(edit input: cursor.Cursor) -> Reading {
  claim every reading: Reading {
    if (old input.rest).starts_with(reading_bytes(reading)) {
      succeeds and result == reading and old input.rest == reading_bytes(reading) + input.rest
    }
  }

  Reading.of(framing.read_text(edit input)) else fail Damage.reading
}

spec fn readings_bytes(readings: [Reading]) -> List<u8> {
  leb128.encoding(readings.size) + readings.flat_map(reading_bytes)
}

fn put_readings(edit out: List<u8>, readings: [Reading]) {
  claim out == old out + readings_bytes(readings)

  leb128.put(edit out, u64(readings.size))
  for at, reading in readings {
    invariant out
      == old out + leb128.encoding(readings.size) + readings[..at].flat_map(reading_bytes)

    put_reading(edit out, reading)
  }
}

fn read_readings(edit input: cursor.Cursor) -> List<Reading> {
  claim every readings: List<Reading> {
    if (old input.rest).starts_with(readings_bytes(readings)) {
      succeeds and result == readings and old input.rest == readings_bytes(readings) + input.rest
    }
  }

  count = input.varint_size()
  var found = List<Reading>()
  for at in 0..count {
    invariant every readings: List<Reading> {
      if (old input.rest).starts_with(readings_bytes(readings)) {
        count == readings.size
          and found == readings[..at]
          and old input.rest
            == leb128.encoding(count) + readings[..at].flat_map(reading_bytes) + input.rest
      }
    }

    found.push(read_reading(edit input))
  }

  found
}

spec fn entry_bytes(entry: Entry) -> List<u8> {
  code_bytes(entry.key) + shape_bytes(entry.value.shape) + readings_bytes(entry.value.readings)
}

fn put_entry(edit out: List<u8>, entry: Entry) {
  claim out == old out + entry_bytes(entry)

  put_code(edit out, entry.key)
  put_shape(edit out, entry.value.shape)
  put_readings(edit out, entry.value.readings)
}

fn read_entry(edit input: cursor.Cursor) -> Entry {
  claim every entry: Entry {
    if (old input.rest).starts_with(entry_bytes(entry)) {
      succeeds and result == entry and old input.rest == entry_bytes(entry) + input.rest
    }
  }

  code = read_code(edit input)
  shape = read_shape(edit input)
  Entry { key: code, value: Character { shape, readings: read_readings(edit input) } }
}

spec fn entries_bytes(entries: [Entry]) -> List<u8> {
  leb128.encoding(entries.size) + entries.flat_map(entry_bytes)
}

fn put_entries(edit out: List<u8>, entries: [Entry]) {
  claim out == old out + entries_bytes(entries)

  leb128.put(edit out, u64(entries.size))
  for at, entry in entries {
    invariant out == old out + leb128.encoding(entries.size) + entries[..at].flat_map(entry_bytes)

    put_entry(edit out, entry)
  }
}

fn read_entries(edit input: cursor.Cursor) -> List<Entry> {
  claim every entries: List<Entry> {
    if (old input.rest).starts_with(entries_bytes(entries)) {
      succeeds and result == entries and old input.rest == entries_bytes(entries) + input.rest
    }
  }

  count = input.varint_size()
  var found = List<Entry>()
  for at in 0..count {
    invariant every entries: List<Entry> {
      if (old input.rest).starts_with(entries_bytes(entries)) {
        count == entries.size
          and found == entries[..at]
          and old input.rest
            == leb128.encoding(count) + entries[..at].flat_map(entry_bytes) + input.rest
      }
    }

    found.push(read_entry(edit input))
  }

  found
}
