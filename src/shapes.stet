// A character's bitmap. Two shapes are `==` exactly when they have the same size and the same dots.
part proofs/shapes

// A character file has one byte for a shape's width, and one for its height.
pub type Side = Int where 1 <= it <= 255

// `bits` has the dots row by row from the top left, starting at each byte's highest bit. The spare
// bits at its end are zeros, so there's only one way to store a picture.
pub data Shape { width: Side, height: Side, bits: List<u8> } where is_packed(width * height, bits)

pub fn packed_size(dot_count: Size) -> Size { (dot_count + 7) / 8 }

fn is_packed(dot_count: Size, bits: [u8]) -> Bool {
  bits.size == packed_size(dot_count)
    and (dot_count % 8 == 0 or (bits[bits.size - 1] & (0xFF >> (dot_count % 8))) == 0)
}

pub fn Shape.from_bits(width: Side, height: Side, bits: [u8]) -> Shape? {
  if is_packed(width * height, bits) { Shape { width, height, bits } } else { none }
}

// These are the bytes that a character file stores, and that marks and merged names are made from.
pub fn Shape.to_bytes(self) -> List<u8> { concat([[u8(@width), u8(@height)], @bits]) }

// Reads rows in which # is ink and . is paper. Returns none unless they make a rectangle.
pub fn Shape.from_rows(rows: [Str]) -> Shape? {
  claim never panics
  claim if result is some(shape) { shape.is_drawn_by(rows) }
  claim every drawn: Shape {
    if drawn.is_drawn_by(rows) { result == drawn }
  }

  width = try Side.of((try rows.first()).size)
  height = try Side.of(rows.size)
  var bits = List.filled(packed_size(width * height), u8(0))
  for y, row in rows {
    invariant is_blank_from(bits, y * width)

    if row.size != width { return none }
    for x, dot in row.bytes {
      invariant is_blank_from(bits, y * width + x)
      invariant every done in 0..y {
        has_row(bits, done * width, rows[done]) and rows[done].size == width
      }

      invariant has_row(bits, y * width, row.bytes[..x])

      at = y * width + x
      match dot {
        '#' => add_ink(edit bits, at)
        '.' => {}
        else => return none
      }
    }
  }

  shape = Shape { width, height, bits }
  prove every drawn: Shape {
    if drawn.is_drawn_by(rows) { shape == drawn }
  } by {
    one_shape_per_picture(shape, drawn, rows)
  }

  shape
}

fn add_ink(edit bits: List<u8>, at: Size) {
  proved require at / 8 < bits.size

  claim bits.size == old bits.size
  claim every other: Int {
    is_ink(bits, other) == (other == at or is_ink(old bits, other))
  }

  bits[at / 8] |= 0x80 >> (at % 8)
}

pub fn Shape.has_ink(self, x: Int, y: Int) -> Bool {
  require 0 <= x < @width, 0 <= y < @height

  at = y * @width + x
  (@bits[at / 8] & (0x80 >> (at % 8))) != 0
}

// Draws the shape as `from_rows` reads it.
pub fn Shape.rows(self) -> List<Text> {
  claim @is_drawn_by(result)

  List.filled_by(@height, y => {
    var row = ""
    for x in 0..@width {
      row.push(if @has_ink(x, y) { '#' } else { '.' })
    }

    row
  })
}

// ## What the claims mean

// Whether `rows` have # for each of the shape's dots of ink, and . for each of its other dots.
pub spec fn Shape.is_drawn_by(self, rows: [[u8]]) -> Bool {
  rows.size == @height
    and every y, row in rows { row.size == @width and has_row(@bits, y * @width, row) }
}

spec fn has_row(bits: [u8], start: Int, row: [u8]) -> Bool {
  every x, dot in row {
    dot == if is_ink(bits, start + x) { '#' } else { '.' }
  }
}

spec fn is_ink(bits: [u8], at: Int) -> Bool {
  0 <= at < 8 * bits.size and is_bit_set(bits[at / 8], at % 8)
}

spec fn is_bit_set(byte: u8, from_top: Int) -> Bool {
  0 <= from_top < 8 and (byte & (u8(0x80) >> from_top)) != 0
}

spec fn is_blank_from(bits: [u8], start: Int) -> Bool {
  every at in start..8 * bits.size { not is_ink(bits, at) }
}
