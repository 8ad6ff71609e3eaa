// A character's bitmap. Two shapes are `==` exactly when they have the same size and the same dots.

// A character file has one byte for a shape's width, and one for its height.
pub type Side = Int where 1 <= it <= 255

// `bits` has the dots row by row from the top left, starting at each byte's highest bit. The spare
// bits at its end are zeros, so there's only one way to store a picture.
pub data Shape { width: Side, height: Side, bits: List<u8> } where is_packed(width * height, bits)

pub fn packed_size(dot_count: Size) -> Size { (dot_count + 7) / 8 }

fn is_packed(dot_count: Size, bits: [u8]) -> Bool {
  bits.size == packed_size(dot_count)
    and (dot_count % 8 == 0 or (bits[bits.size - 1] & (0xFF >> (dot_count % 8))) == 0)
}

pub fn Shape.from_bits(width: Side, height: Side, bits: [u8]) -> Shape? {
  if is_packed(width * height, bits) { Shape { width, height, bits } } else { none }
}

// Reads rows in which # is ink and . is paper. Returns none unless they make a rectangle.
pub fn Shape.from_rows(rows: [Str]) -> Shape? {
  width = try Side.of((try rows.first()).size)
  height = try Side.of(rows.size)
  var bits = List.filled(packed_size(width * height), u8(0))
  for y, row in rows {
    if row.size != width { return none }
    for x, dot in row.bytes {
      at = y * width + x
      match dot {
        '#' => bits[at / 8] |= 0x80 >> (at % 8)
        '.' => {}
        else => return none
      }
    }
  }

  Shape { width, height, bits }
}

pub fn Shape.has_ink(self, x: Int, y: Int) -> Bool {
  require 0 <= x < @width, 0 <= y < @height

  at = y * @width + x
  (@bits[at / 8] & (0x80 >> (at % 8))) != 0
}

// Draws the shape as `from_rows` reads it.
pub fn Shape.rows(self) -> List<Text> {
  List.filled_by(@height, y => {
    var row = ""
    for x in 0..@width {
      row.push(if @has_ink(x, y) { '#' } else { '.' })
    }

    row
  })
}
