// Lemmas about how dots are packed into bytes.
part of shapes

// Two shapes that look the same, dot for dot, are `==`.
pub proof fn one_shape_per_picture(a: Shape, b: Shape, rows: [[u8]]) {
  require a.is_drawn_by(rows), b.is_drawn_by(rows)

  claim a == b

  // They have one size, and neither has ink in its spare bits.
  prove a.width == b.width and rows[0].size == a.width

  // Each other bit is a dot in some row, so their bytes are equal too.
  prove every at in 0..a.width * a.height { is_ink(a.bits, at) == is_ink(b.bits, at) } by {
    prove (rows[at / a.width][at % a.width] == '#') == is_ink(a.bits, at)
  }

  prove every i in 0..a.bits.size { a.bits[i] == b.bits[i] } by {
    prove every k in 0..8 { is_bit_set(a.bits[i], k) == is_bit_set(b.bits[i], k) }
  }
}
