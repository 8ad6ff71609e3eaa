// Lemmas about how dots are packed into bytes.
part of shapes

// Two shapes that look the same, dot for dot, are `==`.
pub proof fn one_shape_per_picture(a: Shape, b: Shape, rows: [[u8]]) {
  require a.is_drawn_by(rows), b.is_drawn_by(rows)

  claim a == b

  prove a.width == b.width and rows[0].size == a.width

  spare_bits_are_blank(a.width * a.height, a.bits)
  spare_bits_are_blank(b.width * b.height, b.bits)
  prove every at in 0..a.width * a.height { is_ink(a.bits, at) == is_ink(b.bits, at) } by {
    prove 0 <= at / a.width < a.height
    prove (rows[at / a.width][at % a.width] == '#') == is_ink(a.bits, at)
    prove (rows[at / a.width][at % a.width] == '#') == is_ink(b.bits, at)
  }

  prove every i in 0..a.bits.size { a.bits[i] == b.bits[i] } by {
    prove every k in 0..8 { is_bit_set(a.bits[i], k) == is_bit_set(b.bits[i], k) } by {
      prove is_ink(a.bits, 8 * i + k) == is_ink(b.bits, 8 * i + k)
    }

    same_bits(a.bits[i], b.bits[i])
  }
}

proof fn same_bits(a: u8, b: u8) {
  require every k in 0..8 { is_bit_set(a, k) == is_bit_set(b, k) }

  claim a == b
}

proof fn spare_bits_are_blank(dot_count: Size, bits: [u8]) {
  require dot_count <= 255 * 255, bits.size == packed_size(dot_count)

  claim is_packed(dot_count, bits) == is_blank_from(bits, dot_count)

  if dot_count % 8 != 0 {
    low_bits_are_clear(bits[bits.size - 1], dot_count % 8)
    prove every k in 0..8 {
      is_bit_set(bits[bits.size - 1], k) == is_ink(bits, 8 * (bits.size - 1) + k)
    }
  }
}

proof fn low_bits_are_clear(byte: u8, count: Int) {
  require 0 <= count < 8

  claim ((byte & (u8(0xFF) >> count)) == 0)
    == every k in 0..8 { k < count or not is_bit_set(byte, k) }
}
