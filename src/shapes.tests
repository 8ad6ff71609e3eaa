test "dots are packed from the highest bit, with no gap between rows" {
  expect Shape.from_rows(["#..", ".#.", "###"])
    == Shape { width: 3, height: 3, bits: [0b1000_1011, 0b1000_0000] }
}

test "rows read back as they were drawn" (drawn: [[Bool; 11]; 3]) {
  rows = drawn.map(row => row.map(has_ink => if has_ink { "#" } else { "." }).join(""))
  expect Shape.from_rows(rows.map(row => row[..]))?.rows() == rows
}

test "the same bits on another grid are another shape" {
  expect Shape.from_rows(["#.", ".."]) != Shape.from_rows(["#..."])
}

test "rows have to make a rectangle of dots" {
  expect Shape.from_rows([]) is none
  expect Shape.from_rows([""]) is none
  expect Shape.from_rows(["##", each("#", "###", "#x")]) is none
  expect Shape.from_rows(["#".repeat(255)]) is not none
  expect Shape.from_rows(["#".repeat(256)]) is none
}

test "bits have to fill the grid, and no more" {
  expect Shape.from_bits(3, 3, [0xFF, 0x80]) is not none
  expect Shape.from_bits(3, 3, [0xFF, 0xC0]) is none
  expect Shape.from_bits(3, 3, [0xFF]) is none
  expect Shape.from_bits(3, 3, [0xFF, 0x80, 0]) is none
}
