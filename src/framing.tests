// The checksum is the one that Python's zlib.crc32 gives.
test "a frame, worked by hand" {
  expect wrap(:document, "abc") == concat(["GJD1abc", u32(0x9D82441E).be_bytes()])
}

test "a file of the other kind is refused" {
  expect unwrap(:characters, wrap(:document, "abc")) fails Damage.not_characters
  expect unwrap(:document, wrap(:characters, "abc")) fails Damage.not_document
}

test "a file that's cut short is refused" {
  file = wrap(:document, "abc")
  expect unwrap(:document, file[..each(0..file.size)]) fails _
}

test "a file with any one bit changed is refused" {
  var file = wrap(:document, "abc")
  file[each(0..file.size)] ^= 1 << each(0..8)
  expect unwrap(:document, file) fails _
}
