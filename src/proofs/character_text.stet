// Lemmas about the lines of texts that are joined.
part of character_text

// Adding text after a bitmap leaves it as it was, unless that text starts with more dots. So does
// adding any lines before it.
pub proof fn joining_keeps_bitmaps(first: [u8], second: [u8]) {
  require ends_line(first), has_no_dots_first(second.line_list())

  claim every code: Code {
    every shape: Shape {
      if draws(first, code, shape) or draws(second, code, shape) {
        draws(first + second, code, shape)
      }
    }
  } by {
    joining_keeps_bitmap(first, second, code, shape)
  }
}

proof fn joining_keeps_bitmap(first: [u8], second: [u8], code: Code, shape: Shape) {
  require ends_line(first), has_no_dots_first(second.line_list())

  claim if draws(first, code, shape) or draws(second, code, shape) {
    draws(first + second, code, shape)
  }

  (above, below, all) = (first.line_list(), second.line_list(), (first + second).line_list())
  prove every at in 0..above.size {
    if starts_with_entry(above[at..], code, shape) { starts_with_entry(all[at..], code, shape) }
  } by {
    entry_stays(above[at..], below, code, shape)
  }
}

proof fn entry_stays(lines: [[u8]], more: [[u8]], code: Code, shape: Shape) {
  require starts_with_entry(lines, code, shape), has_no_dots_first(more)

  claim starts_with_entry(lines + more, code, shape)
}
