// A lemma about the lines of texts that are joined.
part of character_text

// Adding text after a bitmap leaves it as it was, unless that text starts with more dots. So does
// adding any lines before it.
pub proof fn joining_preserves_bitmaps(first: [u8], second: [u8]) {
  require ends_line(first), has_no_dots_first(second.line_list())

  claim every code: Code {
    every shape: Shape {
      if draws(first, code, shape) or draws(second, code, shape) {
        draws(first + second, code, shape)
      }
    }
  }
}
