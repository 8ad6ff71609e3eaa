// A shape's mark names it in a reviewer's decisions, whichever office or code has it.
import codec
import sha256
import ./shapes { Shape }

pub type Mark = Text where it.size == 12 and it.bytes.all(digit => digit is '0'..='9' | 'a'..='f')

// A mark is short enough that two bitmaps can have the same one.
pub fn of(shape: Shape) -> Mark {
  claim never panics
  claim terminates

  digest = sha256.sha256(concat([[u8(shape.width), u8(shape.height)], shape.bits]))
  Mark(codec.hex(digest[..6]))
}
