// A shape's mark names it in a reviewer's decisions, whichever office or code has it.
import sha256
import ./fingerprints { Fingerprint }
import ./shapes { Shape }

pub type Mark = Fingerprint

// A mark is short enough that two bitmaps can have the same one.
pub fn of(shape: Shape) -> Mark {
  claim never panics
  claim terminates

  fingerprints.of(sha256.sha256(shape.to_bytes()))
}
