// A short hash that a person can copy. Shapes' marks and merged names are made of these.
import codec

pub type Fingerprint = Text
  where it.size == 12 and it.bytes.all(digit => digit is '0'..='9' | 'a'..='f')

// Takes the start of a SHA-256 digest.
pub fn of(digest: [u8; 32]) -> Fingerprint { Fingerprint(codec.hex(digest[..6])) }
