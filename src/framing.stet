// What both kinds of binary file have in common: a tag, a body, and a checksum of those two.
import crc
import cursor
import leb128

// A tag's last byte is the version of its format.
pub table Kind | tag: u32 {
  characters   | 0x474A4331  // GJC1
  document     | 0x474A4431  // GJD1
}

pub table Damage | message: Str {
  not_ours       | "it's neither a character file nor a document"
  not_characters | "it isn't a character file"
  not_document   | "it isn't a document"
  checksum       | "it's damaged: its checksum is wrong"
  length         | "it's damaged: its lengths don't match its size"
  text           | "it's damaged: a text isn't UTF-8"
  name           | "it's damaged: the office's name is invalid"
  code           | "it's damaged: a code isn't private"
  range          | "it's damaged: a range is invalid"
  shape          | "it's damaged: a bitmap is invalid"
  reading        | "it's damaged: a reading is invalid"
}

pub Damage is Shown {
  fn text(self) -> Text { @message }
}

pub fn Kind.is_kind_of(self, file: [u8]) -> Bool { file.be32(0) == @tag }

pub fn wrap(kind: Kind, body: [u8]) -> List<u8> {
  var file = List<u8>()
  file.put_be32(kind.tag)
  file.extend(body)
  file.put_be32(crc.crc32(0, file))
  file
}

// Returns the file's body.
pub fn unwrap(kind: Kind, file: [u8]) -> [u8] {
  if not kind.is_kind_of(file) {
    fail match kind {
      :characters => Damage.not_characters
      :document => Damage.not_document
    }
  }

  end = file.size - 4
  if end < 4 or file.be32(end) != crc.crc32(0, file[..end]) { fail Damage.checksum }
  file[4..end]
}

pub fn put_text(edit out: List<u8>, text: Str) { cursor.put_length_prefixed(edit out, text.bytes) }

pub fn read_text(edit input: cursor.Cursor) -> Text {
  copy (input.length_prefixed().utf8() else fail Damage.text)
}

pub fn put_texts(edit out: List<u8>, texts: [Text]) {
  leb128.put(edit out, u64(texts.size))
  for text in texts { put_text(edit out, text) }
}

pub fn read_texts(edit input: cursor.Cursor) -> List<Text> {
  count = input.varint_size()
  var found = List<Text>()
  for _ in 0..count { found.push(read_text(edit input)) }
  found
}
