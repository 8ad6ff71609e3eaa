// What both kinds of binary file have in common: a tag, a body, and a checksum of those two.
import crc
import cursor
import leb128

// A tag's last byte is the version of its format.
pub table Kind | tag: u32 {
  characters   | 0x474A4331  // GJC1
  document     | 0x474A4431  // GJD1
}

pub table Damage | message: Str {
  not_ours       | "it's neither a character file nor a document"
  not_characters | "it isn't a character file"
  not_document   | "it isn't a document"
  checksum       | "it's damaged: its checksum is wrong"
  length         | "it's damaged: its lengths don't match its size"
  text           | "it's damaged: a text isn't UTF-8"
  name           | "it's damaged: the office's name is invalid"
  code           | "it's damaged: a code isn't private"
  range          | "it's damaged: a range is invalid"
  shape          | "it's damaged: a bitmap is invalid"
  reading        | "it's damaged: a reading is invalid"
}

pub Damage is Shown {
  fn text(self) -> Text { @message }
}

pub fn Kind.is_kind_of(self, file: [u8]) -> Bool { file.be32(0) == @tag }

pub spec fn wrapped(kind: Kind, body: [u8]) -> List<u8> {
  checked = big_endian_bytes(Int(kind.tag), 4) + body
  checked + big_endian_bytes(Int(crc.crc32_of(0, checked)), 4)
}

pub fn wrap(kind: Kind, body: [u8]) -> List<u8> {
  claim result == wrapped(kind, body)

  var file = List<u8>()
  file.put_be32(kind.tag)
  file.extend(body)
  file.put_be32(crc.crc32(0, file))
  file
}

// Returns the file's body.
pub fn unwrap(kind: Kind, file: [u8]) -> [u8] {
  claim every body: List<u8> {
    if file == wrapped(kind, body) { succeeds and result == body }
  }

  claim if succeeds { is_intact(file) }

  if not kind.is_kind_of(file) {
    fail match kind {
      :characters => Damage.not_characters
      :document => Damage.not_document
    }
  }

  if not is_intact(file) { fail Damage.checksum }
  file[4..file.size - 4]
}

pub fn is_intact(file: [u8]) -> Bool {
  end = file.size - 4
  end >= 4 and file.be32(end) == crc.crc32(0, file[..end])
}

// Rule 6: changing any one byte of a good file makes it a bad one.
pub proof fn damage_shows(good: [u8], changed: [u8], at: Size) {
  require at < good.size, changed.size == good.size, changed[at] != good[at]
  require changed == good.with_item_at(at, changed[at])
  require is_intact(good)

  claim not is_intact(changed)

  if at < good.size - 4 {
    crc.crc32_shows_change(0, good[..good.size - 4], at, changed[at])
  }
}

pub spec fn text_bytes(text: Str) -> List<u8> { leb128.encoding(text.size) + text.bytes }

pub fn put_text(edit out: List<u8>, text: Str) {
  claim out == old out + text_bytes(text)

  cursor.put_length_prefixed(edit out, text.bytes)
}

pub fn read_text(edit input: cursor.Cursor) -> Text {
  claim every text: Text {
    if (old input.rest).starts_with(text_bytes(text)) {
      succeeds and result == text and old input.rest == text_bytes(text) + input.rest
    }
  }

  copy (input.length_prefixed().utf8() else fail Damage.text)
}

pub spec fn texts_bytes(texts: [Text]) -> List<u8> {
  leb128.encoding(texts.size) + texts.flat_map(text => text_bytes(text))
}

pub fn put_texts(edit out: List<u8>, texts: [Text]) {
  claim out == old out + texts_bytes(texts)

  leb128.put(edit out, u64(texts.size))
  for at, text in texts {
    invariant out
      == old out + leb128.encoding(texts.size) + texts[..at].flat_map(each => text_bytes(each))

    put_text(edit out, text)
  }
}

pub fn read_texts(edit input: cursor.Cursor) -> List<Text> {
  claim every texts: List<Text> {
    if (old input.rest).starts_with(texts_bytes(texts)) {
      succeeds and result == texts and old input.rest == texts_bytes(texts) + input.rest
    }
  }

  count = input.varint_size()
  var found = List<Text>()
  for at in 0..count {
    invariant found.size + input.rest.size <= old input.rest.size
    invariant every texts: List<Text> {
      if (old input.rest).starts_with(texts_bytes(texts)) {
        count == texts.size
          and found == texts[..at]
          and old input.rest
            == leb128.encoding(count) + texts[..at].flat_map(text => text_bytes(text)) + input.rest
      }
    }

    found.push(read_text(edit input))
  }

  found
}
