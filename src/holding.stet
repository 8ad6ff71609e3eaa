// Says why a document has to be held back.
import system
import ./characters { CharacterSet, Name }
import ./codes { Code }
import ./documents { Document }
import ./framing

pub type Hold = unknown_codes(List<Code>) | other_set(Name) | unreadable(framing.Damage)

pub Hold is Shown {
  fn text(self) -> Text {
    match self {
      :unknown_codes(unknown) => "no shape is known for {unknown.map(c => codes.hex(c)).join(", ")}"
      :other_set(name) => "it was written with the characters of {name}"
      :unreadable(damage) => "{damage}"
    }
  }
}

// Returns none if a merge would rewrite this file. `path` is spelled as a listing spells it.
pub fn reason_for(office: CharacterSet, path: Str, file: [u8]) -> Hold? {
  claim (result is none)
    == (documents.decode(file) returns document
      and can_rewrite(office, system.raw_name_bytes(path), document))

  document = read_own(office, file) catch hold { return hold }
  unknown = unknown_codes(office, system.raw_name_bytes(path), document)
  if unknown.is_empty() { none } else { Hold.unknown_codes(unknown) }
}

// Fails with a Hold unless the file is a document that was written with the office's characters.
pub fn read_own(office: CharacterSet, file: [u8]) -> Document {
  document = documents.decode(file) catch damage { fail Hold.unreadable(damage) }

  // Another set's codes mean other shapes. This also stops a document from being rewritten twice.
  if document.set_name != office.name { fail Hold.other_set(document.set_name) }
  document
}

// Lists each one once, in the order that they first appear, starting with the path's.
pub fn unknown_codes(office: CharacterSet, path: [u8], document: Document) -> List<Code> {
  claim result.is_empty()
    == (can_draw_path(office, path)
      and every record in document.records { can_draw(office, record) })

  var unknown = Set<Code>()
  texts = document.texts(path)
  for at, text in texts {
    invariant unknown.is_empty() == every done in texts[..at] { can_draw(office, done) }

    add_unknown_codes(edit unknown, office, text)
  }

  unknown.keys()
}

fn add_unknown_codes(edit unknown: Set<Code>, office: CharacterSet, text: Str) {
  claim unknown.is_empty() == ((old unknown).is_empty() and can_draw(office, text))

  for c in text.chars {
    if Code.of(c) is some(code) and not office.characters.has(code) { unknown.add(code) }
  }
}

// ## What the claims mean

pub spec fn can_rewrite(office: CharacterSet, path: [u8], document: Document) -> Bool {
  document.set_name == office.name
    and can_draw_path(office, path)
    and every record in document.records { can_draw(office, record) }
}

pub spec fn can_draw_path(office: CharacterSet, path: [u8]) -> Bool {
  every name in path.parts('/') {
    if name.utf8() is some(text) { can_draw(office, text) }
  }
}

pub spec fn can_draw(office: CharacterSet, record: Str) -> Bool {
  every c in record.char_list() {
    if Code.of(c) is some(code) { office.characters.has(code) }
  }
}
