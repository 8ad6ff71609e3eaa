// Rewrites an office's documents with the merged codes, or says why one has to be held back.
import ./characters { CharacterSet, Name }
import ./codes { Code }
import ./documents { Document }
import ./framing
import ./merging { Merged }

// The merged code for each of one office's codes.
pub type Renumbering {
  pub readonly office: read CharacterSet,
  pub readonly merged: read CharacterSet,
  pub readonly new_codes: Map<Code, Code>,
}

// Why a document is held back.
pub type Hold = unknown_codes(List<Code>) | other_set(Name) | unreadable(framing.Damage)

pub Hold is Shown {
  fn text(self) -> Text {
    match self {
      :unknown_codes(unknown) => "no shape is known for {unknown.map(c => codes.hex(c)).join(", ")}"
      :other_set(name) => "it was written with the characters of {name}"
      :unreadable(damage) => "{damage}"
    }
  }
}

// `office` has to be one of those that were merged.
pub fn Renumbering.new(office: CharacterSet, merged: Merged) -> Renumbering {
  var new_codes = Map<Code, Code>()
  for code, character in office.characters {
    new_codes[code] = merged.code_for(character.shape, code) else panic("a merge keeps every shape")
  }

  Renumbering { office, merged: merged.set, new_codes }
}

pub fn Renumbering.rewrite_file(self, file: [u8]) -> List<u8> {
  document = documents.decode(file) catch damage { fail Hold.unreadable(damage) }
  documents.encode(@rewrite(document))
}

pub fn Renumbering.rewrite(self, document: Document) -> Document {
  // Another set's codes mean other shapes. This also stops a document from being rewritten twice.
  if document.set_name != @office.name { fail Hold.other_set(document.set_name) }

  var records = List<Text>()
  for record in document.records {
    records.push(@rewrite_record(record) else fail Hold.unknown_codes(@unknown_codes(document)))
  }

  Document { set_name: @merged.name, records }
}

fn Renumbering.rewrite_record(self, record: Str) -> Text? {
  var rewritten = ""
  for c in record.chars { rewritten.push_char(try @rewrite_char(c)) }
  rewritten
}

fn Renumbering.rewrite_char(self, c: Char) -> Char? {
  code = Code.of(c) else return c
  Char(try @new_codes.get(code))
}

// Lists each one once, in the order that they first appear.
fn Renumbering.unknown_codes(self, document: Document) -> List<Code> {
  var unknown = Set<Code>()
  for record in document.records {
    for c in record.chars {
      if Code.of(c) is some(code) and not @new_codes.has(code) { unknown.add(code) }
    }
  }

  unknown.keys()
}
