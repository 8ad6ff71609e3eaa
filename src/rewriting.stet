// Rewrites an office's documents with the merged codes, or says why one has to be held back.
import unicode
import ./characters { CharacterSet, Name }
import ./codes { Code }
import ./documents { Document }
import ./framing
import ./merging { Merged }

// The merged code for each of one office's codes.
pub type Renumbering {
  pub readonly office: read CharacterSet,
  pub readonly merged: read CharacterSet,
  pub readonly new_codes: Map<Code, Code>,
}
  claim every code, character in @office.characters {
    @new_codes.get(code) is some(new_code) and @merged.shape_of(new_code) == character.shape
  }

  claim every code, _ in @new_codes { @office.characters.has(code) }
  claim every code, character in @office.characters {
    if @merged.shape_of(code) == character.shape { @new_codes.get(code) == code }
  }

// Whether `after`, drawn with the merged characters, looks just as `before` does with the office's.
spec fn looks_same(office: CharacterSet, before: Char, merged: CharacterSet, after: Char) -> Bool {
  code = Code.of(before) else return after == before
  Code.of(after) is some(new_code)
    and office.shape_of(code) is some(shape)
    and merged.shape_of(new_code) == shape
}

spec fn reads_same(office: CharacterSet, before: Str, merged: CharacterSet, after: Str) -> Bool {
  (old_chars, new_chars) = (before.char_list(), after.char_list())
  old_chars.size == new_chars.size
    and every at in 0..old_chars.size { looks_same(office, old_chars[at], merged, new_chars[at]) }
}

// Whether `after` is written for the merged characters, and each of its records looks just as it
// does in `before`.
pub spec fn shows_same(
  office: CharacterSet,
  before: Document,
  merged: CharacterSet,
  after: Document,
) -> Bool {
  after.set_name == merged.name
    and after.records.size == before.records.size
    and every at in 0..before.records.size {
      reads_same(office, before.records[at], merged, after.records[at])
    }
}

pub spec fn can_rewrite(office: CharacterSet, document: Document) -> Bool {
  document.set_name == office.name and every record in document.records { can_draw(office, record) }
}

spec fn can_draw(office: CharacterSet, record: Str) -> Bool {
  every c in record.char_list() {
    if Code.of(c) is some(code) { office.characters.has(code) }
  }
}

// Why a document is held back.
pub type Hold = unknown_codes(List<Code>) | other_set(Name) | unreadable(framing.Damage)

pub Hold is Shown {
  fn text(self) -> Text {
    match self {
      :unknown_codes(unknown) => "no shape is known for {unknown.map(c => codes.hex(c)).join(", ")}"
      :other_set(name) => "it was written with the characters of {name}"
      :unreadable(damage) => "{damage}"
    }
  }
}

pub fn Renumbering.new(office: CharacterSet, merged: Merged) -> Renumbering {
  proved require merging.includes(merged, office)

  claim never panics
  claim identical(result.office, office) and identical(result.merged, merged.set)

  var new_codes = Map<Code, Code>()
  for code, character in office.characters {
    new_codes[code] = merged.code_for(character.shape, code) else panic("a merge keeps every shape")
  }

  Renumbering { office, merged: merged.set, new_codes }
}

// For asking about the documents of an office that isn't being merged.
pub fn Renumbering.unchanged(office: CharacterSet) -> Renumbering {
  var new_codes = Map<Code, Code>()
  for code, _ in office.characters { new_codes[code] = code }
  Renumbering { office, merged: office, new_codes }
}

pub fn Renumbering.hold_for(self, file: [u8]) -> Hold? {
  _ = @rewrite_file(file) catch hold { return hold }
  none
}

pub fn Renumbering.rewrite_file(self, file: [u8]) -> List<u8> {
  claim if succeeds { result == documents.encode(@rewrite(documents.decode(file))) }
  claim if documents.decode(file) returns document { succeeds == can_rewrite(@office, document) }
  claim if succeeds {
    documents.decode(file) returns original
      and documents.decode(result) returns rewritten
      and shows_same(@office, original, @merged, rewritten)
      and if merging.keeps_head(@office, @merged) { rewritten.records == original.records }
  }

  document = documents.decode(file) catch damage { fail Hold.unreadable(damage) }
  documents.encode(@rewrite(document))
}

pub fn Renumbering.rewrite(self, document: Document) -> Document {
  claim succeeds == can_rewrite(@office, document)
  claim if succeeds { shows_same(@office, document, @merged, result) }
  claim if succeeds and merging.keeps_head(@office, @merged) { result.records == document.records }

  // Another set's codes mean other shapes. This also stops a document from being rewritten twice.
  if document.set_name != @office.name { fail Hold.other_set(document.set_name) }

  var records = List<Text>()
  for record in document.records {
    records.push(@rewrite_record(record) else fail Hold.unknown_codes(@unknown_codes(document)))
  }

  Document { set_name: @merged.name, records }
}

fn Renumbering.rewrite_record(self, record: Str) -> Text? {
  claim (result is not none) == can_draw(@office, record)
  claim if result is some(text) { reads_same(@office, record, @merged, text) }
  claim if result is some(text) and merging.keeps_head(@office, @merged) { text == record }

  var rewritten = ""
  chars = record.char_list()
  spec var written = List<Char>()
  for at, c in chars {
    invariant written.size == at and utf8_chars(rewritten) == written.map(each => Int(u32(each)))
    invariant every done in 0..at { looks_same(@office, chars[done], @merged, written[done]) }
    invariant if merging.keeps_head(@office, @merged) { written == chars[..at] }

    after = try @rewrite_char(c)
    proof utf8_push(rewritten, Int(after))
    rewritten.push_char(after)
    spec written = written + [after]
  }

  proof unicode.utf8_round_trips_text(record)
  proof unicode.utf8_round_trips_text(rewritten)
  rewritten
}

fn Renumbering.rewrite_char(self, c: Char) -> Char? {
  claim (result is none) == (Code.of(c) is some(code) and not @office.characters.has(code))
  claim if result is some(after) { looks_same(@office, c, @merged, after) }
  claim if result is some(after) and merging.keeps_head(@office, @merged) { after == c }

  code = Code.of(c) else return c
  Char(try @new_codes.get(code))
}

// Lists each one once, in the order that they first appear.
fn Renumbering.unknown_codes(self, document: Document) -> List<Code> {
  var unknown = Set<Code>()
  for record in document.records {
    for c in record.chars {
      if Code.of(c) is some(code) and not @new_codes.has(code) { unknown.add(code) }
    }
  }

  unknown.keys()
}
