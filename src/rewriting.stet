// Rewrites an office's documents with the merged codes.
import system
import unicode
import ./characters { CharacterSet }
import ./codes { Code }
import ./documents { Document }
import ./holding { Hold, can_draw, can_draw_path, can_rewrite }
import ./merging { Merged }

// The merged code for each of one office's codes.
// - Rule 2: a new code has its character's very shape, so only identical shapes share one.
pub type Renumbering {
  pub readonly office: read CharacterSet,
  pub readonly merged: read CharacterSet,
  pub readonly new_codes: Map<Code, Code>,
}
  claim every code, character in @office.characters {
    @new_codes.get(code) is some(new_code) and @merged.shape_of(new_code) == character.shape
  }

  claim every code, _ in @new_codes { @office.characters.has(code) }
  claim every code, character in @office.characters {
    if @merged.shape_of(code) == character.shape { @new_codes.get(code) == code }
  }

// Whether `after`, drawn with the merged characters, looks just as `before` does with the office's.
spec fn looks_same(office: CharacterSet, before: Char, merged: CharacterSet, after: Char) -> Bool {
  code = Code.of(before) else return after == before
  Code.of(after) is some(new_code)
    and office.shape_of(code) is some(shape)
    and merged.shape_of(new_code) == shape
}

spec fn reads_same(office: CharacterSet, before: Str, merged: CharacterSet, after: Str) -> Bool {
  (old_chars, new_chars) = (before.char_list(), after.char_list())
  old_chars.size == new_chars.size
    and every at in 0..old_chars.size { looks_same(office, old_chars[at], merged, new_chars[at]) }
}

// Whether `after` is written for the merged characters, and each of its records looks just as it
// does in `before`.
pub spec fn shows_same(
  office: CharacterSet,
  before: Document,
  merged: CharacterSet,
  after: Document,
) -> Bool {
  after.set_name == merged.name
    and after.records.size == before.records.size
    and every at in 0..before.records.size {
      reads_same(office, before.records[at], merged, after.records[at])
    }
}

// Whether each folder's name and the file's look in `after` just as they do in `before`.
pub spec fn path_reads_same(
  office: CharacterSet,
  before: [u8],
  merged: CharacterSet,
  after: [u8],
) -> Bool {
  (old_names, new_names) = (before.parts('/'), after.parts('/'))
  old_names.size == new_names.size and every at in 0..old_names.size {
    name_reads_same(office, old_names[at], merged, new_names[at])
  }
}

spec fn name_reads_same(
  office: CharacterSet,
  before: [u8],
  merged: CharacterSet,
  after: [u8],
) -> Bool {
  old_text = before.utf8() else return after == before
  after.utf8() is some(new_text) and reads_same(office, old_text, merged, new_text)
}

pub fn Renumbering.new(office: CharacterSet, merged: Merged) -> Renumbering {
  proved require merging.includes(merged, office)

  claim never panics
  claim identical(result.office, office) and identical(result.merged, merged.set)

  var new_codes = Map<Code, Code>()
  for code, character in office.characters {
    new_codes[code] = merged.code_for(character.shape, code) else panic("a merge keeps every shape")
  }

  Renumbering { office, merged: merged.set, new_codes }
}

// Returns a document's new path and its new file. Both paths are spelled as a listing spells them,
// which uses private codes for the bytes that aren't UTF-8. So only their raw bytes tell the codes.
pub fn Renumbering.rewrite_file(self, path: Str, file: [u8]) -> (Text, List<u8>) {
  spec old_path = system.raw_name_bytes(path)
  claim if succeeds {
    result.1 == documents.encode(@rewrite(old_path, documents.decode(file)).1)
  }

  claim if documents.decode(file) returns document {
    succeeds == can_rewrite(@office, old_path, document)
  }

  claim if succeeds {
    documents.decode(file) returns original
      and documents.decode(result.1) returns rewritten
      and shows_same(@office, original, @merged, rewritten)
      and if merging.preserves_codes(@office, @merged) { rewritten.records == original.records }
  }

  claim if succeeds {
    path_reads_same(@office, old_path, @merged, system.raw_name_bytes(result.0))
      and if merging.preserves_codes(@office, @merged) {
        system.raw_name_bytes(result.0) == old_path
      }
  }

  document = holding.read_own(@office, file)
  (new_path, rewritten) = @rewrite(system.raw_name_bytes(path), document)
  (system.decode_file_name(new_path), documents.encode(rewritten))
}

fn Renumbering.rewrite(self, path: [u8], document: Document) -> (List<u8>, Document) {
  proved require document.set_name == @office.name

  claim succeeds == can_rewrite(@office, path, document)
  claim if succeeds { path_reads_same(@office, path, @merged, result.0) }
  claim if succeeds { shows_same(@office, document, @merged, result.1) }
  claim if succeeds and merging.preserves_codes(@office, @merged) {
    result.0 == path and result.1.records == document.records
  }

  new_path =
    @rewrite_path(path) else fail Hold.unknown_codes(holding.unknown_codes(@office, path, document))
  var records = List<Text>()
  for record in document.records {
    new_record = @rewrite_record(record)
      else fail Hold.unknown_codes(holding.unknown_codes(@office, path, document))
    records.push(new_record)
  }

  (new_path, Document { set_name: @merged.name, records })
}

fn Renumbering.rewrite_path(self, path: [u8]) -> List<u8>? {
  claim (result is not none) == can_draw_path(@office, path)
  claim if result is some(new_path) { path_reads_same(@office, path, @merged, new_path) }
  claim if result is some(new_path) and merging.preserves_codes(@office, @merged) {
    new_path == path
  }

  var new_names = List<List<u8>>()
  names = path.split('/').list()
  for at, name in names {
    invariant new_names.size == at
    invariant every done in 0..at {
      name_reads_same(@office, names[done], @merged, new_names[done])
    }

    invariant every new_name in new_names { not new_name.has('/') }
    invariant if merging.preserves_codes(@office, @merged) { new_names == names[..at] }

    new_names.push(try @rewrite_name(name))
  }

  proof parts_rejoin(path, names, "/".bytes)
  new_names.join("/".bytes)
}

fn Renumbering.rewrite_name(self, name: [u8]) -> List<u8>? {
  claim (result is none) == (name.utf8() is some(text) and not can_draw(@office, text))
  claim if result is some(new_name) { name_reads_same(@office, name, @merged, new_name) }
  claim if result is some(new_name) and not name.has('/') { not new_name.has('/') }
  claim if result is some(new_name) and merging.preserves_codes(@office, @merged) {
    new_name == name
  }

  text = name.utf8() else return name
  (try @rewrite_record(text)).into_bytes()
}

fn Renumbering.rewrite_record(self, record: Str) -> Text? {
  claim (result is not none) == can_draw(@office, record)
  claim if result is some(text) { reads_same(@office, record, @merged, text) }
  claim if result is some(text) and merging.preserves_codes(@office, @merged) { text == record }
  claim if result is some(text) and text.has('/') { record.has('/') }

  var rewritten = ""
  chars = record.char_list()
  spec var written = List<Char>()
  for at, c in chars {
    invariant written.size == at and utf8_chars(rewritten) == written.map(each => Int(u32(each)))
    invariant every done in 0..at { looks_same(@office, chars[done], @merged, written[done]) }
    invariant if merging.preserves_codes(@office, @merged) { written == chars[..at] }
    invariant if rewritten.has('/') { chars.has('/') }

    after = try @rewrite_char(c)
    proof utf8_push(rewritten, Int(after))
    rewritten.push_char(after)
    spec written = written + [after]
  }

  proof unicode.utf8_round_trips_text(record)
  proof unicode.utf8_round_trips_text(rewritten)
  proof slash_is_a_byte(record)
  rewritten
}

proof fn slash_is_a_byte(text: [u8]) {
  claim if utf8_chars(text).has('/') { text.has('/') }

  if text.size > 0 and utf8_whole(text, 0) { slash_is_a_byte(text[utf8_width(text[0])..]) }
}

fn Renumbering.rewrite_char(self, c: Char) -> Char? {
  claim (result is none) == (Code.of(c) is some(code) and not @office.characters.has(code))
  claim if result is some(after) { looks_same(@office, c, @merged, after) }
  claim if result is some(after) and merging.preserves_codes(@office, @merged) { after == c }

  code = Code.of(c) else return c
  Char(try @new_codes.get(code))
}

// Adds a rewritten document's uses of the codes that `uses` has. It takes the old path and file.
pub fn count_uses(edit uses: Map<Code, Int>, path: Str, file: [u8]) {
  claim every code: Code { uses.has(code) == (old uses).has(code) }

  if uses.is_empty() { return }

  document = documents.decode(file) catch _ { panic("a file that was rewritten is a document") }
  old_path = system.raw_name_bytes(path)
  for text in document.texts(old_path) {
    for c in text.chars {
      code = Code.of(c) else continue
      if edit uses.get(code) is some(count) { count += 1 }
    }
  }
}
