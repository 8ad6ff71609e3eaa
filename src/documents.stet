// A document, and its binary file. README.md has the layout.
import cursor
import ./characters { Name }
import ./framing { Damage }

// `set_name` names the set of characters that gives this document's private codes their shapes.
pub data Document { set_name: Name, records: List<Text> }

// Returns each text that may have private codes: the names in the document's path, and then its
// records. A name that isn't UTF-8 has none.
pub fn Document.texts(self, path: [u8]) -> List<Str> {
  path.split('/').list().filter_map(name => name.utf8()) + @records.map(record => record[..])
}

pub proof fn reads_back(document: Document) { claim decode(encode(document)) == document }

spec fn body_bytes(document: Document) -> List<u8> {
  framing.text_bytes(document.set_name) + framing.texts_bytes(document.records)
}

pub fn encode(document: Document) -> List<u8> {
  claim result == framing.wrapped(:document, body_bytes(document))

  var body = List<u8>()
  framing.put_text(edit body, document.set_name)
  framing.put_texts(edit body, document.records)
  framing.wrap(:document, body)
}

pub fn decode(file: [u8]) -> Document {
  claim never panics
  claim terminates
  claim if succeeds { framing.is_intact(file) }
  claim every saved: Document {
    if file == framing.wrapped(:document, body_bytes(saved)) { succeeds and result == saved }
  }

  var input = cursor.new(framing.unwrap(:document, file))
  document = read_document(edit input) catch cursor.Error(_) { fail Damage.length }
  if not input.is_at_end() { fail Damage.length }
  document
}

fn read_document(edit input: cursor.Cursor) -> Document {
  claim every saved: Document {
    if old input.rest == body_bytes(saved) { succeeds and result == saved and input.rest.size == 0 }
  }

  set_name = Name.of(framing.read_text(edit input)) else fail Damage.name
  Document { set_name, records: framing.read_texts(edit input) }
}
