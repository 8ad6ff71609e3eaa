import ./character_text
import ./characters { Name }
import ./samples { Drawing, SampleCode, drawn, set_of }

const tokyo = "characters tokyo\nrange E000-E001\nrange F0000-F0001\ncode E000\n#.\ncode E001\n.#"
const osaka = "characters osaka\nrange E000-E0FF\ncode E000\n.#\ncode E002\n##\ncode E003\n#."

// Rewrites a document as one of Osaka's.
fn rewritten(set_name: Name, records: List<Text>) -> List<Text> {
  office = character_text.parse(osaka)
  merged = merging.merge(character_text.parse(tokyo), [office])
  file = documents.encode(Document { set_name, records })
  (_, output) = Renumbering.new(office, merged).rewrite_file("a", file)
  documents.decode(output).records
}

test "each code is replaced once, and standard characters stay" {
  expect rewritten("osaka", ["\u{E003}\u{E000}橋 𠮷田", "", "\u{E002}"])
    == ["\u{E000}\u{E001}橋 𠮷田", "", "\u{F0000}"]
}

test "a code isn't given the head office's shape, or the merged one" {
  expect rewritten("osaka", [
    "\u{E000}",
    "\u{F0000}\u{E001}",
    "\u{F0000}\u{10FFFD}",
  ]) fails Hold.unknown_codes(['\u{F0000}', '\u{E001}', '\u{10FFFD}'])
}

test "another office's document is held back" {
  expect rewritten("tokyo", ["\u{E000}"]) fails Hold.other_set("tokyo")
}

test "a file looks the same once it's rewritten, or else is held back" (
  top: List<Drawing>,
  first: List<Drawing>,
  second: List<Drawing>,
  lines: List<List<SampleCode?>>,
) {
  sets = [set_of("head", top), set_of("first", first), set_of("second", second)]
  merged = merging.merge(sets[0], sets[1..])
  records = lines.map(line => line.map(used => "{used?.code else '橋'}").join(""))
  for office in sets {
    file = documents.encode(Document { set_name: office.name, records })
    renumbering = Renumbering.new(office, merged)
    before = records.map(record => drawn(record, office))
    expect (holding.reason_for(office, "a", file) is not none) == before.has(none)
    if before.has(none) {
      expect renumbering.rewrite_file("a", file) fails Hold.unknown_codes(_)
      continue
    }

    (_, output) = renumbering.rewrite_file("a", file)
    after = documents.decode(output)
    expect after.records.map(record => drawn(record, merged.set)) == before
    expect renumbering.rewrite_file("a", output) fails Hold.other_set(merged.set.name)
    if office.name == "head" { expect after.records == records }
  }
}
