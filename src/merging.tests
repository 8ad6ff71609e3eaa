import ./character_text { parse, print }
import ./samples { Drawing, set_of }

// Prints a set without its heading, which has its name.
fn contents(merged: Merged) -> Text { print(merged.set).cut('\n').1 else "" }

fn head() -> CharacterSet {
  parse("characters tokyo\nrange E000-E003\ncode E001 たか\n##")
}

fn branch(entries: Str) -> CharacterSet { parse("characters osaka\nrange E000-E0FF\n{entries}") }

test "identical shapes share a code and their readings, and one dot keeps two apart" {
  merged = merge(head(), [
    branch("code E001 たか\n#.\ncode E050 こう たか\n##"),
    branch("code E001\n.#\ncode E002 だか\n#."),
  ])
  expect contents(merged)
    == "range E000-E003\n\ncode E001 たか こう\n##\n\ncode E000 たか だか\n#.\n\ncode E002\n.#\n"
}

test "the head office's duplicates both keep their codes" {
  merged = merge(branch("code E005\n#\ncode E006\n#"), [])
  expect merged.code_for(samples.shape("#"), '\u{E005}') == '\u{E005}'
  expect merged.code_for(samples.shape("#"), '\u{E006}') == '\u{E006}'
  expect merged.code_for(samples.shape("#"), '\u{E007}') == '\u{E005}'
}

test "a branch's readings go to the code that its character gets" {
  twins = "code E005 たか\n#\ncode E006 よし\n#"
  expect contents(merge(branch(twins), [branch("code E006 こう\n#\ncode E007 きち\n#")]))
    == "range E000-E0FF\n\ncode E005 たか きち\n#\n\ncode E006 よし こう\n#\n"
}

test "the last free code is used, and then the merge is refused" {
  three = branch("code E000\n#.\ncode E001\n.#\ncode E002\n..\ncode E003\n##")
  expect merge(head(), [three, three]).set.characters.size == 4
  expect merge(head(), [three, branch("code E000\n#\ncode E001\n.")]) fails NoRoom {
    needed: 5,
    free: 3,
  }
}

test "merges that give a code different shapes have different names" {
  (a, b) = (branch("code E000\n#."), branch("code E000\n.#"))
  expect merge(head(), [a, b]).set.name != merge(head(), [b, a]).set.name
  expect merge(head(), [a]).set.name != head().name
}

test "merging the same branches again changes nothing" (
  top: List<Drawing>,
  others: List<List<Drawing>>,
) {
  branches = others.map(drawings => set_of("branch", drawings))
  once = merge(set_of("head", top), branches).set
  expect merge(once, branches).set == once
}

test "matches a plain model" (top: List<Drawing>, others: List<List<Drawing>>) {
  (head_set, branches) = (set_of("head", top), others.map(drawings => set_of("branch", drawings)))
  var model = head_set.characters.map((code, character) => (Int(code), character))
  for (code, character) in branches.flat_map(set => set.characters.map((k, v) => (Int(k), v))) {
    rows = character.shape.rows()
    at_own_code = model.find_where(entry => entry.0 == code and entry.1.shape.rows() == rows)
    if (at_own_code else model.find_where(entry => entry.1.shape.rows() == rows)) is some(at) {
      for reading in character.readings {
        if not model[at].1.readings.has(reading) { model[at].1.readings.push(reading) }
      }
    } else {
      var number = 0xE000
      while model.any(entry => entry.0 == number) {
        number = if number == 0xE002 { 0xF0000 } else { number + 1 }
      }

      model.push((number, character))
    }
  }

  expect merge(head_set, branches).set.characters.map((code, character) => (Int(code), character))
    == model
}
