import random
import ./samples
import ./shapes { Side }

const top = "characters osaka\nrange E000-E0FF\n"

fn mistake_in(text: Str) -> Text {
  _ = parse(text) catch mistake { return "{mistake}" }
  "no mistake"
}

test "a set is read, whatever its comments, spaces and line endings" {
  set = parse(
    "\u{feff}// 大阪支店\r\n{top}\ncode e005\u{3000}たか  こう\r\n\n// 戸籍\n  #.\n  .#\ncode E001\n#"
  )
  expect print(set) == "{top}\ncode E005 たか こう\n#.\n.#\n\ncode E001\n#\n"
}

test "what's printed reads back" (drawings: List<samples.Drawing>) {
  set = samples.set_of("大阪", drawings)
  expect parse(print(set)) == set
}

// The claims say nothing of a text that's refused, so these tests show that it isn't.
fn expect_to_read_back(name: Name, code: Code, character: Character) {
  var set = CharacterSet.new(name)
  set.add_range(Range { first: code, last: code })
  set.add(code, character)
  expect parse(print(set)) == set
}

fn random_character(width: Side, height: Side, seed: u64) -> Character {
  var rng = random.new(seed)
  rows = List.filled_by(height, _ => List.filled_by(width, _ => ["#", "."][rng.below(2)]).join(""))
  Character { shape: samples.shape(rows.join("/")), readings: [] }
}

test "a bitmap of any size reads back" (width: Side, height: Side, seed: u64) {
  set_time_limit(120s)
  expect_to_read_back("o", '\u{E000}', random_character(width, height, seed))
}

test "the smallest and largest bitmaps read back, at the first and last codes" {
  character = random_character(each(1, 255), each(1, 255), 1)
  expect_to_read_back("o", each('\u{E000}', '\u{10FFFD}'), character)
}

test "a name or a reading that looks like another part of the text reads back" {
  word = each("code", "range", "document", "characters", "#", "#.", "E001", "𠮷")
  readings = [Reading(word), Reading("/"), Reading("."), Reading(word)]
  expect_to_read_back(Name(word), '\u{E000}', Character { shape: samples.shape("#."), readings })
}

test "no comment gets into a set, at the end of whichever line it's written" (
  drawings: List<samples.Drawing>,
  choice: Size,
) {
  set = samples.set_of("大阪", drawings)
  var lines = print(set).lines().map(line => Text(line))
  at = choice % lines.size
  lines[at].add(each("//", " // 高橋様 check", "//高橋様", "\u{3000}//高橋様"))
  built = parse(lines.join("\n")) catch mistake {
    if lines[at].starts_with("code ") {
      expect mistake.line_number == at + 1 and mistake.message.ends_with("needs its own line")
    }

    return
  }

  expect built == set
}

test "rows that have lost their `code` line don't join the bitmap above" {
  gap = each("", " \u{3000}", "// code E001 よし", "  // code E001")
  expect mistake_in("{top}code E000 たか\n#.\n.#\n{gap}\n##\n##\n")
    == "line 7: these dots have no `code` line, since a blank line or a comment ends a bitmap"
}

test "a name can't lead out of a folder" {
  expect mistake_in("characters {each("..", "a/b", "a\\b", "a\u{1b}")}")
    == "line 1: a name is one word with no slash, and can't start with a dot"
}

test "a mistake is reported with its line" {
  expect mistake_in("") == "line 1: the text is empty"
  expect mistake_in("range E000-E001") == "line 1: expected `characters NAME`"
  expect mistake_in("{top}glyph") == "line 3: expected `range`, `code` or a row of # and ."
  expect mistake_in("{top}##") == "line 3: dots have to come below a `code` line"
  expect mistake_in("{top}range") == "line 3: expected `range FIRST-LAST`"
  expect mistake_in("{top}range 4E00-4EFF")
    == "line 3: expected a range of private codes, such as E000-E0FF"
  expect mistake_in("{top}range E0FF-E100") == "line 3: the range E0FF-E100 overlaps another"
  expect mistake_in("{top}code\n#") == "line 3: expected `code CODE READING...`"
  expect mistake_in("{top}code 9AD8\n#") == "line 3: expected a private code, such as E000"
  expect mistake_in("{top}code E100\n#") == "line 3: the code E100 isn't in any range"
  expect mistake_in("{top}code E000\n#\ncode E000\n#") == "line 5: the code E000 is defined twice"
  expect mistake_in("{top}code E000 \u{E001}\n#")
    == "line 3: a reading can only have standard, printable characters"
  expect mistake_in("{top}code E000\n{each("", "##\n#", "#o")}")
    == "line 3: expected a rectangle of # and . below, with 1 to 255 dots on each side"
}
