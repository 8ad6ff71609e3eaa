import ./samples

const top = "characters osaka\nrange E000-E0FF\n"

fn mistake_in(text: Str) -> Text {
  _ = parse(text) catch mistake { return "{mistake}" }
  "no mistake"
}

test "a set is read, whatever its comments, spaces and line endings" {
  set = parse(
    "\u{feff}// 大阪支店\r\n{top}\ncode e005\u{3000}たか  こう\r\n  #.\n\n  .#\ncode E001\n#"
  )
  expect print(set) == "{top}\ncode E005 たか こう\n#.\n.#\n\ncode E001\n#\n"
}

test "what's printed reads back" (drawings: List<samples.Drawing>) {
  set = samples.set_of("大阪", drawings)
  expect parse(print(set)) == set
}

test "a name can't lead out of a folder" {
  expect mistake_in("characters {each("..", "a/b", "a\\b", "a\u{1b}")}")
    == "line 1: a name is one word with no slash, and can't start with a dot"
}

test "a mistake is reported with its line" {
  expect mistake_in("") == "line 1: the text is empty"
  expect mistake_in("range E000-E001") == "line 1: expected `characters NAME`"
  expect mistake_in("{top}glyph") == "line 3: expected `range`, `code` or a row of # and ."
  expect mistake_in("{top}##") == "line 3: dots have to come below a `code` line"
  expect mistake_in("{top}range") == "line 3: expected `range FIRST-LAST`"
  expect mistake_in("{top}range 4E00-4EFF")
    == "line 3: expected a range of private codes, such as E000-E0FF"
  expect mistake_in("{top}range E0FF-E100") == "line 3: the range E0FF-E100 overlaps another"
  expect mistake_in("{top}code\n#") == "line 3: expected `code CODE READING...`"
  expect mistake_in("{top}code 9AD8\n#") == "line 3: expected a private code, such as E000"
  expect mistake_in("{top}code E100\n#") == "line 3: the code E100 isn't in any range"
  expect mistake_in("{top}code E000\n#\ncode E000\n#") == "line 5: the code E000 is defined twice"
  expect mistake_in("{top}code E000 \u{E001}\n#")
    == "line 3: a reading can only have standard, printable characters"
  expect mistake_in("{top}code E000\n{each("", "##\n#", "#o")}")
    == "line 3: expected a rectangle of # and . below, with 1 to 255 dots on each side"
}
