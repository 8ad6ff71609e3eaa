// A set of characters as text that a person can edit. README.md describes the lines.
import unicode
import ./characters { Character, CharacterSet, Name, Reading }
import ./codes { Code, Range }
import ./shapes { Shape }

pub data Mistake { line_number: Int, message: Text }

pub Mistake is Shown {
  fn text(self) -> Text { "line {@line_number}: {@message}" }
}

// A line of words, and the rows of dots that come below it.
type Entry { line_number: Int, words: List<Str>, rows: List<Str> = [] }

pub fn parse(text: Str) -> CharacterSet {
  entries = split_entries(text)
  heading = entries.first() else fail Mistake { line_number: 1, message: "the text is empty" }
  var set = CharacterSet.new(heading.name())
  for entry in entries[1..] {
    match entry.words[0] {
      "range" => set.add_range(entry.range())
      "code" => set.add(entry.code(), entry.character())
      else => fail entry.mistake("expected `range`, `code` or a row of # and .")
    } catch characters.Conflict(conflict) {
      fail entry.mistake("{conflict}")
    }
  }

  set
}

fn split_entries(text: Str) -> List<Entry> {
  var entries = List<Entry>()
  for index, whole_line in text.lines() {
    line = unicode.trim(whole_line)
    if line.is_empty() or line.starts_with("//") { continue }
    if line[0] is not '#' | '.' {
      entries.push(Entry { line_number: index + 1, words: unicode.words(line) })
    } else if edit entries.last() is some(entry) and entry.words[0] == "code" {
      entry.rows.push(line)
    } else {
      fail Mistake { line_number: index + 1, message: "dots have to come below a `code` line" }
    }
  }

  entries
}

fn Entry.mistake(self, message: Str) -> Mistake { Mistake { line_number: @line_number, message } }

fn Entry.name(self) -> Name {
  ["characters", name] = @words else fail @mistake("expected `characters NAME`")
  Name.of(name) else fail @mistake(characters.name_rule)
}

fn Entry.range(self) -> Range {
  [_, range] = @words else fail @mistake("expected `range FIRST-LAST`")
  Range.parse(range) else fail @mistake("expected a range of private codes, such as E000-E0FF")
}

fn Entry.code(self) -> Code {
  [_, digits, ..] = @words else fail @mistake("expected `code CODE READING...`")
  codes.code_from_hex(digits) else fail @mistake("expected a private code, such as E000")
}

fn Entry.character(self) -> Character {
  shape = Shape.from_rows(@rows)
    else fail @mistake("expected a rectangle of # and . below, with 1 to 255 dots on each side")
  readings = @words[2..].map(word => {
    Reading.of(word) else fail @mistake("a reading can only have standard, printable characters")
  })

  Character { shape, readings }
}

pub fn print(set: CharacterSet) -> Text {
  var text = "characters {set.name}\n"
  for range in set.ranges { text.add("range {range}\n") }
  for code, character in set.characters {
    text.add("\ncode {codes.hex(code)}")
    for reading in character.readings { text.add(" {reading}") }
    text.add("\n")
    for row in character.shape.rows() { text.add("{row}\n") }
  }

  text
}
