// A set of characters as text that a person can edit. README.md describes the lines.
part proofs/character_text

import unicode
import ./characters { Character, CharacterSet, Name, Reading }
import ./codes { Code, Range }
import ./mistakes { Mistake }
import ./shapes { Shape }
import ./words

// A line of words, and the rows of dots that come below it.
type Entry { line_number: Int, words: List<Str>, rows: List<Str> }

pub fn parse(text: Str) -> CharacterSet {
  // Whatever else the text has, a code gets just the bitmap that's drawn for it.
  claim every code: Code {
    every shape: Shape {
      if succeeds and draws(text, code, shape) { result.shape_of(code) == shape }
    }
  }

  entries = split_entries(text.lines())
  heading = entries.first() else fail Mistake { line_number: 1, message: "the text is empty" }
  var set = CharacterSet.new(heading.name())
  for at, entry in entries[1..] {
    invariant every done in entries[..at + 1] {
      every code: Code {
        every shape: Shape {
          if done.draws(code, shape) { set.shape_of(code) == shape }
        }
      }
    }

    match entry.words[0] {
      "range" => set.add_range(entry.range())
      "code" => {
        entry.check_no_comment()
        set.add(entry.code(), entry.character())
      }
      else => fail entry.mistake("expected `range`, `code` or a row of # and .")
    } catch characters.Conflict(conflict) {
      fail entry.mistake("{conflict}")
    }
  }

  set
}

fn split_entries(lines: [Str]) -> List<Entry> {
  claim if succeeds {
    every at in 0..lines.size { has_entry_for(result, lines[at..]) }
  }

  var entries = List<Entry>(), rows_to_come = 0
  for index, line in lines {
    match kind_of(line) {
      :skipped => {}
      :words => {
        entry = Entry.at(lines, index)
        rows_to_come = entry.rows.size
        entries.push(entry)
      }
      :dots if entries.last()?.words[0] != "code" => {
        fail Mistake { line_number: index + 1, message: "dots have to come below a `code` line" }
      }
      :dots if rows_to_come == 0 => fail Mistake {
        line_number: index + 1,
        message: "these dots have no `code` line, since a blank line or a comment ends a bitmap",
      }
      :dots => rows_to_come -= 1
    }
  }

  entries
}

type LineKind = skipped | words | dots

fn kind_of(whole_line: Str) -> LineKind {
  claim if is_skipped(whole_line) { result == :skipped }
  claim if is_keyword_line(whole_line) { result == :words }
  claim if whole_line.size > 0 and whole_line[0] is '#' | '.' { result == :dots }

  line = words.skip_spaces(whole_line)
  if line.is_empty() or line.starts_with("//") { return :skipped }
  if line[0] is '#' | '.' { :dots } else { :words }
}

fn Entry.at(lines: [Str], index: Size) -> Entry {
  require index < lines.size

  claim every code: Code {
    every shape: Shape {
      if starts_with_entry(lines[index..], code, shape) { result.draws(code, shape) }
    }
  }

  prove if lines[index].starts_with("code ") {
    words.first_part(lines[index]) == "code"
      and words.after_first(lines[index]) == lines[index].bytes[5..]
  }

  Entry {
    line_number: index + 1,
    words: words.split(lines[index]),
    rows: leading_rows(lines[index + 1..]),
  }
}

// Returns the first unbroken run of rows of dots, unless a line of words comes before it.
fn leading_rows(lines: [Str]) -> List<Str> {
  claim every shape: Shape {
    if starts_with_bitmap(lines, shape) { result == lines[..shape.height] }
  }

  var rows = List<Str>()
  for at, line in lines {
    invariant every shape: Shape {
      if starts_with_bitmap(lines, shape) { at <= shape.height and rows == lines[..at] }
    }

    match kind_of(line) {
      :skipped if rows.is_empty() => {}
      :skipped | :words => break
      :dots => rows.push(unicode.trim(line))
    }
  }

  rows
}

fn Entry.mistake(self, message: Str) -> Mistake { Mistake { line_number: @line_number, message } }

fn Entry.name(self) -> Name {
  ["characters", name] = @words else fail @mistake("expected `characters NAME`")
  Name.of(name) else fail @mistake(characters.name_rule)
}

fn Entry.range(self) -> Range {
  [_, range] = @words else fail @mistake("expected `range FIRST-LAST`")
  Range.parse(range) else fail @mistake("expected a range of private codes, such as E000-E0FF")
}

// A comment on a `code` line would become readings, which a merge spreads to every office.
fn Entry.check_no_comment(self) {
  if @words.any(word => word.contains("//")) {
    fail @mistake("a `code` line can't have `//`: a comment needs its own line")
  }
}

fn Entry.code(self) -> Code {
  [_, digits, ..] = @words else fail @mistake("expected `code CODE READING...`")
  codes.code_from_hex(digits) else fail @mistake("expected a private code, such as E000")
}

fn Entry.character(self) -> Character {
  shape = Shape.from_rows(@rows)
    else fail @mistake("expected a rectangle of # and . below, with 1 to 255 dots on each side")
  readings = @words[2..].map(word => {
    Reading.of(word) else fail @mistake("a reading can only have standard, printable characters")
  })

  Character { shape, readings }
}

pub fn print(set: CharacterSet) -> Text {
  claim ends_line(result)
  claim every code, character in set.characters { draws(result, code, character.shape) }

  var text = "characters {set.name}\n"
  for range in set.ranges {
    invariant ends_line(text)

    text.add("range {range}\n")
  }

  for code, character in set.characters {
    invariant every done_code, done in set.characters {
      _rest.has(done_code) or draws(text, done_code, done.shape)
    }

    entry = print_entry(code, character)
    proof joining_preserves_bitmaps(text, entry)
    text.add(entry)
  }

  text
}

fn print_entry(code: Code, character: Character) -> Text {
  claim ends_line(result) and has_no_dots_first(result.bytes.line_list())
  claim draws(result, code, character.shape)

  var text = ""
  add_line(edit text, "")
  heading = code_line(code, character.readings)
  add_line(edit text, heading)
  rows = character.shape.rows()
  for at, row in rows {
    invariant ends_line(text) and text.bytes.line_list() == ["", heading] + rows[..at]

    add_line(edit text, row)
  }

  text
}

fn code_line(code: Code, readings: [Reading]) -> Text {
  claim is_code_line(result, code) and is_one_line(result)

  var line = "code {codes.hex(code)}"
  for reading in readings {
    proof characters.reading_is_one_line(reading)
    line.add(" {reading}")
  }

  line
}

fn add_line(edit text: Text, line: Str) {
  proved require ends_line(text) and is_one_line(line)

  claim ends_line(text) and text.bytes.line_list() == (old text).bytes.line_list() + [line]

  text.add(line)
  text.add("\n")
}

// ## What the claims mean

// Whether some line of `text` is a `code` line for `code`, with just the rows of `shape` below it.
pub spec fn draws(text: [u8], code: Code, shape: Shape) -> Bool {
  lines = text.line_list()
  any at in 0..lines.size { starts_with_entry(lines[at..], code, shape) }
}

spec fn starts_with_entry(lines: [[u8]], code: Code, shape: Shape) -> Bool {
  lines.size > 0 and is_code_line(lines[0], code) and starts_with_bitmap(lines[1..], shape)
}

spec fn is_code_line(line: [u8], code: Code) -> Bool {
  line.starts_with("code ") and words.first_part(line[5..]).parse_digits(16) == Int(code)
}

spec fn starts_with_bitmap(lines: [[u8]], shape: Shape) -> Bool {
  lines.size >= shape.height
    and shape.is_drawn_by(lines[..shape.height])
    and has_no_dots_first(lines[shape.height..])
}

// Whether there are no lines, or the first is empty, a comment or a word such as `code`.
pub spec fn has_no_dots_first(lines: [[u8]]) -> Bool {
  first = lines.first() else return true
  is_keyword_line(first) or is_skipped(first)
}

spec fn is_skipped(line: [u8]) -> Bool { line.size == 0 or line.starts_with("//") }

spec fn is_keyword_line(line: [u8]) -> Bool { line.size > 0 and line[0] is 'a'..='z' }

spec fn Entry.draws(self, code: Code, shape: Shape) -> Bool {
  @words.size >= 2
    and @words[0] == "code"
    and @words[1].bytes.parse_digits(16) == Int(code)
    and shape.is_drawn_by(@rows)
}

// If `lines` start with a code's entry, `entries` has it.
spec fn has_entry_for(entries: [Entry], lines: [[u8]]) -> Bool {
  every code: Code {
    every shape: Shape {
      if starts_with_entry(lines, code, shape) {
        any entry in entries { entry.draws(code, shape) }
      }
    }
  }
}

pub spec fn ends_line(text: [u8]) -> Bool { text.size == 0 or text[text.size - 1] == '\n' }

spec fn is_one_line(text: [u8]) -> Bool { not text.has('\n') and not text.has('\r') }
