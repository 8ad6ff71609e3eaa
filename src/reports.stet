// What a merge tells its user about each office.
import system
import ./characters { CharacterSet }
import ./codes { Code }
import ./holding { Hold }
import ./layout
import ./offices { Office }

pub data Outcome {
  office: read Office,
  new_codes: Map<Code, Code>,
  rewritten: Int = 0,
  replaced: Map<Code, Int> = Map(),  // each replaced character's uses in the rewritten documents
  held: List<(Text, Hold)> = [],     // by each document's path
}

// A folder that an earlier merge held back, under its name in the new held/.
pub data Carried {
  name: Text,
  held: List<(Text, Hold?)> = [],  // by each document's path, with none if it could be released
}

pub data Report { outcomes: List<Outcome> = [], carried: List<Carried> = [] }

pub fn Report.holds_nothing(self) -> Bool {
  @carried.is_empty() and @outcomes.all(outcome => outcome.held.is_empty())
}

pub fn Report.summary(self, merged: CharacterSet) -> Text {
  var text = "{merged.name}: {count_characters(merged.characters.size)}\n"
  for outcome in @outcomes {
    renumbered = outcome.new_codes.count((code, new_code) => code != new_code)
    text.add(
      "{outcome.office.label}: {count_characters(outcome.new_codes.size)}, {renumbered} renumbered; "
    )
    text.add("{count_documents(outcome.rewritten)} rewritten, {outcome.held.size} held back\n")
    for code, count in outcome.replaced {
      text.add(replaced_line(code, outcome.new_codes[code], count))
    }

    for (path, hold) in outcome.held { text.add(held_line(path, "{hold}")) }
  }

  for folder in @carried {
    text.add(
      "{layout.held_folder(folder.name)}: {count_documents(folder.held.size)} carried over\n"
    )
    for (path, hold) in folder.held {
      text.add(held_line(path, hold?.text() else "it's ready to be released"))
    }
  }

  text
}

fn replaced_line(code: Code, new_code: Code, count: Int) -> Text {
  "  {codes.hex(code)} replaced by {codes.hex(new_code)}: {count.with_noun("use", "uses")}\n"
}

fn held_line(path: Str, reason: Str) -> Text {
  escaped = path.split('/').map(name => escape_codes(name)).join("/")
  "  held back {system.unquoted_line(escaped)}: {reason}\n"
}

// The merged characters would draw a held name's codes wrongly. A name that isn't UTF-8 has none.
fn escape_codes(name: Str) -> Text {
  text = system.raw_name_bytes(name).into_text() else return name
  text.char_list().map(c => if codes.is_private(c) { codes.in_braces(c) } else { "{c}" }).join("")
}

fn count_documents(count: Int) -> Text { count.with_noun("document", "documents") }

fn count_characters(count: Int) -> Text { count.with_noun("character", "characters") }

pub fn Report.code_table(self) -> Text {
  var text = "office\told\tnew\n"
  for outcome in @outcomes {
    for code, new_code in outcome.new_codes {
      text.add("{outcome.office.label}\t{codes.hex(code)}\t{codes.hex(new_code)}\n")
    }
  }

  text
}
