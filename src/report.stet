// What a merge tells its user about each office.
import system
import ./characters { CharacterSet, Name }
import ./codes { Code }
import ./rewriting { Hold }

pub data Outcome {
  office: Name,
  new_codes: Map<Code, Code>,
  rewritten: Int = 0,
  held: List<(Text, Hold)> = [],  // by each document's path
}

pub fn summary(merged: CharacterSet, outcomes: [Outcome]) -> Text {
  var text = "{merged.name}: {count_characters(merged.characters.size)}\n"
  for outcome in outcomes {
    renumbered = outcome.new_codes.count((code, new_code) => code != new_code)
    text.add(
      "{outcome.office}: {count_characters(outcome.new_codes.size)}, {renumbered} renumbered; "
    )
    text.add(
      "{outcome.rewritten.with_noun("document", "documents")} rewritten, {outcome.held.size} held back\n"
    )
    for (path, hold) in outcome.held {
      text.add("  held back {system.unquoted_line(path)}: {hold}\n")
    }
  }

  text
}

fn count_characters(count: Int) -> Text { count.with_noun("character", "characters") }

pub fn code_table(outcomes: [Outcome]) -> Text {
  var text = "office\told\tnew\n"
  for outcome in outcomes {
    for code, new_code in outcome.new_codes {
      text.add("{outcome.office}\t{codes.hex(code)}\t{codes.hex(new_code)}\n")
    }
  }

  text
}
