// Decisions as text that a reviewer edits. README.md describes the lines.
import ./decisions { Decision }
import ./marks { Mark }
import ./mistakes { Mistake }
import ./words

// A line that isn't blank or a comment has one of these words, and then its marks.
table Form  | mark_count: Size | expected: Str {
  same      | 2                | "`same` or `different`, and then two marks"
  different | 2                | "`same` or `different`, and then two marks"
  keep      | 1                | "`keep`, and then one mark"
  undecided | 2                | "`undecided`, and then two marks"
}

// Visits each decision with its line's number, and fails at the first line that's malformed.
pub fn each_decision(text: Str, visit: fn(Int, take Decision)) {
  for index, line in text.replace("\r\n", "\n").replace("\r", "\n").lines() {
    line_number = index + 1
    parsed = parse_line(line) catch form {
      fail Mistake { line_number, message: "expected {form.expected} of 12 lowercase hex digits" }
    }

    if take parsed is some(decision) { visit(line_number, decision) }
  }
}

// Returns none for a line that's skipped, and fails with the form that a malformed one should have.
fn parse_line(line: Str) -> Decision? {
  all = words.split(line)
  keyword = try all.first()
  if keyword.starts_with("//") { return none }

  form = Form.from_name(keyword) else fail Form.same
  named = all[1..].map(word => Mark.of(word) else fail form)
  if named.size != form.mark_count { fail form }
  match form {
    :same => Decision.same(named[0], named[1])
    :different => Decision.different(named[0], named[1])
    :keep => Decision.keep(named[0])
    :undecided => none
  }
}

// Leaves out repeats, in either order of the marks.
pub fn print(list: [Decision]) -> Text {
  var text = "", printed = Set<Decision>()
  for decision in list {
    (line, swapped) = match decision {
      :same(left, right) => ("same {left} {right}\n", Decision.same(right, left))
      :different(left, right) => ("different {left} {right}\n", Decision.different(right, left))
      :keep(mark) => ("keep {mark}\n", decision)
    }

    if printed.has(decision) or printed.has(swapped) { continue }

    text.add(line)
    printed.add(decision)
  }

  text
}
