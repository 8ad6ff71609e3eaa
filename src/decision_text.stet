// Decisions as text that a reviewer edits. README.md describes the lines.
import ./decisions { Decision }
import ./marks { Mark }
import ./mistakes { Mistake }
import ./words

// A line that isn't blank or a comment has one of these words, and then its marks.
table Form  | mark_count: Size | expected: Str {
  same      | 2                | "`same` or `different`, and then two marks"
  different | 2                | "`same` or `different`, and then two marks"
  keep      | 1                | "`keep`, and then one mark"
  undecided | 2                | "`undecided`, and then two marks"
}

// Visits each decision with its line's number, and fails at the first line that's malformed.
pub fn each_decision(text: Str, visit: fn(Int, take Decision)) {
  for index, line in text.replace("\r\n", "\n").replace("\r", "\n").lines() {
    line_number = index + 1
    parsed = parse_line(line) catch form {
      fail Mistake { line_number, message: "expected {form.expected} of 12 lowercase hex digits" }
    }

    if take parsed is some(decision) { visit(line_number, decision) }
  }
}

// Returns none for a line that's skipped, and fails with the form that a malformed one should have.
fn parse_line(whole_line: Str) -> Decision? {
  line = words.skip_spaces(whole_line)
  if line.is_empty() or line.starts_with("//") { return none }

  all = words.split(line)
  form = Form.from_name(all[0]) else fail Form.same
  if all.size != 1 + form.mark_count { fail form }
  match form {
    :same => Decision.same(form.mark_in(all[1]), form.mark_in(all[2]))
    :different => Decision.different(form.mark_in(all[1]), form.mark_in(all[2]))
    :keep => Decision.keep(form.mark_in(all[1]))
    :undecided => {
      if Mark.of(all[1]) is none or Mark.of(all[2]) is none { fail form }
      none
    }
  }
}

fn Form.mark_in(self, word: Str) -> Mark { Mark.of(word) else fail self }

// Leaves out repeats, in either order of the marks.
pub fn print(list: [Decision]) -> Text {
  var text = "", printed = Set<Decision>()
  for decision in list {
    (line, swapped) = match decision {
      :same(left, right) => ("same {left} {right}\n", Decision.same(right, left))
      :different(left, right) => ("different {left} {right}\n", Decision.different(right, left))
      :keep(mark) => ("keep {mark}\n", decision)
    }

    if printed.has(decision) or printed.has(swapped) { continue }

    text.add(line)
    printed.add(decision)
  }

  text
}
