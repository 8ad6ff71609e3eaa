// Decisions as text that a reviewer edits. README.md describes the lines.
import ./character_text { Mistake }
import ./decisions { Conflict, Decision, Decisions, Subject }
import ./marks { Mark }
import ./words

// Adds a text's decisions to earlier ones that suit the same subject. A mistake names the first
// line by which they're wrong in any way, so a conflict above a malformed line comes before it.
pub fn parse(text: Str, earlier: Decisions, subject: Subject) -> Decisions {
  claim if succeeds { subject.allows(result.list) }

  var list = copy earlier.list, line_numbers = List<Int>()
  var malformed: Mistake? = none
  for index, line in text.lines() {
    if is_skipped(line) { continue }

    decision = parse_line(line) else {
      malformed = Mistake { line_number: index + 1, message: expected_form(line) }
      break
    }

    list.push(decision)
    line_numbers.push(index + 1)
  }

  all = subject.accept(list) catch _ { fail first_conflict(list, line_numbers, subject) }
  if malformed is some(mistake) { fail mistake }
  all
}

fn is_skipped(whole_line: Str) -> Bool {
  line = words.skip_spaces(whole_line)
  line.is_empty() or line.starts_with("//") or line.starts_with("undecided")
}

fn parse_line(line: Str) -> Decision? {
  match words.split(line) {
    ["same", left, right] => Decision.same(try Mark.of(left), try Mark.of(right))
    ["different", left, right] => Decision.different(try Mark.of(left), try Mark.of(right))
    ["keep", mark] => Decision.keep(try Mark.of(mark))
    else => none
  }
}

fn expected_form(line: Str) -> Text {
  match words.split(line) {
    ["keep", ..] => "expected `keep`, and then one mark of 12 lowercase hex digits"
    else => "expected `same` or `different`, and then two marks of 12 lowercase hex digits"
  }
}

// `line_numbers` are those of the list's last decisions, and the ones before those have no
// conflict. No decision can mend an earlier conflict, so a binary search finds the first.
fn first_conflict(list: [Decision], line_numbers: [Int], subject: Subject) -> Mistake {
  start = list.size - line_numbers.size
  first = line_numbers.size.partition_point(at => conflict_in(list[..=start + at], subject) is none)
  conflict = conflict_in(list[..=start + first], subject) else panic("the list has a conflict")
  Mistake { line_number: line_numbers[first], message: "{conflict}" }
}

fn conflict_in(list: [Decision], subject: Subject) -> Conflict? {
  _ = subject.accept(list) catch conflict { return conflict }
  none
}

// Leaves out repeats, in either order of the marks.
pub fn print(list: [Decision]) -> Text {
  var text = "", printed = Set<Decision>()
  for decision in list {
    (line, swapped) = match decision {
      :same(left, right) => ("same {left} {right}\n", Decision.same(right, left))
      :different(left, right) => ("different {left} {right}\n", Decision.different(right, left))
      :keep(mark) => ("keep {mark}\n", decision)
    }

    if printed.has(decision) or printed.has(swapped) { continue }

    text.add(line)
    printed.add(decision)
  }

  text
}
