// Decisions as text that a reviewer edits. README.md describes the lines.
import ./decisions { Conflict, Decision, Decisions, Subject }
import ./marks { Mark }
import ./mistakes { Mistake }
import ./words

// `source` is the position of the text that has the mistake.
pub data WrongLine { source: Size, mistake: Mistake }

type Place { source: Size, line_number: Int }

fn Place.wrong(self, message: Str) -> WrongLine {
  WrongLine { source: @source, mistake: Mistake { line_number: @line_number, message } }
}

// Reads the texts as one list, since checking it takes a look at every shape. A failure names the
// first line by which they're wrong in any way, so a conflict above a malformed line comes before
// it.
pub fn parse(texts: [Text], subject: Subject) -> Decisions {
  claim if succeeds { subject.allows(result.list) }

  (list, places, malformed) = read_until_malformed(texts)
  all = subject.accept(list) catch _ { fail first_conflict(list, places, subject) }
  if malformed is some(wrong) { fail wrong }
  all
}

fn read_until_malformed(texts: [Text]) -> (List<Decision>, List<Place>, WrongLine?) {
  var list = List<Decision>(), places = List<Place>()
  for source, text in texts {
    for index, line in text.replace("\r\n", "\n").replace("\r", "\n").lines() {
      if is_skipped(line) { continue }

      place = Place { source, line_number: index + 1 }
      list.push(parse_line(line) else return (list, places, place.wrong(expected_form(line))))
      places.push(place)
    }
  }

  (list, places, none)
}

fn is_skipped(whole_line: Str) -> Bool {
  line = words.skip_spaces(whole_line)
  line.is_empty() or line.starts_with("//") or is_undecided_pair(line)
}

fn is_undecided_pair(line: Str) -> Bool {
  ["undecided", left, right] = words.split(line) else return false
  Mark.of(left) is not none and Mark.of(right) is not none
}

fn parse_line(line: Str) -> Decision? {
  match words.split(line) {
    ["same", left, right] => Decision.same(try Mark.of(left), try Mark.of(right))
    ["different", left, right] => Decision.different(try Mark.of(left), try Mark.of(right))
    ["keep", mark] => Decision.keep(try Mark.of(mark))
    else => none
  }
}

fn expected_form(line: Str) -> Text {
  match words.split(line) {
    ["keep", ..] => "expected `keep`, and then one mark of 12 lowercase hex digits"
    ["undecided", ..] => "expected `undecided`, and then two marks of 12 lowercase hex digits"
    else => "expected `same` or `different`, and then two marks of 12 lowercase hex digits"
  }
}

// No decision can mend an earlier conflict, so a binary search finds the first.
fn first_conflict(list: [Decision], places: [Place], subject: Subject) -> WrongLine {
  first = list.size.partition_point(at => conflict_in(list[..=at], subject) is none)
  conflict = conflict_in(list[..=first], subject) else panic("the list has a conflict")
  places[first].wrong("{conflict}")
}

fn conflict_in(list: [Decision], subject: Subject) -> Conflict? {
  _ = subject.accept(list) catch conflict { return conflict }
  none
}

// Leaves out repeats, in either order of the marks.
pub fn print(list: [Decision]) -> Text {
  var text = "", printed = Set<Decision>()
  for decision in list {
    (line, swapped) = match decision {
      :same(left, right) => ("same {left} {right}\n", Decision.same(right, left))
      :different(left, right) => ("different {left} {right}\n", Decision.different(right, left))
      :keep(mark) => ("keep {mark}\n", decision)
    }

    if printed.has(decision) or printed.has(swapped) { continue }

    text.add(line)
    printed.add(decision)
  }

  text
}
