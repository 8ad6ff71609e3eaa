import ./decision_files { parsed }
import ./samples { SampleDecision, SampleShape }

const pair = "0123456789ab ba9876543210"

test "white space, blank lines, comments and undecided pairs are skipped" {
  text = "\u{FEFF}// a\r\n \r\n\u{3000}same \t{pair} \r\n  undecided {pair}\n\t//same"
  expect parsed(text) == [Decision.same("0123456789ab", "ba9876543210")]
}

test "a line of any other form is refused" {
  line = each(
    "same",
    "same 0123456789ab",
    "same {pair} // sure",
    "same {pair}0",
    "Same {pair}",
    "different {pair.upper_ascii()}",
    "{pair}",
    "keep",
    "keep {pair}",
    "keep 0123456789a",
    "keep 0123456789AB",
    "keep 0123456789ab // sure",
    "undecided",
    "undecided?",
    "undecided? {pair}",
    "undecided 0123456789ab",
    "undecided {pair} // later",
    "undecided {pair.upper_ascii()}",
  )
  expect parsed("\nsame {pair}\n{line}\ndifferent {pair}") fails Mistake { line_number: 3, .. }
}

type GoodLine = decision(SampleDecision) | undecided(SampleShape?, SampleShape?) | comment | blank

fn GoodLine.text(self) -> Text {
  match self {
    :decision(one) => samples.line_of(samples.decided([one])[0]).trim()
    :undecided(left, right) => "  undecided {samples.mark(left)} {samples.mark(right)}"
    :comment => "// same {pair}"
    :blank => " "
  }
}

table LineEnd | text: Str {
  lf          | "\n"
  cr_lf       | "\r\n"
  cr          | "\r"
}

// Returns the decisions, or the number of the line that's refused.
fn outcome_of(text: Str) -> (List<Decision>, Int?) {
  (parsed(text) catch mistake { return ([], mistake.line_number) }, none)
}

test "each decision is read, and each line is counted, however the lines end" (
  lines: List<(GoodLine, LineEnd)>,
) {
  text = lines.map(((line, end)) => line.text() + end.text).join("")
  var list = List<Decision>()
  for index, (line, _) in lines {
    if line is :decision(one) { list.append(samples.decided([one])) }
    if samples.is_contradictory(list) or samples.joins_keeps(list) {
      expect outcome_of(text).1 == index + 1
      return
    }
  }

  expect parsed(text) == list
  expect parsed(text.trim_end()) == list
  expect outcome_of("{text}malformed").1 == lines.size + 1
}

test "a decision that shares its line with anything but a comment is never dropped" (
  other: GoodLine,
  one: SampleDecision,
) {
  if other is :comment { return }

  (gap, own) = (each("", " ", "\t", "\u{3000}"), GoodLine.decision(one).text())
  line = each(other.text() + gap + own, own + gap + other.text())
  if other is :blank {
    expect outcome_of(line) == outcome_of(own)
  } else {
    expect parsed(line) fails Mistake { line_number: 1, .. }
  }
}

fn words_of(decision: Decision) -> Set<Text> {
  Set.of(samples.line_of(decision).words().map(word => Text(word)))
}

test "what's printed reads back as the first of each decision" (drawn: List<SampleDecision>) {
  list = samples.decided(drawn)
  var firsts = List<Decision>()
  for one in list {
    if not firsts.any(other => words_of(other) == words_of(one)) { firsts.push(one) }
  }

  expect print(list).lines().map(line => parse_line(line)) == firsts.map(one => some(one))
}
