import ./samples { Drawing, SampleDecision }

const pair = "0123456789ab ba9876543210"

fn parsed(text: Str, subject: Subject = Subject { sets: [] }) -> List<Decision> {
  decided = parse([text], subject) catch wrong { fail wrong.mistake }
  decided.list
}

test "white space, blank lines, comments and undecided pairs are skipped" {
  text = "\u{FEFF}// a\r\n \r\n\u{3000}same \t{pair} \r\n  undecided {pair}\nundecided?\n\t//same"
  expect parsed(text) == [Decision.same("0123456789ab", "ba9876543210")]
}

test "a line of any other form is refused" {
  line = each(
    "same",
    "same 0123456789ab",
    "same {pair} // sure",
    "same {pair}0",
    "Same {pair}",
    "different {pair.upper_ascii()}",
    "{pair}",
    "keep",
    "keep {pair}",
    "keep 0123456789a",
    "keep 0123456789AB",
    "keep 0123456789ab // sure",
  )
  expect parsed("\nsame {pair}\n{line}\ndifferent {pair}") fails Mistake { line_number: 3, .. }
}

type SampleLine = decision(SampleDecision) | comment | malformed

test "a mistake names the first line by which the decisions are wrong" (
  first: List<SampleDecision>,
  rest: List<SampleLine>,
  top: List<Drawing>,
  branch: List<Drawing>,
) {
  lines = first.map(one => SampleLine.decision(one)) + rest
  text = lines
    .map(line => match line {
      :decision(one) => samples.line_of(samples.decided([one])[0])
      :comment => "//\n"
      :malformed => "same\n"
    })
    .join("")

  sets = [samples.set_of("head", top), samples.set_of("branch", branch)]
  subject = Subject { sets, head: sets[0] }
  var list = List<Decision>()
  for index, line in lines {
    if line is :decision(one) { list.append(samples.decided([one])) }
    if line is :malformed or samples.refuses_merge(list, sets) {
      _ = parsed(text, subject) catch mistake {
        expect mistake.line_number == index + 1
        return
      }

      panic("line {index + 1} wasn't refused")
    }
  }

  expect parsed(text, subject) == list
}

fn words_of(decision: Decision) -> Set<Text> {
  Set.of(samples.line_of(decision).words().map(word => Text(word)))
}

test "what's printed reads back as the first of each decision" (drawn: List<SampleDecision>) {
  list = samples.decided(drawn)
  var firsts = List<Decision>()
  for one in list {
    if not firsts.any(other => words_of(other) == words_of(one)) { firsts.push(one) }
  }

  expect print(list).lines().map(line => parse_line(line)) == firsts.map(one => some(one))
}
