import ./samples { Drawing, SampleDecision }

// Reads the text as a command's only file of decisions, and fails with any Mistake in it.
pub fn parsed(
  text: Str,
  sets: OfficeSets = OfficeSets { all: [], purpose: :review },
) -> List<Decision> {
  decided = decide([:text(text)], sets) catch fault {
    :wrong_line(_, mistake) = fault else panic("a text can be read")
    fail mistake
  }

  decided.list
}

type SampleLine = decision(SampleDecision) | comment | malformed

test "a mistake names the first line by which the decisions are wrong" (
  first: List<SampleDecision>,
  rest: List<SampleLine>,
  top: List<Drawing>,
  branch: List<Drawing>,
) {
  lines = first.map(one => SampleLine.decision(one)) + rest
  text = lines
    .map(line => match line {
      :decision(one) => samples.line_of(samples.decided([one])[0])
      :comment => "//\n"
      :malformed => "same\n"
    })
    .join("")

  sets = [samples.set_of("head", top), samples.set_of("branch", branch)]
  to_merge = OfficeSets { all: samples.labeled(sets), purpose: :merge }
  var list = List<Decision>()
  for index, line in lines {
    if line is :decision(one) { list.append(samples.decided([one])) }
    if line is :malformed or samples.refuses_merge(list, sets) {
      _ = parsed(text, to_merge) catch mistake {
        expect mistake.line_number == index + 1
        return
      }

      panic("line {index + 1} wasn't refused")
    }
  }

  expect parsed(text, to_merge) == list
}
