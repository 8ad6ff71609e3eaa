import ./character_text
import ./samples { Drawing, SampleDecision, SampleShape, twins, twins_mark }

const a: Mark = "aaaaaaaaaaaa"
const b: Mark = "bbbbbbbbbbbb"
const c: Mark = "cccccccccccc"
const d: Mark = "dddddddddddd"

// Its codes start at E000.
fn office(name: Str, pictures: [Str]) -> CharacterSet {
  var text = "characters {name}\nrange E000-E0FF\n"
  for at, picture in pictures { text.add("code E00{at}\n{picture.replace("/", "\n")}\n") }
  character_text.parse(text)
}

test "`different` settles two whole groups, but says nothing of a third" {
  decisions = Decisions.of([:different(c, b), :different(c, d), :same(a, b)])
  expect decisions.settles(b, a) and decisions.settles(a, c) and decisions.settles(c, a)
  expect not decisions.settles(b, d)
}

test "a `different` within one group is refused, whichever came first" {
  expect Decisions.of([:different(a, c), :same(a, b), :same(c, b)]) fails Conflict.contradiction(
    a, c,
  )
  expect Decisions.of([:same(a, b), :different(b, a)]) fails Conflict.contradiction(b, a)
  expect Decisions.of([:different(a, a)]) fails Conflict.contradiction(a, a)
}

test "a group can't keep two marks, wherever the decisions stand" {
  for list in [
    [Decision.keep(a), :keep(c), :same(a, b), :same(c, b)],
    [:same(a, b), :same(c, b), :keep(a), :keep(c)],
  ] {
    expect Decisions.of(list) fails Conflict.two_keeps(a, c)
  }
}

test "a `keep` may be repeated, and settles no pair" {
  decisions = Decisions.of([:keep(a), :same(a, b), :keep(c), :keep(a)])
  expect not decisions.settles(each(a, b), c)
}

test "a mark that fits two bitmaps is refused only if a decision names it" {
  (tokyo, osaka) = (office("tokyo", [twins[0]]), office("osaka", [twins[0], twins[1]]))
  _ = Decisions.of([:same(a, b)]).check_marks(samples.labeled([tokyo, osaka]))

  decisions =
    Decisions.of([each(:same(a, twins_mark), :different(twins_mark, a), :keep(twins_mark))])
  _ = decisions.check_marks(samples.labeled([tokyo, tokyo]))
  expect decisions.check_marks(samples.labeled([tokyo, osaka])) fails Conflict.shared_mark(
    twins_mark,
    "tokyo's E000",
    "osaka's E001",
  )
}

// One `same` can cause both conflicts. Then the earlier decision that it breaks is named.
fn expect_conflict(list: [Decision]) {
  var broken = list.filter(one => one is :same(_, _))
  for one in list {
    broken.push(one)
    if samples.joins_keeps(broken) { break }
  }

  if samples.is_contradictory(broken) {
    expect Decisions.of(list) fails Conflict.contradiction(_, _)
  } else {
    expect Decisions.of(list) fails Conflict.two_keeps(_, _)
  }
}

test "matches a plain model" (drawn: List<SampleDecision>, top: List<Drawing>) {
  (all, head) = (samples.decided(drawn), samples.set_of("head", top))
  for count in 0..=all.size {
    list = all[..count]
    if samples.is_contradictory(list) or samples.joins_keeps(list) {
      expect_conflict(list)
      return
    }

    decisions = Decisions.of(list)
    all_marks = SampleShape.all.map(shape => samples.mark(shape))
    for left in all_marks {
      for right in all_marks.filter(mark => mark != left) {
        expect decisions.settles(left, right) == samples.is_settled(list, left, right)
      }
    }

    if samples.joins_head(list, head) {
      expect decisions.check_head(head) fails Conflict.joined_head(_, _)
    } else {
      _ = decisions.check_head(head)
    }
  }
}
