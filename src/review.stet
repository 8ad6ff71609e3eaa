// Prints similar shapes side by side.
import ./characters { CharacterSet }
import ./codes { Code }
import ./decisions { Decisions }
import ./marks
import ./reports { Outcome }
import ./shapes { Shape }
import ./similarity { Pair, Percent }

const legend =
  "The third picture lays one over the other: + is ink in both, and L or R in just one."

// Reviews the characters from position `first_new` on, each against all the others. `outcomes` say
// which offices a character came from.
pub fn print<E>(
  set: CharacterSet,
  first_new: Size,
  within: Percent,
  decided: Decisions,
  outcomes: [Outcome],
  add: fn([u8]) fails E,
) {
  all = set.characters.map((_, character) => character.shape)
  all_marks = all.map(shape => marks.of(shape))
  var pairs = similarity.find(all, first_new, within)
  pairs.retain(pair => not decided.settles(all_marks[pair.left], all_marks[pair.right]))
  add("{pairs.size.with_noun("pair", "pairs")} of similar shapes to review\n")
  if not pairs.is_empty() { add("{legend}\n") }

  captions = captions_of(set, outcomes)
  for pair in pairs {
    add("\n{pair.differing.with_noun("dot differs", "dots differ")}{alignment(all, pair)}\n")
    add("  left:  {captions.value_at(pair.left)}\n  right: {captions.value_at(pair.right)}\n")
    add("  undecided {all_marks[pair.left]} {all_marks[pair.right]}\n")
    add(side_by_side([all[pair.left].rows(), all[pair.right].rows(), overlay(all, pair)]))
  }
}

// Each caption is like "E001 たか, osaka's E000", and they're in the order of the set's characters.
fn captions_of(set: CharacterSet, outcomes: [Outcome]) -> Map<Code, Text> {
  var captions = Map<Code, Text>()
  for code, character in set.characters {
    captions[code] = codes.hex(code) + character.readings.map(reading => " {reading}").join("")
  }

  for outcome in outcomes {
    for code, new_code in outcome.new_codes {
      captions[new_code].add(", {outcome.office.label}'s {codes.hex(code)}")
    }
  }

  captions
}

fn alignment(all: [Shape], pair: Pair) -> Text {
  (left, right) = (all[pair.left], all[pair.right])
  var text = ""
  if (left.width, left.height) != (right.width, right.height) {
    text.add(", stretched to {pair.grid.width}x{pair.grid.height}")
  }

  if pair.slide != similarity.Slide {} { text.add(", with the right one slid by a dot") }
  text
}

fn overlay(all: [Shape], pair: Pair) -> List<Text> {
  Pair { grid, slide, .. } = pair
  var rows = List<Text>()
  for y in min(slide.y, 0)..grid.height + max(slide.y, 0) {
    var row = ""
    for x in min(slide.x, 0)..grid.width + max(slide.x, 0) {
      is_left = grid.has_ink(all[pair.left], x, y)
      row.push(overlaid(is_left, grid.has_ink(all[pair.right], x - slide.x, y - slide.y)))
    }

    rows.push(row)
  }

  rows
}

table overlaid(is_left: Bool, is_right: Bool) -> Ascii {
  true  | true  => '+'
  true  | false => 'L'
  false | true  => 'R'
  false | false => '.'
}

// The last picture is the tallest.
fn side_by_side(pictures: [List<Text>; 3]) -> Text {
  var text = ""
  for y in 0..pictures[2].size {
    for picture in pictures {
      text.add("  {(picture.get(y) else "").pad_end(picture[0].size)}")
    }

    text.add("\n")
  }

  text
}
