// Small sets of characters for the tests.
import ./characters { Character, CharacterSet, Name, Reading }
import ./codes { Code, Range }
import ./decisions { Decision, LabeledSet }
import ./marks { Mark }
import ./shapes { Shape }

// There are only a few codes and shapes, so that offices often use the same ones.
pub table SampleCode | code: Code {
  first              | '\u{E000}'
  second             | '\u{E001}'
  third              | '\u{E002}'
  far                | '\u{F0000}'
  like_a_byte        | '\u{10FE8D}'  // A listing also uses this for a name's stray byte 8D.
}

pub table SampleShape | picture: Str {
  cross               | ".#./###/.#."
  dotted_cross        | ".##/###/.#."
  flat_cross          | ".#.###.#."
  box                 | "###/#.#/###"
  blank               | "."
}

pub table SampleReading | text: Str {
  taka                  | "たか"
  yoshi                 | "よし"
}

pub data Drawing { code: SampleCode, shape: SampleShape, readings: List<SampleReading> }

// Makes a shape from rows with slashes between them.
pub fn shape(picture: Str) -> Shape {
  Shape.from_rows(picture.split('/').list()) else panic("the picture is a rectangle")
}

// Only the first drawing for each code is used. There's room for every sample shape besides.
pub fn set_of(name: Name, drawings: [Drawing]) -> CharacterSet {
  var set = CharacterSet.new(name)
  set.add_range(Range { first: '\u{F0000}', last: '\u{F0005}' })
  set.add_range(Range { first: '\u{E000}', last: '\u{E002}' })
  set.add_range(Range { first: '\u{10FE8D}', last: '\u{10FE8D}' })
  for drawing in drawings {
    if set.characters.has(drawing.code.code) { continue }
    readings = drawing.readings.map(reading => Reading(reading.text))
    set.add(drawing.code.code, Character { shape: shape(drawing.shape.picture), readings })
  }

  set
}

// Each set goes by its name.
pub fn labeled(sets: [CharacterSet]) -> List<LabeledSet> {
  List.filled_by(sets.size, at => LabeledSet { label: sets[at].name, set: sets[at] })
}

// What a reader sees: the text, with each private code replaced by its picture.
pub fn drawn(record: Str, set: CharacterSet) -> Text? {
  var seen = ""
  for c in record.chars {
    if Int(c) < 0xE000 {
      seen.push_char(c)
    } else {
      seen.add("{(try set.shape_of(Code(c))).rows()}")
    }
  }

  seen
}

// These two bitmaps have one mark. A search of a few seconds found them.
pub const twins: [Str; 2] = [
  "......../#....###/##..##../...#...#",
  "......../##..##.#/#.#.##../...###..",
]

pub const twins_mark: Mark = "65330b6256b8"

pub type SampleDecision =
  | same(SampleShape?, SampleShape?)
  | different(SampleShape?, SampleShape?)
  | keep(SampleShape?)

// None stands for a mark that no office has.
pub fn mark(sample: SampleShape?) -> Mark { marks.of(shape(sample?.picture else "####")) }

pub fn decided(list: [SampleDecision]) -> List<Decision> {
  list.map(one => match one {
    :same(left, right) => Decision.same(mark(left), mark(right))
    :different(left, right) => Decision.different(mark(left), mark(right))
    :keep(kept) => Decision.keep(mark(kept))
  })
}

pub fn line_of(decision: Decision) -> Text {
  match decision {
    :same(left, right) => "same {left} {right}\n"
    :different(left, right) => "different {left} {right}\n"
    :keep(kept) => "keep {kept}\n"
  }
}

// A slow model: the marks that `same` joins to this one, directly or through others.
pub fn group(list: [Decision], start: Mark) -> Set<Mark> {
  var found = Set.of([start]), earlier_size = 0
  while found.size > earlier_size {
    earlier_size = found.size
    for one in list {
      if one is :same(left, right) and (found.has(left) or found.has(right)) {
        found.extend([left, right])
      }
    }
  }

  found
}

pub fn is_contradictory(list: [Decision]) -> Bool {
  list.any(one => one is :different(left, right) and group(list, left).has(right))
}

pub fn kept_marks(list: [Decision]) -> List<Mark> {
  Set.of(list.filter_map(one => if one is :keep(kept) { some(kept) } else { none })).keys()
}

pub fn joins_keeps(list: [Decision]) -> Bool { joins_two_of(list, kept_marks(list)) }

pub fn is_settled(list: [Decision], left: Mark, right: Mark) -> Bool {
  (lefts, rights) = (group(list, left), group(list, right))
  lefts.has(right) or list.any(one => {
    one is :different(a, b) and (lefts.has(a) and rights.has(b) or lefts.has(b) and rights.has(a))
  })
}

pub fn joins_head(list: [Decision], head: CharacterSet) -> Bool {
  joins_two_of(list, marks_in(head))
}

// The first set is the head office's.
fn replaces_head(list: [Decision], sets: [CharacterSet]) -> Bool {
  drawn_marks = sets.flat_map(set => marks_in(set))
  kept_marks(list).filter(kept => drawn_marks.has(kept)).any(kept => {
    marks_in(sets[0]).any(own => own != kept and group(list, kept).has(own))
  })
}

pub fn refuses_merge(list: [Decision], sets: [CharacterSet]) -> Bool {
  is_contradictory(list)
    or joins_keeps(list)
    or joins_head(list, sets[0])
    or replaces_head(list, sets)
}

pub fn marks_in(set: CharacterSet) -> List<Mark> {
  set.characters.map((_, character) => marks.of(character.shape))
}

fn joins_two_of(list: [Decision], all: [Mark]) -> Bool {
  all.any(one => all.any(other => other != one and group(list, one).has(other)))
}
