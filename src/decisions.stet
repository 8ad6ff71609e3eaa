// What a reviewer has decided about shapes, and the groups that those decisions make.
import graph { UnionFind }
import ./characters { CharacterSet }
import ./codes { Code }
import ./marks { Mark }
import ./shapes { Shape }

pub type Decision = same(Mark, Mark) | different(Mark, Mark) | keep(Mark)

fn Decision.named_marks(self) -> List<Mark> {
  match self {
    :same(left, right) | :different(left, right) => [left, right]
    :keep(mark) => [mark]
  }
}

// The marks that `same` decisions join have one number.
pub type Group = Size

pub type Decisions {
  pub readonly list: List<Decision> = [],
  groups: Map<Mark, Group> = Map(),    // has just the marks that a decision names
  apart: Set<(Group, Group)> = Set(),  // the groups that have a `different` between them
  kept: Map<Group, Mark> = Map(),      // the groups that have a `keep`
}
  claim are_groups_of(@list, @groups) and not is_contradictory(@list)
  claim are_keeps_of(@list, @groups, @kept)

pub type Conflict =
  | contradiction(Mark, Mark)
  | two_keeps(Mark, Mark)
  | shared_mark(Mark, first_place: Text, second_place: Text)
  | joined_head(Code, Code)
  | replaced_head(Code, kept: Mark, place: Text)

pub Conflict is Shown {
  fn text(self) -> Text {
    match self {
      :contradiction(left, right) => {
        "{left} and {right} were decided different, but `same` decisions join them"
      }
      :two_keeps(first, second) => {
        "{first} and {second} can't both be kept, since `same` decisions join them"
      }
      :shared_mark(mark, first, second) => "{mark} fits two different bitmaps, {first} and {second}"
      :joined_head(first, second) => {
        "the head office's {codes.hex(first)} and {codes.hex(second)} would be in one group"
      }
      :replaced_head(code, kept, place) => {
        "keeping {kept}, {place}, would change the head office's {codes.hex(code)}"
      }
    }
  }
}

fn Decisions.of(list: [Decision]) -> Decisions {
  claim fails == (is_contradictory(list) or not has_one_keep_per_group(list))
  claim if succeeds { result.list == list }

  groups = groups_of(list)
  var apart = Set<(Group, Group)>(), kept = Map<Group, Mark>()
  for at, decision in list {
    invariant are_keeps_of(list[..at], groups, kept)

    match decision {
      :same(_, _) => {}
      :different(left, right) => {
        if groups[left] == groups[right] { fail Conflict.contradiction(left, right) }
        apart.add((groups[left], groups[right]))
      }
      :keep(mark) => {
        first = kept.get_or_insert(groups[mark], mark)
        if first != mark { fail Conflict.two_keeps(first, mark) }
      }
    }
  }

  Decisions { list, groups, apart, kept }
}

fn groups_of(list: [Decision]) -> Map<Mark, Group> {
  claim are_groups_of(list, result)

  numbers = number_marks(list)
  var sets = UnionFind.new()
  for at, decision in list {
    invariant every a, first in numbers {
      every b, second in numbers {
        (sets.smallest_in_set(first) == sets.smallest_in_set(second)) == joins(list[..at], a, b)
      }
    }

    if decision is :same(left, right) { _ = sets.union(numbers[left], numbers[right]) }
  }

  var groups = Map<Mark, Group>()
  spec joined = sets
  for mark, number in numbers {
    invariant every done, group in groups {
      numbers.get(done) is some(its) and group == joined.smallest_in_set(its)
    }

    groups[mark] = sets.find(number)
  }

  groups
}

fn number_marks(list: [Decision]) -> Map<Mark, Size> {
  claim every mark: Mark { result.has(mark) == names(list, mark) }
  claim every a, first in result {
    every b, second in result { (first == second) == (a == b) }
  }

  var numbers = Map<Mark, Size>()
  for decision in list {
    invariant every _, number in numbers { number < numbers.size }

    for mark in decision.named_marks() {
      if not numbers.has(mark) { numbers[mark] = numbers.size }
    }
  }

  numbers
}

// Returns none for a mark that no decision names.
pub fn Decisions.group_of(self, mark: Mark) -> Group? { @groups.get(mark) }

pub fn Decisions.has_keep_for(self, mark: Mark) -> Bool {
  claim result == @list.has(:keep(mark))

  @group_of(mark) is some(group) and @kept.get(group) == mark
}

// Whether a pair of shapes needs no more review.
pub fn Decisions.settles(self, left_mark: Mark, right_mark: Mark) -> Bool {
  (some(left), some(right)) = (@group_of(left_mark), @group_of(right_mark)) else return false
  left == right or @apart.has((left, right)) or @apart.has((right, left))
}

// The sets of characters that a command's decisions have to fit.
pub data OfficeSets { all: List<LabeledSet>, purpose: Purpose }

// `label` is what a conflict calls the set.
pub data LabeledSet { label: Str, set: read CharacterSet }

pub type Purpose = merge | review

// In a merge, the first set is the head office's. A review has no head office.
fn OfficeSets.head(self) -> read CharacterSet? {
  if @purpose is :merge { @all.first()?.set } else { none }
}

pub fn OfficeSets.accept(self, list: [Decision]) -> Decisions {
  // Rule 2, Rule 3 and Rule 10: decisions that would break one of them are refused.
  claim succeeds == @allow(list)
  claim if succeeds { result.list == list }

  decisions = Decisions.of(list)
  found = decisions.check_marks(@all)
  if @head() is some(head) {
    decisions.check_keeps(head, decisions.check_head(head), found)
  }

  decisions
}

// A bitmap, and where it was first found, such as "osaka's E000".
data Sighting { shape: Shape, place: Text }

// Fails if a decision's mark fits two different bitmaps, since nothing says which one was meant.
// Returns the first sighting of each of their marks that the sets have.
fn Decisions.check_marks(self, sets: [LabeledSet]) -> Map<Mark, Sighting> {
  claim succeeds == has_one_bitmap_per_mark(@list, sets)
  claim if succeeds { @are_found_in(sets, result) }

  var found = Map<Mark, Sighting>()
  for at, office in sets {
    for code, character in office.set.characters {
      invariant every mark, first in found {
        marks.of(first.shape) == mark and is_drawn(sets, first.shape)
      }

      invariant every other in sets[..at] {
        every _, done in other.set.characters { @has_noted(found, done.shape) }
      }

      invariant every other, done in office.set.characters {
        _rest.has(other) or @has_noted(found, done.shape)
      }

      mark = marks.of(character.shape)
      if not @groups.has(mark) { continue }

      place = "{office.label}'s {codes.hex(code)}"
      first = found.get_or_insert(mark, Sighting { shape: character.shape, place })
      if first.shape != character.shape { fail Conflict.shared_mark(mark, first.place, place) }
    }
  }

  found
}

spec fn Decisions.are_found_in(self, sets: [LabeledSet], found: Map<Mark, Sighting>) -> Bool {
  (every mark, first in found {
    marks.of(first.shape) == mark and is_drawn(sets, first.shape)
  })
    and every shape: Shape {
      if is_drawn(sets, shape) { @has_noted(found, shape) }
    }
}

spec fn Decisions.has_noted(self, found: Map<Mark, Sighting>, shape: Shape) -> Bool {
  if @groups.has(marks.of(shape)) {
    found.get(marks.of(shape)) is some(first) and first.shape == shape
  }
}

// Fails if a group has two different shapes of the head office's, since neither can be replaced.
// Returns the head office's first code in each group that has one.
fn Decisions.check_head(self, head: CharacterSet) -> Map<Group, Code> {
  claim succeeds == has_one_shape_per_group(@list, head)
  claim if succeeds {
    every group, first in result {
      head.shape_of(first) is some(shape) and @group_of(marks.of(shape)) == group
    }
  }

  claim if succeeds {
    every _, character in head.characters {
      if @group_of(marks.of(character.shape)) is some(group) {
        result.get(group) is some(first) and head.shape_of(first) == character.shape
      }
    }
  }

  var first_codes = Map<Group, Code>()
  for code, character in head.characters {
    invariant every group, first in first_codes {
      head.shape_of(first) is some(shape) and @group_of(marks.of(shape)) == group
    }

    invariant every other, done in head.characters {
      if not _rest.has(other) and @group_of(marks.of(done.shape)) is some(group) {
        first_codes.get(group) is some(first) and head.shape_of(first) == done.shape
      }
    }

    group = @group_of(marks.of(character.shape)) else continue
    first = first_codes.get_or_insert(group, code)
    if head.shape_of(first) != character.shape { fail Conflict.joined_head(first, code) }
  }

  first_codes
}

// Fails if a `keep` would replace the head office's shape. One whose own shape wasn't found has no
// effect, so it replaces nothing.
fn Decisions.check_keeps(
  self,
  head: CharacterSet,
  head_codes: Map<Group, Code>,
  found: Map<Mark, Sighting>,
) {
  claim succeeds == every group, mark in @kept {
    if head_codes.get(group) is some(code) and found.get(mark) is some(first) {
      head.shape_of(code) == first.shape
    }
  }

  for group, mark in @kept {
    code = head_codes.get(group) else continue
    chosen = found.get(mark) else continue
    if head.shape_of(code) != chosen.shape { fail Conflict.replaced_head(code, mark, chosen.place) }
  }
}

// ## What the claims mean

// Whether `same` decisions join two marks, directly or through others.
pub spec fn joins(list: [Decision], a: Mark, b: Mark) -> Bool {
  claim if result and a != b { names(list, a) and names(list, b) }

  last = list.last() else return a == b
  earlier = list[..list.size - 1]
  joins(earlier, a, b)
    or last is :same(left, right)
      and (joins(earlier, a, left) and joins(earlier, right, b)
        or joins(earlier, a, right) and joins(earlier, left, b))
}

pub spec fn Decisions.calls_different(self, a: Shape, b: Shape) -> Bool {
  any decision in @list {
    decision is :different(left, right)
      and joins(@list, marks.of(a), left)
      and joins(@list, marks.of(b), right)
  }
}

// Whether the decisions have none of the five conflicts.
pub spec fn OfficeSets.allow(self, list: [Decision]) -> Bool {
  not is_contradictory(list)
    and has_one_keep_per_group(list)
    and has_one_bitmap_per_mark(list, @all)
    and if @purpose is :merge and @all.first() is some(head) {
      has_one_shape_per_group(list, head.set) and has_nothing_overruled(list, @all, head.set)
    }
}

spec fn is_contradictory(list: [Decision]) -> Bool {
  any decision in list {
    decision is :different(left, right) and joins(list, left, right)
  }
}

spec fn has_one_keep_per_group(list: [Decision]) -> Bool {
  every first in list {
    every second in list {
      if first is :keep(a) and second is :keep(b) and joins(list, a, b) { a == b }
    }
  }
}

pub spec fn has_one_bitmap_per_mark(list: [Decision], sets: [LabeledSet]) -> Bool {
  every a: Shape {
    every b: Shape {
      if is_drawn(sets, a) and is_drawn(sets, b) and marks.of(a) == marks.of(b) {
        a == b or not names(list, marks.of(a))
      }
    }
  }
}

spec fn has_one_shape_per_group(list: [Decision], head: CharacterSet) -> Bool {
  every _, a in head.characters {
    every _, b in head.characters {
      (left, right) = (marks.of(a.shape), marks.of(b.shape))
      if names(list, left) and names(list, right) and joins(list, left, right) {
        a.shape == b.shape
      }
    }
  }
}

pub spec fn has_nothing_overruled(list: [Decision], sets: [LabeledSet], set: CharacterSet) -> Bool {
  every _, character in set.characters { not is_overruled(list, sets, character.shape) }
}

// Whether a `keep` chooses another shape for this one's group, and the sets have that shape.
pub spec fn is_overruled(list: [Decision], sets: [LabeledSet], shape: Shape) -> Bool {
  opaque

  any kept: Shape {
    kept != shape and is_chosen_for(list, kept, shape) and is_drawn(sets, kept)
  }
}

// Whether a `keep` chooses `kept` for the group that `shape` is in.
pub spec fn is_chosen_for(list: [Decision], kept: Shape, shape: Shape) -> Bool {
  list.has(:keep(marks.of(kept))) and joins(list, marks.of(shape), marks.of(kept))
}

pub proof fn choice_covers_whole_group(decided: Decisions) {
  claim every kept: Shape {
    every a: Shape {
      every b: Shape {
        if is_chosen_for(decided.list, kept, a) and joins(decided.list, marks.of(a), marks.of(b)) {
          is_chosen_for(decided.list, kept, b)
        }
      }
    }
  }
}

pub spec fn is_drawn(sets: [LabeledSet], shape: Shape) -> Bool {
  any office in sets {
    any _, character in office.set.characters { character.shape == shape }
  }
}

spec fn names(list: [Decision], mark: Mark) -> Bool {
  any decision in list { decision.named_marks().has(mark) }
}

spec fn are_keeps_of(list: [Decision], groups: Map<Mark, Group>, kept: Map<Group, Mark>) -> Bool {
  (every group, mark in kept { list.has(:keep(mark)) and groups.get(mark) == group })
    and every decision in list {
      if decision is :keep(mark) { groups.get(mark) is some(group) and kept.get(group) == mark }
    }
}

spec fn are_groups_of(list: [Decision], groups: Map<Mark, Group>) -> Bool {
  (every mark: Mark { groups.has(mark) == names(list, mark) }) and every a, first in groups {
    every b, second in groups { (first == second) == joins(list, a, b) }
  }
}
