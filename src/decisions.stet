// What a reviewer has decided about pairs of shapes, and the groups that those decisions make.
import graph { UnionFind }
import ./characters { CharacterSet }
import ./codes { Code }
import ./marks { Mark }
import ./shapes { Shape }

pub type Verdict = same | different

pub data Decision { verdict: Verdict, left: Mark, right: Mark }

// The marks that `same` decisions join have one number.
pub type Group = Size

pub type Decisions {
  pub readonly list: List<Decision> = [],
  groups: Map<Mark, Group> = Map(),    // has just the marks that a decision names
  apart: Set<(Group, Group)> = Set(),  // the groups that have a `different` between them
}

pub type Conflict =
  | contradiction(Mark, Mark)
  | shared_mark(Mark, first_place: Text, second_place: Text)
  | joined_head(Code, Code)

pub Conflict is Shown {
  fn text(self) -> Text {
    match self {
      :contradiction(left, right) => {
        "{left} and {right} were decided different, but `same` decisions join them"
      }
      :shared_mark(mark, first, second) => "{mark} fits two different bitmaps, {first} and {second}"
      :joined_head(first, second) => {
        "the head office's {codes.hex(first)} and {codes.hex(second)} would be in one group"
      }
    }
  }
}

pub fn Decisions.new() -> Decisions { Decisions {} }

fn Decisions.of(list: [Decision]) -> Decisions {
  groups = groups_of(list)
  var apart = Set<(Group, Group)>()
  for decision in list {
    if decision.verdict is :same { continue }

    (left, right) = (groups[decision.left], groups[decision.right])
    if left == right { fail Conflict.contradiction(decision.left, decision.right) }
    apart.add((left, right))
  }

  Decisions { list, groups, apart }
}

fn groups_of(list: [Decision]) -> Map<Mark, Group> {
  numbers = number_marks(list)
  var sets = UnionFind.new()
  for decision in list {
    if decision.verdict is :same {
      _ = sets.union(numbers[decision.left], numbers[decision.right])
    }
  }

  var groups = Map<Mark, Group>()
  for mark, number in numbers { groups[mark] = sets.find(number) }
  groups
}

fn number_marks(list: [Decision]) -> Map<Mark, Size> {
  var numbers = Map<Mark, Size>()
  for decision in list {
    if not numbers.has(decision.left) { numbers[decision.left] = numbers.size }
    if not numbers.has(decision.right) { numbers[decision.right] = numbers.size }
  }

  numbers
}

// Returns none for a mark that no decision names.
pub fn Decisions.group_of(self, mark: Mark) -> Group? { @groups.get(mark) }

// Whether a pair of shapes needs no more review.
pub fn Decisions.settles(self, left_mark: Mark, right_mark: Mark) -> Bool {
  (some(left), some(right)) = (@group_of(left_mark), @group_of(right_mark)) else return false
  left == right or @apart.has((left, right)) or @apart.has((right, left))
}

// The characters that are being merged or reviewed. In a merge, one set is the head office's.
pub data Subject { sets: [CharacterSet], head: read CharacterSet? = none }

pub fn Subject.accept(self, list: [Decision]) -> Decisions {
  decisions = Decisions.of(list)
  decisions.check_marks(@sets)
  if @head is some(head) { decisions.check_head(head) }
  decisions
}

// Fails if a decision's mark fits two different bitmaps, since nothing says which one was meant.
fn Decisions.check_marks(self, sets: [CharacterSet]) {
  var found = Map<Mark, (Shape, Text)>()
  for set in sets {
    for code, character in set.characters {
      mark = marks.of(character.shape)
      if not @groups.has(mark) { continue }

      place = "{set.name}'s {codes.hex(code)}"
      (shape, first_place) = found.get_or_insert(mark, (character.shape, place))
      if shape != character.shape { fail Conflict.shared_mark(mark, first_place, place) }
    }
  }
}

// Fails if a group has two different shapes of the head office's, since neither can be replaced.
fn Decisions.check_head(self, head: CharacterSet) {
  var first_codes = Map<Group, Code>()
  for code, character in head.characters {
    group = @group_of(marks.of(character.shape)) else continue
    first = first_codes.get_or_insert(group, code)
    if head.shape_of(first) != character.shape { fail Conflict.joined_head(first, code) }
  }
}
