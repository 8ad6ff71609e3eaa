// Replaces a branch's shapes with the ones that `same` decisions keep.
import ./characters { CharacterSet }
import ./codes { Code }
import ./decisions { Decision, Decisions, Group, LabeledSet }
import ./marks
import ./shapes { Shape }

pub type KeptShapes {
  pub readonly decided: read Decisions,
  pub readonly sets: [LabeledSet],
  by_group: Map<Group, Shape>,
}
  claim every group, shape in @by_group {
    @decided.group_of(marks.of(shape)) == group and decisions.is_drawn(@sets, shape)
  }
  claim every office in @sets {
    every _, character in office.set.characters {
      wins_if_it_has_a_keep(@decided, @by_group, character.shape)
    }
  }

// Each group keeps the shape that its `keep` names, if these sets have it. Otherwise it keeps its
// first in them, so the head office's has to come first.
pub fn KeptShapes.new(decided: Decisions, sets: [LabeledSet]) -> KeptShapes {
  var by_group = Map<Group, Shape>()
  for at, office in sets {
    invariant every other in sets[..at] {
      every _, done in other.set.characters { wins_if_it_has_a_keep(decided, by_group, done.shape) }
    }

    for _, character in office.set.characters {
      invariant every other in sets[..at] {
        every _, done in other.set.characters {
          wins_if_it_has_a_keep(decided, by_group, done.shape)
        }
      }

      invariant every code, done in office.set.characters {
        _rest.has(code) or wins_if_it_has_a_keep(decided, by_group, done.shape)
      }

      mark = marks.of(character.shape)
      group = decided.group_of(mark) else continue
      if decided.has_keep_for(mark) or not by_group.has(group) { by_group[group] = character.shape }
    }
  }

  KeptShapes { decided, sets, by_group }
}

// Returns a branch's characters as if it had drawn the kept shapes.
pub fn KeptShapes.redraw(self, set: CharacterSet) -> CharacterSet {
  proved require decisions.has_one_bitmap_per_mark(@decided.list, @sets)
  proved require every _, character in set.characters { decisions.is_drawn(@sets, character.shape) }

  claim has_same_codes(set, result) and changes_only_by_same(@decided.list, set, result)
  claim decisions.has_nothing_overruled(@decided.list, @sets, result)

  var redrawn = set
  for code, character in set.characters {
    invariant has_same_codes(set, redrawn) and changes_only_by_same(@decided.list, set, redrawn)
    invariant every other, done in redrawn.characters {
      if _rest.has(other) {
        set.shape_of(other) == done.shape
      } else {
        not decisions.is_overruled(@decided.list, @sets, done.shape)
      }
    }

    proof no_keep_overrules(self, character.shape)
    group = @decided.group_of(marks.of(character.shape)) else continue
    redrawn.set_shape(code, @by_group[group])
  }

  redrawn
}

// No `keep` overrules the shape that a character is redrawn with, or is left with.
proof fn no_keep_overrules(kept: KeptShapes, shape: Shape) {
  require decisions.has_one_bitmap_per_mark(kept.decided.list, kept.sets)

  claim if kept.decided.group_of(marks.of(shape)) is some(group) {
    if kept.by_group.get(group) is some(redrawn) {
      not decisions.is_overruled(kept.decided.list, kept.sets, redrawn)
    }
  } else {
    not decisions.is_overruled(kept.decided.list, kept.sets, shape)
  }
}

// Returns just the characters that were redrawn, as they were before.
pub fn replaced(set: CharacterSet, redrawn: CharacterSet) -> CharacterSet {
  claim result.name == set.name and result.ranges == set.ranges
  claim every code: Code {
    result.characters.get(code)
      == if is_replaced(set, redrawn, code) { set.characters.get(code) } else { none }
  }

  var found = set.without_characters()
  for code, character in set.characters {
    if redrawn.shape_of(code) == character.shape { continue }
    found.add(code, character) catch _ { panic("a set's codes are distinct, and in its ranges") }
  }

  found
}

// ## What the claims mean

pub spec fn has_same_codes(set: CharacterSet, redrawn: CharacterSet) -> Bool {
  redrawn.name == set.name
    and every code: Code { redrawn.characters.has(code) == set.characters.has(code) }
}

// Whether each character keeps its readings, and has its shape or one that `same` joins to it.
pub spec fn changes_only_by_same(
  list: [Decision],
  set: CharacterSet,
  redrawn: CharacterSet,
) -> Bool {
  every code, before in set.characters {
    redrawn.characters.get(code) is some(after)
      and after.readings == before.readings
      and may_become(list, before.shape, after.shape)
  }
}

// If a `keep` names this shape's mark, the shape that its group keeps has that mark.
spec fn wins_if_it_has_a_keep(
  decided: Decisions,
  by_group: Map<Group, Shape>,
  shape: Shape,
) -> Bool {
  mark = marks.of(shape)
  if decided.list.has(:keep(mark)) and decided.group_of(mark) is some(group) {
    by_group.get(group) is some(kept) and marks.of(kept) == mark
  }
}

// It isn't enough that two bitmaps have one mark.
spec fn may_become(list: [Decision], before: Shape, after: Shape) -> Bool {
  (old_mark, new_mark) = (marks.of(before), marks.of(after))
  after == before or new_mark != old_mark and decisions.joins(list, old_mark, new_mark)
}

pub spec fn is_replaced(set: CharacterSet, redrawn: CharacterSet, code: Code) -> Bool {
  set.shape_of(code) is some(shape) and redrawn.shape_of(code) != shape
}
