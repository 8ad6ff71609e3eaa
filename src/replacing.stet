// Replaces a branch's shapes with the ones that `same` decisions keep.
import ./characters { CharacterSet }
import ./decisions { Decisions, Group }
import ./marks
import ./shapes { Shape }

pub type KeptShapes { decided: read Decisions, by_group: Map<Group, Shape> }

// Each group keeps its first shape in these sets, so the head office's has to come first.
pub fn KeptShapes.new(decided: Decisions, sets: [CharacterSet]) -> KeptShapes {
  var by_group = Map<Group, Shape>()
  for set in sets {
    for _, character in set.characters {
      group = decided.group_of(marks.of(character.shape)) else continue
      if not by_group.has(group) { by_group[group] = character.shape }
    }
  }

  KeptShapes { decided, by_group }
}

// Returns a branch's characters as if it had drawn the kept shapes.
pub fn KeptShapes.redraw(self, set: CharacterSet) -> CharacterSet {
  var redrawn = set
  for code, character in set.characters {
    group = @decided.group_of(marks.of(character.shape)) else continue
    redrawn.set_shape(code, @by_group[group])
  }

  redrawn
}

// Returns just the characters that were redrawn, as they were before.
pub fn replaced(set: CharacterSet, redrawn: CharacterSet) -> CharacterSet {
  var found = set.without_characters()
  for code, character in set.characters {
    if redrawn.shape_of(code) == character.shape { continue }
    found.add(code, character) catch _ { panic("a set's codes are distinct, and in its ranges") }
  }

  found
}
