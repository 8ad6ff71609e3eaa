// Merges the branches' characters into the head office's.
import codec
import sha256
import ./characters { Character, CharacterSet, Name }
import ./codes { Code }
import ./shapes { Shape }

pub type Merged { pub readonly set: CharacterSet, code_by_shape: Map<Shape, Code> }
  claim every shape, code in @code_by_shape { @set.shape_of(code) == shape }
  claim every _, character in @set.characters { @code_by_shape.has(character.shape) }

// Whether some code in the merged set has this shape.
pub spec fn Merged.has_shape(self, shape: Shape) -> Bool { @code_by_shape.has(shape) }

// The head office's ranges have fewer free codes than the branches have new shapes.
pub data NoRoom { needed: Int, free: Int }

pub NoRoom is Shown {
  fn text(self) -> Text {
    "the branches have {@needed.with_noun("new shape", "new shapes")}, but the head office's ranges have "
      + @free.with_noun("free code", "free codes")
  }
}

// Each new shape gets the lowest free code, in the order of the branches and of their files.
pub fn merge(head: CharacterSet, branches: [CharacterSet]) -> Merged {
  claim if succeeds { keeps_head(head, result.set) }
  claim if succeeds {
    every branch in branches { includes(result, branch) and keeps_readings(result, branch) }
  }

  claim if succeeds { adds_no_duplicate(head, result.set) }
  claim if succeeds { adds_only_from(head, branches, result.set) }

  var merged = Merged.of_head(head), free_codes = head.free_codes().reversed()
  for at, branch in branches {
    invariant keeps_head(head, merged.set) and adds_no_duplicate(head, merged.set)
    invariant adds_only_from(head, branches, merged.set)
    invariant every done in branches[..at] {
      includes(merged, done) and keeps_readings(merged, done)
    }

    for old_code, character in branch.characters {
      invariant keeps_head(head, merged.set) and adds_no_duplicate(head, merged.set)
      invariant adds_only_from(head, branches, merged.set)
      invariant every done in branches[..at] {
        includes(merged, done) and keeps_readings(merged, done)
      }

      invariant every code, done in branch.characters {
        _rest.has(code) or merged.has_shape(done.shape) and merged.has_readings(code, done)
      }

      if not merged.include(old_code, character, edit free_codes) { fail shortage(head, branches) }
    }
  }

  merged.set.rename(name_for(merged.set))
  merged
}

// `after` has the same ranges as `before`, and each of its codes, with that code's shape and
// readings.
spec fn keeps_head(before: CharacterSet, after: CharacterSet) -> Bool {
  after.ranges == before.ranges and every code, character in before.characters {
    after.characters.get(code) is some(kept)
      and kept.shape == character.shape
      and every reading in character.readings { kept.readings.has(reading) }
  }
}

spec fn keeps_readings(merged: Merged, office: CharacterSet) -> Bool {
  every code, character in office.characters { merged.has_readings(code, character) }
}

// Whether the code that an office's character is given has all of that character's readings.
spec fn Merged.has_readings(self, old_code: Code, character: Character) -> Bool {
  @code_for(character.shape, old_code) is some(code)
    and @set.characters.get(code) is some(kept)
    and every reading in character.readings { kept.readings.has(reading) }
}

// Each code is the head office's, or has a shape that a branch drew.
spec fn adds_only_from(head: CharacterSet, branches: [CharacterSet], set: CharacterSet) -> Bool {
  every code, character in set.characters {
    head.characters.has(code) or any branch in branches { has_drawn(branch, character.shape) }
  }
}

spec fn has_drawn(office: CharacterSet, shape: Shape) -> Bool {
  any _, character in office.characters { character.shape == shape }
}

pub spec fn includes(merged: Merged, office: CharacterSet) -> Bool {
  every _, character in office.characters { merged.has_shape(character.shape) }
}

// Two codes have the same shape only if the head office already had both.
spec fn adds_no_duplicate(head: CharacterSet, set: CharacterSet) -> Bool {
  every code, character in set.characters {
    every other_code, other in set.characters {
      code == other_code or character.shape != other.shape or head.characters.has(code)
    }
  }
}

fn Merged.of_head(head: CharacterSet) -> Merged {
  claim identical(result.set, head)

  var code_by_shape = Map<Shape, Code>()
  for code, character in head.characters {
    if not code_by_shape.has(character.shape) { code_by_shape[character.shape] = code }
  }

  Merged { set: head, code_by_shape }
}

// Returns false if the character needs a code of its own, and there's none left.
fn Merged.include(
  edit self,
  old_code: Code,
  character: Character,
  edit free_codes: List<Code>,
) -> Bool {
  claim if result {
    @has_shape(character.shape) and @has_readings(old_code, character)
  }

  claim every code: Code {
    every other: Character {
      if (old self).has_readings(code, other) { @has_readings(code, other) }
    }
  }

  claim every shape, _ in old @code_by_shape { @has_shape(shape) }
  claim keeps_head(old @set, @set)
  claim every code, added in @set.characters {
    (old @set).characters.has(code)
      or added.shape == character.shape
        and not (old self).has_shape(added.shape)
        and @code_by_shape.get(added.shape) == code
  }

  if @code_for(character.shape, old_code) is some(code) {
    @set.add_readings(code, character.readings)
    return true
  }

  code = free_codes.pop() else return false
  @set.add(code, character) catch _ { panic("a free code is in a range, and has no shape") }
  @code_by_shape[character.shape] = code
  true
}

fn shortage(head: CharacterSet, branches: [CharacterSet]) -> NoRoom {
  var new_shapes = Set<Shape>()
  for branch in branches {
    for _, character in branch.characters { new_shapes.add(character.shape) }
  }

  for _, character in head.characters { _ = new_shapes.swap_remove(character.shape) }
  NoRoom { needed: new_shapes.size, free: head.free_codes().size }
}

// The name is a fingerprint of which code has which shape. If the merged set kept the head office's
// name, a held-back document of that office could later be read with it, and its unknown code would
// take the shape of whichever branch's character had been given that code.
fn name_for(set: CharacterSet) -> Name {
  var hash = sha256.Sha256.new()
  for code in set.characters.keys().sorted() {
    shape = set.characters[code].shape
    hash.add(concat([u32(code).be_bytes(), [u8(shape.width), u8(shape.height)], shape.bits]))
  }

  Name("merged-{codec.hex(hash.digest()[..6])}")
}

// Returns the merged code for a shape that an office had at `old_code`. The code stays as it was if
// it can, which matters where the head office has one shape at two codes.
pub fn Merged.code_for(self, shape: Shape, old_code: Code) -> Code? {
  claim (result is not none) == @has_shape(shape)
  claim if result is some(code) { @set.shape_of(code) == shape }
  claim if @set.shape_of(old_code) == shape { result == old_code }

  if @set.shape_of(old_code) == shape { old_code } else { @code_by_shape.get(shape) }
}
