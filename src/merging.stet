// Merges the branches' characters into the head office's.
import codec
import sha256
import ./characters { Character, CharacterSet, Name }
import ./codes { Code }
import ./shapes { Shape }

pub type Merged { pub readonly set: CharacterSet, code_by_shape: Map<Shape, Code> }
  claim every shape, code in @code_by_shape { @set.shape_of(code) == shape }
  claim every _, character in @set.characters { @code_by_shape.has(character.shape) }

// Whether some code in the merged set has this shape.
pub spec fn Merged.has_shape(self, shape: Shape) -> Bool { @code_by_shape.has(shape) }

// The head office's ranges have fewer free codes than the branches have new shapes.
pub data NoRoom { needed: Int, free: Int }

pub NoRoom is Shown {
  fn text(self) -> Text {
    "the branches have {@needed.with_noun("new shape", "new shapes")}, but the head office's ranges have "
      + @free.with_noun("free code", "free codes")
  }
}

// Each new shape gets the lowest free code, in the order of the branches and of their files.
pub fn merge(head: CharacterSet, branches: [CharacterSet]) -> Merged {
  claim if succeeds { keeps_codes(head, result.set) }
  claim if succeeds {
    every branch in branches { includes(result, branch) }
  }

  claim if succeeds { adds_no_duplicate(head, result.set) }

  var merged = Merged.of_head(head), free_codes = head.free_codes().reversed()
  for at, branch in branches {
    invariant keeps_codes(head, merged.set) and adds_no_duplicate(head, merged.set)
    invariant every done in branches[..at] { includes(merged, done) }

    for old_code, character in branch.characters {
      invariant every done in branches[..at] { includes(merged, done) }
      invariant every code, done in branch.characters {
        _rest.has(code) or merged.has_shape(done.shape)
      }

      if not merged.include(old_code, character, edit free_codes) { fail shortage(head, branches) }
    }
  }

  merged.set.rename(name_for(merged.set))
  merged
}

// Every code that `before` has stands for the same shape in `after`.
spec fn keeps_codes(before: CharacterSet, after: CharacterSet) -> Bool {
  every code, character in before.characters { after.shape_of(code) == character.shape }
}

pub spec fn includes(merged: Merged, office: CharacterSet) -> Bool {
  every _, character in office.characters { merged.has_shape(character.shape) }
}

// Two codes have the same shape only if the head office already had both.
spec fn adds_no_duplicate(head: CharacterSet, set: CharacterSet) -> Bool {
  every code, character in set.characters {
    every other_code, other in set.characters {
      code == other_code or character.shape != other.shape or head.characters.has(code)
    }
  }
}

fn Merged.of_head(head: CharacterSet) -> Merged {
  claim identical(result.set, head)

  var code_by_shape = Map<Shape, Code>()
  for code, character in head.characters {
    if not code_by_shape.has(character.shape) { code_by_shape[character.shape] = code }
  }

  Merged { set: head, code_by_shape }
}

// Returns false if the character needs a code of its own, and there's none left.
fn Merged.include(
  edit self,
  old_code: Code,
  character: Character,
  edit free_codes: List<Code>,
) -> Bool {
  claim if result { @has_shape(character.shape) }
  claim every shape, _ in old @code_by_shape { @has_shape(shape) }
  claim keeps_codes(old @set, @set)
  claim every code, added in @set.characters {
    (old @set).characters.has(code)
      or not (old self).has_shape(added.shape) and @code_by_shape.get(added.shape) == code
  }

  if @code_for(character.shape, old_code) is some(code) {
    @set.add_readings(code, character.readings)
    return true
  }

  code = free_codes.pop() else return false
  @set.add(code, character) catch _ { panic("a free code is in a range, and has no shape") }
  @code_by_shape[character.shape] = code
  true
}

fn shortage(head: CharacterSet, branches: [CharacterSet]) -> NoRoom {
  var new_shapes = Set<Shape>()
  for branch in branches {
    for _, character in branch.characters { new_shapes.add(character.shape) }
  }

  for _, character in head.characters { _ = new_shapes.swap_remove(character.shape) }
  NoRoom { needed: new_shapes.size, free: head.free_codes().size }
}

// The name is a fingerprint of which code has which shape. If the merged set kept the head office's
// name, a held-back document of that office could later be read with it, and its unknown code would
// take the shape of whichever branch's character had been given that code.
fn name_for(set: CharacterSet) -> Name {
  var hash = sha256.Sha256.new()
  for code in set.characters.keys().sorted() {
    shape = set.characters[code].shape
    hash.add(concat([u32(code).be_bytes(), [u8(shape.width), u8(shape.height)], shape.bits]))
  }

  Name("merged-{codec.hex(hash.digest()[..6])}")
}

// Returns the merged code for a shape that an office had at `old_code`. The code stays as it was if
// it can, which matters where the head office has one shape at two codes.
pub fn Merged.code_for(self, shape: Shape, old_code: Code) -> Code? {
  claim (result is not none) == @has_shape(shape)
  claim if result is some(code) { @set.shape_of(code) == shape }
  claim if @set.shape_of(old_code) == shape { result == old_code }

  if @set.shape_of(old_code) == shape { old_code } else { @code_by_shape.get(shape) }
}
