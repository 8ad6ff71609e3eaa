// Merges the branches' characters into the head office's.
import codec
import sha256
import ./characters { Character, CharacterSet, Name }
import ./codes { Code }
import ./shapes { Shape }

pub type Merged { pub readonly set: CharacterSet, code_by_shape: Map<Shape, Code> }

// The head office's ranges have fewer free codes than the branches have new shapes.
pub data NoRoom { needed: Int, free: Int }

pub NoRoom is Shown {
  fn text(self) -> Text {
    "the branches have {@needed.with_noun("new shape", "new shapes")}, but the head office's ranges have "
      + @free.with_noun("free code", "free codes")
  }
}

// Each new shape gets the lowest free code, in the order of the branches and of their files.
pub fn merge(head: CharacterSet, branches: [CharacterSet]) -> Merged {
  var merged = Merged.of_head(head), free_codes = head.free_codes().reversed()
  for branch in branches {
    for _, character in branch.characters {
      if not merged.include(character, edit free_codes) { fail shortage(head, branches) }
    }
  }

  merged.set.rename(name_for(merged.set))
  merged
}

fn Merged.of_head(head: CharacterSet) -> Merged {
  var code_by_shape = Map<Shape, Code>()
  for code, character in head.characters {
    if not code_by_shape.has(character.shape) { code_by_shape[character.shape] = code }
  }

  Merged { set: head, code_by_shape }
}

// Returns false if the character needs a code of its own, and there's none left.
fn Merged.include(edit self, character: Character, edit free_codes: List<Code>) -> Bool {
  if @code_by_shape.get(character.shape) is some(code) {
    @set.add_readings(code, character.readings)
    return true
  }

  code = free_codes.pop() else return false
  @set.add(code, character) catch _ { panic("a free code is in a range, and has no shape") }
  @code_by_shape[character.shape] = code
  true
}

fn shortage(head: CharacterSet, branches: [CharacterSet]) -> NoRoom {
  var new_shapes = Set<Shape>()
  for branch in branches {
    for _, character in branch.characters { new_shapes.add(character.shape) }
  }

  for _, character in head.characters { _ = new_shapes.swap_remove(character.shape) }
  NoRoom { needed: new_shapes.size, free: head.free_codes().size }
}

// The name is a fingerprint of which code has which shape. If the merged set kept the head office's
// name, a held-back document of that office could later be read with it, and its unknown code would
// take the shape of whichever branch's character had been given that code.
fn name_for(set: CharacterSet) -> Name {
  var hash = sha256.Sha256.new()
  for code in set.characters.keys().sorted() {
    shape = set.characters[code].shape
    hash.add(concat([u32(code).be_bytes(), [u8(shape.width), u8(shape.height)], shape.bits]))
  }

  Name("merged-{codec.hex(hash.digest()[..6])}")
}

// Returns the merged code for a shape that an office had at `old_code`. The code stays as it was if
// it can, which matters where the head office has one shape at two codes.
pub fn Merged.code_for(self, shape: Shape, old_code: Code) -> Code? {
  if @set.shape_of(old_code) == shape { old_code } else { @code_by_shape.get(shape) }
}
