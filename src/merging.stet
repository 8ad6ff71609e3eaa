// Merges the branches' characters into the head office's.
import sha256
import ./characters { Character, CharacterSet, Name }
import ./codes { Code }
import ./fingerprints { Fingerprint }
import ./shapes { Shape }

const name_prefix = "merged-"

pub type Merged { pub readonly set: CharacterSet, code_by_shape: Map<Shape, Code> }
  claim every shape, code in @code_by_shape { @set.shape_of(code) == shape }
  claim every _, character in @set.characters { @code_by_shape.has(character.shape) }

// Whether some code in the merged set has this shape.
pub spec fn Merged.has_shape(self, shape: Shape) -> Bool { @code_by_shape.has(shape) }

// The head office's ranges have fewer free codes than the branches have new shapes.
pub data NoRoom { needed: Int, free: Int }

pub NoRoom is Shown {
  fn text(self) -> Text {
    "the branches have {@needed.with_noun("new shape", "new shapes")}, but the head office's ranges have "
      + @free.with_noun("free code", "free codes")
  }
}

// Each new shape gets the lowest free code, in the order of the branches and of their files.
pub fn merge(head: CharacterSet, branches: [CharacterSet]) -> Merged {
  claim never panics except [name_for]
  claim terminates
  claim succeeds == (new_shapes(head, branches).size <= head.free_codes().size)

  // Rule 3: the head office's codes keep their shapes.
  claim if succeeds { preserves_codes(head, result.set) }

  // Rule 5: no character is lost.
  claim if succeeds {
    every branch in branches {
      includes(result, branch) and has_all_readings(result, branch)
    }
  }

  claim if succeeds { adds_no_duplicate(head, result.set) }
  claim if succeeds { adds_only_from(head, branches, result.set) }
  claim if succeeds {
    every at, code in head.free_codes() {
      result.set.characters.has(code) == (at < new_shapes(head, branches).size)
    }
  }

  var draft = Draft.new(head, branches)
  for at, branch in branches {
    invariant identical(draft.head, head) and identical(draft.branches, branches)
    invariant draft.free_codes == head.free_codes()
    invariant every done in branches[..at] { has_all_readings(draft.merged, done) }

    for old_code, character in branch.characters {
      invariant identical(draft.head, head) and identical(draft.branches, branches)
      invariant draft.free_codes == head.free_codes()
      invariant every done in branches[..at] { has_all_readings(draft.merged, done) }
      invariant every code, done in branch.characters {
        _rest.has(code) or draft.merged.has_readings(code, done)
      }

      draft.include(old_code, character)
    }
  }

  // `added` has just the new shapes, so there are as many of each.
  proof pigeonhole(draft.added, shape => shape, new_shapes(head, branches))
  proof pigeonhole(new_shapes(head, branches), shape => shape, draft.added)
  var merged = take draft.merged
  merged.set.rename(name_for(merged.set))
  merged
}

fn Merged.of_head(head: CharacterSet) -> Merged {
  claim identical(result.set, head)

  var code_by_shape = Map<Shape, Code>()
  for code, character in head.characters {
    if not code_by_shape.has(character.shape) { code_by_shape[character.shape] = code }
  }

  Merged { set: head, code_by_shape }
}

// A merge that's under way. `added` has the new shapes so far, and each has taken the next of the
// head office's free codes.
type Draft {
  head: read CharacterSet,
  branches: [CharacterSet],
  merged: Merged,
  free_codes: List<Code>,
  used_count: Size = 0,
  added: ProofOnly<List<Shape>> = proof_only([]),
}
  claim preserves_codes(@head, @merged.set)
  claim adds_no_duplicate(@head, @merged.set)
  claim adds_only_from(@head, @branches, @merged.set)
  claim @free_codes.all_distinct(code => code)
  claim every at, code in @free_codes {
    @head.is_free(code) and @merged.set.characters.has(code) == (at < @used_count)
  }
  claim @added.all_distinct(shape => shape)
  claim @added.size == @used_count <= @free_codes.size
  claim every shape in @added { is_new(@head, @branches, shape) }
  claim every shape: Shape {
    @merged.has_shape(shape) == (has_drawn(@head, shape) or @added.has(shape))
  }

fn Draft.new(head: CharacterSet, branches: [CharacterSet]) -> Draft {
  claim identical(result.head, head) and identical(result.branches, branches)
  claim result.free_codes == head.free_codes()

  Draft { head, branches, merged: Merged.of_head(head), free_codes: head.free_codes() }
}

fn Draft.include(edit self, old_code: Code, character: Character) {
  proved require any branch in @branches { has_drawn(branch, character.shape) }

  claim never panics
  claim identical(@head, old @head) and identical(@branches, old @branches)
  claim @free_codes == old @free_codes
  claim if fails { new_shapes(@head, @branches).size > @free_codes.size }
  claim if succeeds { @merged.has_readings(old_code, character) }
  claim every code: Code {
    every other: Character {
      if (old @merged).has_readings(code, other) { @merged.has_readings(code, other) }
    }
  }

  if @merged.code_for(character.shape, old_code) is some(code) {
    @merged.set.add_readings(code, character.readings)
    return
  }

  // This shape is new too, so there are more new shapes than have been added.
  proof pigeonhole(@added, shape => shape, new_shapes(@head, @branches))
  code = @free_codes.get(@used_count) else fail shortage(@head, @branches)
  @merged.set.add(code, character) catch _ { panic("a free code is in a range, and has no shape") }
  @merged.code_by_shape[character.shape] = code
  @used_count += 1
  @added = proof_only(@added + [character.shape])
}

fn shortage(head: CharacterSet, branches: [CharacterSet]) -> NoRoom {
  var needed = Set<Shape>()
  for branch in branches {
    for _, character in branch.characters { needed.add(character.shape) }
  }

  for _, character in head.characters { _ = needed.swap_remove(character.shape) }
  NoRoom { needed: needed.size, free: head.free_codes().size }
}

// The name is a fingerprint of which code has which shape. If the merged set kept the head office's
// name, a held-back document of that office could later be read with it, and its unknown code would
// take the shape of whichever branch's character had been given that code.
fn name_for(set: CharacterSet) -> Name {
  var hash = sha256.Sha256.new()
  for code in set.characters.keys().sorted() {
    hash.add(u32(code).be_bytes())
    hash.add(set.characters[code].shape.to_bytes())
  }

  Name("{name_prefix}{fingerprints.of(hash.digest())}")
}

pub fn is_merged_name(name: Str) -> Bool {
  name.strip_prefix(name_prefix) is some(rest) and Fingerprint.of(rest) is not none
}

// Returns the merged code for a shape that an office had at `old_code`. The code stays as it was if
// it can, which matters where the head office has one shape at two codes.
pub fn Merged.code_for(self, shape: Shape, old_code: Code) -> Code? {
  claim never panics
  claim (result is not none) == @has_shape(shape)
  claim if result is some(code) { @set.shape_of(code) == shape }
  claim if @set.shape_of(old_code) == shape { result == old_code }

  if @set.shape_of(old_code) == shape { old_code } else { @code_by_shape.get(shape) }
}

// ## What the claims mean

// `after` has the same ranges as `before`, and each of its codes, with that code's shape and
// readings.
pub spec fn preserves_codes(before: CharacterSet, after: CharacterSet) -> Bool {
  after.ranges == before.ranges and every code, character in before.characters {
    after.characters.get(code) is some(kept)
      and kept.shape == character.shape
      and every reading in character.readings { kept.readings.has(reading) }
  }
}

spec fn has_all_readings(merged: Merged, office: CharacterSet) -> Bool {
  every code, character in office.characters { merged.has_readings(code, character) }
}

// Whether the code that an office's character is given has all of that character's readings.
spec fn Merged.has_readings(self, old_code: Code, character: Character) -> Bool {
  @code_for(character.shape, old_code) is some(code)
    and @set.characters.get(code) is some(kept)
    and every reading in character.readings { kept.readings.has(reading) }
}

// Each code is the head office's, or has a shape that a branch drew.
spec fn adds_only_from(head: CharacterSet, branches: [CharacterSet], set: CharacterSet) -> Bool {
  every code, character in set.characters {
    head.characters.has(code) or any branch in branches { has_drawn(branch, character.shape) }
  }
}

spec fn has_drawn(office: CharacterSet, shape: Shape) -> Bool {
  any _, character in office.characters { character.shape == shape }
}

pub spec fn includes(merged: Merged, office: CharacterSet) -> Bool {
  every _, character in office.characters { merged.has_shape(character.shape) }
}

// Two codes have the same shape only if the head office already had both.
spec fn adds_no_duplicate(head: CharacterSet, set: CharacterSet) -> Bool {
  every code, character in set.characters {
    every other_code, other in set.characters {
      code == other_code or character.shape != other.shape or head.characters.has(code)
    }
  }
}

// Lists each shape that a branch has drawn, and the head office hasn't, once.
spec fn new_shapes(head: CharacterSet, branches: [CharacterSet]) -> List<Shape> {
  opaque

  claim result.all_distinct(shape => shape)
  claim every shape: Shape { result.has(shape) == is_new(head, branches, shape) }

  drawn =
    branches.flat_map(branch => branch.characters.entry_list().map(entry => entry.value.shape))
  without_repeats(drawn.filter(shape => not has_drawn(head, shape)))
}

spec fn without_repeats(all: [Shape]) -> List<Shape> {
  claim result.all_distinct(shape => shape)
  claim every shape: Shape { result.has(shape) == all.has(shape) }

  last = all.last() else return []
  earlier = without_repeats(all[..all.size - 1])
  if earlier.has(last) { earlier } else { earlier + [last] }
}

spec fn is_new(head: CharacterSet, branches: [CharacterSet], shape: Shape) -> Bool {
  not has_drawn(head, shape) and any branch in branches { has_drawn(branch, shape) }
}
