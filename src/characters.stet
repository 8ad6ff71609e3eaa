// An office's custom characters: which shape and readings each of its private codes stands for.
import unicode
import ./codes { Code, Range }
import ./shapes { Shape }

// A reading has no private code in it, since a merge would change what that code means.
pub type Reading = Text where is_word(it)

// The name of a set of characters, which is usually its office's. It's also used for a folder.
pub type Name = Text where is_word(it) and not (it.starts_with(".") or it.has('/') or it.has('\\'))

pub const name_rule = "a name is one word with no slash, and can't start with a dot"

fn is_word(text: Str) -> Bool {
  not text.is_empty() and text.char_list().all(c => unicode.is_printable(c) and not c.is_space())
}

pub data Character { shape: Shape, readings: List<Reading> }

pub type CharacterSet {
  pub readonly name: Name,
  pub readonly ranges: List<Range> = [],
  pub readonly characters: Map<Code, Character> = Map(),
}
  claim every at in 0..@ranges.size {
    every before in 0..at { not @ranges[before].overlaps(@ranges[at]) }
  }
  claim every code, _ in @characters { @ranges.any(range => range.has(code)) }

pub CharacterSet is Equal

pub type Conflict = overlapping_range(Range) | outside_ranges(Code) | repeated_code(Code)

pub Conflict is Shown {
  fn text(self) -> Text {
    match self {
      :overlapping_range(range) => "the range {range} overlaps another"
      :outside_ranges(code) => "the code {codes.hex(code)} isn't in any range"
      :repeated_code(code) => "the code {codes.hex(code)} is defined twice"
    }
  }
}

pub fn CharacterSet.new(take name: Name) -> CharacterSet { CharacterSet { name } }

pub fn CharacterSet.of(
  name: Name,
  ranges: [Range],
  entries: [MapEntry<Code, Character>],
) -> CharacterSet {
  claim every whole: CharacterSet {
    if whole.has_parts(name, ranges, entries) { succeeds and result == whole }
  }

  var set = CharacterSet.new(name)
  for at, range in ranges {
    invariant set.has_parts(name, ranges[..at], [])

    set.add_range(range)
  }

  for at, entry in entries {
    invariant set.has_parts(name, ranges, entries[..at])

    set.add(entry.key, entry.value)
  }

  set
}

spec fn CharacterSet.has_parts(
  self,
  name: Str,
  ranges: [Range],
  entries: [MapEntry<Code, Character>],
) -> Bool {
  @name == name and @ranges == ranges and @characters.entry_list() == entries
}

pub fn CharacterSet.shape_of(self, code: Code) -> read Shape? { @characters.get(code)?.shape }

pub fn CharacterSet.add_range(edit self, range: Range) {
  if @ranges.any(other => other.overlaps(range)) { fail Conflict.overlapping_range(range) }
  @ranges.push(range)
}

pub fn CharacterSet.add(edit self, code: Code, take character: Character) {
  if not @ranges.any(range => range.has(code)) { fail Conflict.outside_ranges(code) }
  if @characters.has(code) { fail Conflict.repeated_code(code) }
  @characters[code] = character
}

pub fn CharacterSet.add_readings(edit self, code: Code, readings: [Reading]) {
  require @characters.has(code)

  claim @ranges == old @ranges and @characters.size == old @characters.size
  claim every other: Code {
    other == code or @characters.get(other) == (old @characters).get(other)
  }

  claim @shape_of(code) == (old self).shape_of(code)
  claim every reading: Reading {
    @characters[code].readings.has(reading)
      == ((old @characters)[code].readings.has(reading) or readings.has(reading))
  }

  for reading in readings { @characters[code].readings.push_unique(reading) }
}

pub fn CharacterSet.set_shape(edit self, code: Code, take shape: Shape) {
  require @characters.has(code)

  @characters[code].shape = shape
}

pub fn CharacterSet.without_characters(self) -> CharacterSet {
  CharacterSet { name: @name, ranges: @ranges }
}

pub fn CharacterSet.rename(edit self, take name: Name) { @name = name }

pub spec fn CharacterSet.is_free(self, code: Code) -> Bool {
  not @characters.has(code) and any range in @ranges { range.first <= code <= range.last }
}

// Returns the codes in the set's ranges that have no shape yet, lowest first.
pub fn CharacterSet.free_codes(self) -> List<Code> {
  claim never panics
  claim terminates
  claim every code: Code { result.has(code) == @is_free(code) }
  claim result.all_distinct(code => code) and result.is_sorted()

  var free = List<Code>()
  for at, range in @ranges {
    invariant every code: Code {
      free.has(code) == (not @characters.has(code) and any done in @ranges[..at] { done.has(code) })
    }

    free.append(range.codes().filter(code => not @characters.has(code)))
  }

  proof permutation_distinct(free.sorted(), free, code => code)
  free.sorted()
}

pub proof fn reading_is_one_line(reading: Reading) {
  claim not reading.has('\n') and not reading.has('\r')
}
