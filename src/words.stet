// Splits a line at Unicode's white space. `unicode.words` gives the same words, but doesn't claim
// enough to prove which code a `code` line names.

pub fn split(line: Str) -> List<Str> {
  claim if starts_with_two_words(line) {
    result.size >= 2
      and result[0] == first_part(line)
      and result[1] == first_part(after_first(line))
  }

  var found = List<Str>(), rest = skip_spaces(line)
  while not rest.is_empty() {
    invariant if starts_with_two_words(line) {
      match found.size {
        0 => rest == line
        1 => found[0] == first_part(line) and rest == after_first(line)
        else => found[0] == first_part(line) and found[1] == first_part(after_first(line))
      }
    }

    size = word_size(rest)
    found.push(rest[..size])
    rest = skip_spaces(rest[size..])
  }

  found
}

pub fn skip_spaces(text: Str) -> Str {
  claim if text.is_empty() or is_visible_ascii(text[0]) { result == text }
  claim if text.size >= 2 and text[0] == ' ' and is_visible_ascii(text[1]) {
    result == text.bytes[1..]
  }

  var start = 0
  for c in text.chars {
    invariant start <= text.size and _rest == text.bytes[start..]
    invariant if text.size >= 2 and text[0] == ' ' and is_visible_ascii(text[1]) { start <= 1 }

    if not c.is_space() { break }
    start += c.utf8_size()
  }

  text[start..]
}

fn word_size(text: Str) -> Size {
  claim if is_plain(first_part(text)) { result == first_part(text).size }

  var end = 0
  for c in text.chars {
    invariant end <= text.size and _rest == text.bytes[end..]
    invariant if is_plain(first_part(text)) { end <= first_part(text).size }

    if c.is_space() { break }
    end += c.utf8_size()
  }

  end
}

// ## What the claims mean

pub spec fn starts_with_two_words(line: [u8]) -> Bool {
  is_plain(first_part(line)) and is_plain(first_part(after_first(line)))
}

// What comes before the first ASCII space, and what comes after it.
pub spec fn first_part(text: [u8]) -> [u8] { text[..text.find_or_end(' ')] }
pub spec fn after_first(text: [u8]) -> [u8] { text[min(text.find_or_end(' ') + 1, text.size)..] }

spec fn is_plain(word: [u8]) -> Bool {
  word.size > 0 and every byte in word { is_visible_ascii(byte) }
}

spec fn is_visible_ascii(byte: u8) -> Bool { '!' <= byte <= '~' }
