// Finds the stretches of a text that a wrapper can't break at a space.

pub data Word { start: Size, end: Size }

// The characters that end a word: Unicode's whitespace apart from the no-break spaces, and the
// zero-width space.
spec fn ends_word(char: Char) -> Bool {
  char is '\t'..='\r' | ' ' | '\u{85}' | '\u{1680}' | '\u{2000}'..='\u{2006}'
    or char is '\u{2008}'..='\u{200b}' | '\u{2028}' | '\u{2029}' | '\u{205f}' | '\u{3000}'
}

// Whether a marker has both breaking spaces and other characters, as "<wbr />" does.
fn has_inner_space(marker: Str) -> Bool {
  marker.chars.any(is_breaking_space) and not marker.chars.all(is_breaking_space)
}

// Where the word that goes on from `at` ends: at the next breaking space that isn't in a marker.
pub spec fn word_end(text: [u8], at: Size, marker: Str) -> Size {
  claim result >= at
  claim if at <= text.size { result <= text.size }
  decreases max(text.size - at, 0)

  (char, size) = text.decode_char(at) else return at
  if has_inner_space(marker) and text[at..].starts_with(marker) {
    word_end(text, at + marker.size, marker)
  } else if ends_word(char) {
    at
  } else {
    word_end(text, at + size, marker)
  }
}

// Whether no printable ASCII character, such as an escape is made of, is next to the word.
pub spec fn stands_apart(text: [u8], word: Word) -> Bool {
  text.get(word.start - 1) is not some('!'..='~') and text.get(word.end) is not some('!'..='~')
}

// The words from `start` on, in order. There's an empty one between two spaces.
pub spec fn all_from(text: [u8], start: Size, marker: Str) -> [Word] {
  decreases max(text.size - start, 0)

  word = Word { start, end: word_end(text, start, marker) }
  (_, space_size) = text.decode_char(word.end) else return [word]
  [word] + all_from(text, word.end + space_size, marker)
}

pub spec fn longer_than(text: [u8], from: Size, min_size: Int, marker: Str) -> [Word] {
  all_from(text, from, marker).filter(word => word.end - word.start > min_size)
}

// Returns the first word at or after `from` that has more than `min_size` bytes. A space
// inside a marker, as in "<wbr />", doesn't end a word, so that the marker can be recognized.
pub fn next_longer_than(text: Str, from: Size, min_size: Int, marker: Str) -> Word? {
  proved require min_size >= 0
  proved require from == 0 or word_end(text, from, marker) == from
  claim longer_than(text, from, min_size, marker) == match result {
    some(word) => [word] + longer_than(text, word.end, min_size, marker)
    none => []
  }

  claim if result is some(word) { from <= word.start < word.end }
  claim if result is some(word) {
    stands_apart(text, word) and word_end(text, word.end, marker) == word.end
  }

  marker_has_space = has_inner_space(marker)
  var start = from, at = from
  while text.bytes.decode_char(at) is some((char, size)) {
    invariant from <= start <= at
    invariant text.get(start - 1) is not some('!'..='~')
      or (start == at and word_end(text, at, marker) == at)
    invariant word_end(text, start, marker) == word_end(text, at, marker)
    invariant longer_than(text, from, min_size, marker)
      == longer_than(text, start, min_size, marker)

    if marker_has_space and text.bytes[at..].starts_with(marker) {
      at += marker.size
      continue
    }

    if is_breaking_space(char) {
      if at - start > min_size { break }
      start = at + size
    }

    at += size
  }

  if at - start > min_size { Word { start, end: at } } else { none }
}

pub fn is_breaking_space(char: Char) -> Bool {
  claim result == ends_word(char)

  // The zero-width space isn't whitespace to Unicode.
  char == '\u{200b}' or (char.is_space() and not is_no_break_space(char))
}

pub fn is_no_break_space(char: Char) -> Bool { char is '\u{a0}' | '\u{2007}' | '\u{202f}' }
