// Finds the stretches of a text that a wrapper can't break at a space.

pub data Word { start: Size, end: Size }

// The characters that end a word: Unicode's whitespace apart from the no-break spaces, and the
// zero-width space.
spec fn ends_word(char: Char) -> Bool {
  char is '\t'..='\r' | ' ' | '\u{85}' | '\u{1680}' | '\u{2000}'..='\u{2006}'
    or char is '\u{2008}'..='\u{200b}' | '\u{2028}' | '\u{2029}' | '\u{205f}' | '\u{3000}'
}

// Returns the first word at or after `from` that has more than `min_size` bytes. A space
// inside a marker, as in "<wbr />", doesn't end a word, so that the marker can be recognized.
pub fn next_longer_than(text: Str, from: Size, min_size: Int, marker: Str) -> Word? {
  marker_has_space = marker.chars.any(is_breaking_space) and not marker.chars.all(is_breaking_space)
  var start = from, at = from
  while text.bytes.decode_char(at) is some((char, size)) {
    if marker_has_space and text.bytes[at..].starts_with(marker) {
      at += marker.size
      continue
    }

    if is_breaking_space(char) {
      if at - start > min_size { break }
      start = at + size
    }

    at += size
  }

  if at - start > min_size { Word { start, end: at } } else { none }
}

fn is_breaking_space(char: Char) -> Bool {
  claim result == ends_word(char)

  match char {
    '\u{200b}' => true  // The zero-width space isn't whitespace to Unicode.
    '\u{a0}' | '\u{2007}' | '\u{202f}' => false  // These are the no-break spaces.
    else => char.is_space()
  }
}
