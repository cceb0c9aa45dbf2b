// Finds the chunks of a text, which are what lies between its breaking spaces.
//
// The markers that a chunk already has divide it into runs (runs.stet), and no-break spaces divide
// a run into words (joined.stet). Most chunks are a single run of a single word.

pub data Chunk { start: Size, end: Size }

// The characters that end a chunk: Unicode's whitespace apart from the no-break spaces, and the
// zero-width space.
spec fn ends_chunk(char: Char) -> Bool {
  char is '\t'..='\r' | ' ' | '\u{85}' | '\u{1680}' | '\u{2000}'..='\u{2006}'
    or char is '\u{2008}'..='\u{200b}' | '\u{2028}' | '\u{2029}' | '\u{205f}' | '\u{3000}'
}

// Whether a marker has both breaking spaces and other characters, as "<wbr />" does.
fn has_inner_space(marker: Str) -> Bool {
  marker.chars.any(is_breaking_space) and not marker.chars.all(is_breaking_space)
}

// Where the chunk that goes on from `at` ends: at the next breaking space that isn't in a marker.
pub spec fn chunk_end(text: [u8], at: Size, marker: Str) -> Size {
  claim result >= at
  claim if at <= text.size { result <= text.size }
  decreases max(text.size - at, 0)

  (char, size) = text.decode_char(at) else return at
  if has_inner_space(marker) and text[at..].starts_with(marker) {
    chunk_end(text, at + marker.size, marker)
  } else if ends_chunk(char) {
    at
  } else {
    chunk_end(text, at + size, marker)
  }
}

// Whether no printable ASCII character, such as an escape is made of, is next to the chunk.
pub spec fn stands_apart(text: [u8], chunk: Chunk) -> Bool {
  text.get(chunk.start - 1) is not some('!'..='~') and text.get(chunk.end) is not some('!'..='~')
}

// The chunks from `start` on, in order. There's an empty one between two spaces.
pub spec fn all_from(text: [u8], start: Size, marker: Str) -> [Chunk] {
  decreases max(text.size - start, 0)

  chunk = Chunk { start, end: chunk_end(text, start, marker) }
  (_, space_size) = text.decode_char(chunk.end) else return [chunk]
  [chunk] + all_from(text, chunk.end + space_size, marker)
}

pub spec fn longer_than(text: [u8], from: Size, min_size: Int, marker: Str) -> [Chunk] {
  all_from(text, from, marker).filter(chunk => chunk.end - chunk.start > min_size)
}

// Returns the first chunk at or after `from` that has more than `min_size` bytes. A space
// inside a marker, as in "<wbr />", doesn't end a chunk, so that the marker can be recognized.
pub fn next_longer_than(text: Str, from: Size, min_size: Int, marker: Str) -> Chunk? {
  proved require min_size >= 0
  proved require from == 0 or chunk_end(text, from, marker) == from
  claim longer_than(text, from, min_size, marker) == match result {
    some(chunk) => [chunk] + longer_than(text, chunk.end, min_size, marker)
    none => []
  }

  claim if result is some(chunk) { from <= chunk.start < chunk.end }
  claim if result is some(chunk) {
    stands_apart(text, chunk) and chunk_end(text, chunk.end, marker) == chunk.end
  }

  marker_has_space = has_inner_space(marker)
  var start = from, at = from
  while text.bytes.decode_char(at) is some((char, size)) {
    invariant from <= start <= at
    invariant text.get(start - 1) is not some('!'..='~')
      or (start == at and chunk_end(text, at, marker) == at)
    invariant chunk_end(text, start, marker) == chunk_end(text, at, marker)
    invariant longer_than(text, from, min_size, marker)
      == longer_than(text, start, min_size, marker)

    if marker_has_space and text.bytes[at..].starts_with(marker) {
      at += marker.size
      continue
    }

    if is_breaking_space(char) {
      if at - start > min_size { break }
      start = at + size
    }

    at += size
  }

  if at - start > min_size { Chunk { start, end: at } } else { none }
}

pub fn is_breaking_space(char: Char) -> Bool {
  claim result == ends_chunk(char)

  // The zero-width space isn't whitespace to Unicode.
  char == '\u{200b}' or (char.is_space() and not is_no_break_space(char))
}

pub fn is_no_break_space(char: Char) -> Bool { char is '\u{a0}' | '\u{2007}' | '\u{202f}' }
