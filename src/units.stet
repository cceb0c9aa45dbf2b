// Splits a chunk into its indivisible units: visible characters, percent escapes and HTML entities.

import html
import unicode
import ./chunks
import ./escapes { Escape, Form }

// Stands for a byte of a percent-encoded character beyond ASCII, which is most often a letter.
const encoded_letter: Char = 'ª'

pub data Unit {
  // The offsets of its bytes in the chunk.
  start: Size,
  end: Size,
  // The visible characters that it's written with, so 3 for "%2F".
  length: Size,
  // What it reads as from the left and from the right, so '/' for "%2F". Accents are left out.
  first: Char,
  last: Char,
  // Its very last code point, even if that's an accent or a joiner, with any entity decoded.
  ending: Char,
  // True for the later bytes of a percent-encoded character, such as the "%A9" of "%C3%A9".
  is_continuation: Bool = false,
}

// It may have an accent on it, or follow a prefix such as U+06DD, the end of a verse in Arabic.
pub fn Unit.is_no_break_space(self) -> Bool {
  chunks.is_no_break_space(@first) or chunks.is_no_break_space(@ending)
}

// Takes in the unit that follows. This one still reads as it did, as a letter does with an accent.
fn Unit.extend(edit self, next: Unit) {
  @end = next.end
  @length += next.length
  @ending = next.ending
}

// Whether a unit has some bytes, and no more visible characters than bytes.
pub spec fn is_sound(unit: Unit) -> Bool {
  unit.start < unit.end and unit.length <= unit.end - unit.start
}

// Whether the units follow one another from `start` to `end`, with nothing left out.
pub spec fn cover(units: [Unit], start: Int, end: Int) -> Bool {
  last = units.last() else return start == end
  units[0].start == start
    and last.end == end
    and (every unit in units { is_sound(unit) })
    and (every at in 1..units.size { units[at - 1].end == units[at].start })
    and (every unit in units { start <= unit.start and unit.end <= end })
}

// Whether each unit has some bytes, and starts where the one before it ends.
pub spec fn are_in_order(units: [Unit]) -> Bool {
  (every unit in units { unit.start < unit.end })
    and (every at in 1..units.size { units[at - 1].end == units[at].start })
    and every later in 0..units.size {
      every at in 0..later { units[at].end <= units[later].start }
    }
}

// Whether `at` is reached from the start of the chunk, by reading whole visible characters.
pub spec fn is_between_characters(chunk: Str, at: Int) -> Bool {
  decreases max(at, 0)

  at == 0 or any start in 0..min(at, chunk.size) {
    character_end(chunk, start) == at and is_between_characters(chunk, start)
  }
}

pub spec fn may_cut(chunk: Str, form: Form, at: Int) -> Bool {
  opaque
  is_between_characters(chunk, at) and not escapes.is_inside(chunk, form, at)
}

// Returns units that cover the chunk, in order.
pub fn split(chunk: Str, form: Form = :written) -> List<Unit> {
  claim cover(result, 0, chunk.size)
  claim every unit in result { may_cut(chunk, form, unit.start) }

  units = split_as_written(chunk, form)
  if form is :written and chunk.has('&') { join_as_decoded(chunk, units) } else { units }
}

// Joins each unit to the one before it if it starts at one of the `ties`. Those are offsets in a
// text where the chunk starts at `base`.
pub fn join_at(
  chunk: Str,
  form: Form,
  take units: List<Unit>,
  base: Size,
  ties: Set<Size>,
) -> List<Unit> {
  proved require cover(units, 0, chunk.size)
  proved require every unit in units { may_cut(chunk, form, unit.start) }
  claim cover(result, 0, chunk.size)
  claim every unit in result { may_cut(chunk, form, unit.start) }
  claim every at in 1..result.size { not ties.has(base + result[at].start) }

  if ties.is_empty() { return units }

  var joined = List<Unit>()
  for at, unit in units {
    invariant cover(joined, 0, if at == 0 { 0 } else { units[at - 1].end })

    if at > 0 and ties.has(base + unit.start) {
      edit previous = joined[joined.size - 1]
      previous.extend(unit)

      // Unlike an accent, this is a letter of its own, such as the "j" of "&fjlig;", so the unit
      // now reads as that from the right.
      previous.last = unit.last
    } else {
      joined.push(unit)
    }
  }

  joined
}

// Returns the bytes from `start` to `end` as one unit.
pub fn single(chunk: Str, start: Size, end: Size, form: Form = :written) -> Unit {
  require start < end and chunk.slice(start, end) is not none

  written = chunk[start..end]
  parts = split_as_written(written, form)
  Unit {
    ..unit_at(chunk[..end], form, start),
    end,
    length: unicode.grapheme_count(written),
    ending: parts[parts.size - 1].ending,
  }
}

// Cuts the chunk at each boundary between visible characters that isn't inside an escape.
fn split_as_written(chunk: Str, form: Form) -> List<Unit> {
  claim cover(result, 0, chunk.size)
  claim every unit in result { may_cut(chunk, form, unit.start) }

  var units = List<Unit>(), start = 0, escape_end = 0
  while start < chunk.size {
    invariant is_between_characters(chunk, start)
    invariant escapes_end_by(chunk, form, start, escape_end)

    end = character_end(chunk, start) else panic("a character ends at a boundary")
    if start >= escape_end { units.push(unit_at(chunk, form, start)) }
    edit unit = units[units.size - 1]
    unit.end = end
    unit.length += 1

    // An escape can start inside a visible character, after a prefix such as U+0600.
    for at in start..end {
      if chunk[at] is '%' | '&' and escapes.at_start(chunk[at..], form) is some(escape) {
        escape_end = max(escape_end, at + escape.size())
        if at > start { unit.ending = unit_at(chunk, form, at).ending }
      }
    }

    if end > escape_end { unit.ending = last_char(chunk[start..end]) }
    start = end
  }

  units
}

// Whether each escape that starts before `before` is over by `limit`.
spec fn escapes_end_by(chunk: [u8], form: Form, before: Int, limit: Int) -> Bool {
  every start in 0..before {
    every end in start..=chunk.size {
      end <= limit or not escapes.is_escape(chunk[start..end], form)
    }
  }
}

// Returns the end of the visible character at `start`, or none if that's inside a code point.
fn character_end(chunk: Str, start: Size) -> Size? {
  start + unicode.first_graphemes(try chunk.slice(start, chunk.size), 1).size
}

// Returns an empty unit that reads as the character or the escape at `start`.
fn unit_at(chunk: Str, form: Form, start: Size) -> Unit {
  rest = chunk[start..]
  escape = escapes.at_start(rest, form)
  (first, last) = match escape {
    none => twice(reading_of(rest))
    some(:percent(byte)) => twice(if byte < 0x80 { Char(byte) } else { encoded_letter })
    some(:entity(size)) => twice(reading_of(html.unescape(rest[..size])))
    // This is far more often the start of a parameter, as in "&region=", so it reads as written.
    some(:bare_name(size)) => (Char('&'), Char(rest[size - 1]))
  }

  is_continuation = escape is some(:percent(0x80..=0xbf)) and is_unfinished(chunk[..start])
  Unit { start, end: start, length: 0, first, last, ending: last, is_continuation }
}

// Whether the text ends with the escapes of a UTF-8 character that has more bytes to come.
fn is_unfinished(text: Str) -> Bool {
  for seen in 1..=3 {
    written = text.slice(text.size - 3 * seen, text.size) else return false
    some(:percent(byte)) = escapes.at_start(written) else return false
    match byte {
      0x80..=0xbf => continue
      0xc2..=0xdf => return seen < 2
      0xe0..=0xef => return seen < 3
      0xf0..=0xf4 => return true
      else => return false
    }
  }

  false
}

fn twice(char: Char) -> (Char, Char) { (char, char) }

// Returns the text's first character, with a soft hyphen read as the hyphen that it's drawn as.
fn reading_of(text: Str) -> Char {
  var rest = text
  char = rest.next_char() else panic("neither a unit nor what an entity stands for is empty")
  if char == '\u{ad}' { '-' } else { char }
}

fn last_char(text: Str) -> Char {
  var rest = text
  rest.next_back() else panic("a visible character isn't empty")
}

// Joins the units that make one visible character once entities are decoded, such as "e&#x301;".
fn join_as_decoded(chunk: Str, units: [Unit]) -> List<Unit> {
  proved require cover(units, 0, chunk.size)
  proved require every unit in units { may_cut(chunk, :written, unit.start) }
  claim cover(result, 0, chunk.size)
  claim every unit in result { may_cut(chunk, :written, unit.start) }

  var decoded = "", decoded_starts = List<Size>()
  for unit in units {
    decoded_starts.push(decoded.size)
    written = chunk[unit.start..unit.end]
    if written.has('&') { decoded.add(html.unescape(written)) } else { decoded.add(written) }
  }

  var joined = List<Unit>(), characters = unicode.graphemes(decoded), boundary = 0
  for at, unit in units {
    invariant cover(joined, 0, if at == 0 { 0 } else { units[at - 1].end })

    while boundary < decoded_starts[at] and characters.next() is some(character) {
      boundary += character.size
    }

    if boundary == decoded_starts[at] {
      joined.push(unit)
    } else {
      joined[joined.size - 1].extend(unit)
    }
  }

  joined
}
