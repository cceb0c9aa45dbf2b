// Makes awkward texts, and says where they may break, using none of the package's own helpers.

import breakpoints
import html
import random
import unicode

// These join up into whole and broken escapes, entities, flags, emoji and syllables.
const ascii_fragments =
  "a word Name 7 41 / :// . @ _ - ( ) = ? % %2 %20 %C3 %A9 & &# x ; amp &not in;"

const entities = "&amp; &#47; &#x301; &zwj; &#x1F469; &#x1F1EB; &fjlig;"

const other_fragments =
  "é 日 👩 🏽 🇫 क \u{94d} \u{301} \u{200d} \u{600} \u{ad} \u{a0} \u{1112} \u{1161}"

const non_breaking = "\u{2007} \u{202f} \u{2060} &nbsp; &#x2060; &#x600;"

const gaps = " \t\r\n\u{200b}\u{3000}"

// Tags, entities, escapes, invisible characters, placeholders and whitespace.
pub const markers: List<Text> = [
  "<wbr>",
  "<wbr />",
  "&shy;",
  "&#8203;",
  "&ZeroWidthSpace;",
  "%0A",
  "\u{200b}",
  "\u{ad}",
  "|",
  "\u{e000}",
  "\n",
]

pub type Limit = Int where 1 <= it <= 14

pub fn pick(edit rng: random.Rng, spaced: Str) -> Text {
  choices = spaced.split(' ').list()
  choices[rng.below(choices.size)]
}

pub fn awkward_text(seed: u64) -> Text {
  pieces = "{ascii_fragments} {entities} {other_fragments} {non_breaking}"
  fragments = pieces.split(' ').list() + [" ", "\t", "\r\n", "\u{200b}", "\u{3000}"]
  var rng = random.new(seed), text = ""
  for _ in 0..rng.below(30) { text.add(fragments[rng.below(fragments.size)]) }
  text
}

// Returns some pieces of the text to use as names, so they often overlap, or cut a unit in two.
pub fn names_in(text: Str, seed: u64) -> List<Text> {
  var rng = random.new(~seed), names = List<Text>()
  chars = text.char_list()
  for _ in 0..rng.below(12) {
    start = rng.below(chars.size + 1)
    names.push(Text.from_chars(chars[start..].first_items(rng.below(10))))
  }

  names
}

// Returns the start and end of each occurrence of a name, in order.
pub fn occurrences(run: Str, names: [Text]) -> List<(Int, Int)> {
  var found = List<(Int, Int)>()
  for at in 0..run.size {
    for name in names {
      if name.size > 0 and run.slice(at, at + name.size) == name {
        found.push((at, at + name.size))
      }
    }
  }

  found
}

// The rules below don't look for markers, so they're given a text whose only ones are also gaps.
pub fn unmarked(text: Str, marker: Str) -> Text {
  if gaps.contains(marker) { text } else { text.replace(marker, "") }
}

fn is_between_characters(text: Str, at: Int) -> Bool { unicode.grapheme_start(text, at) == at }

// This is for text that a page shows, which has no entities.
pub fn may_break_shown(text: Str, at: Int) -> Bool {
  if not is_between_characters(text, at) { return false }
  for start in max(0, at - 2)..at {
    is_escape =
      text[start] == '%' and text.slice(start + 1, start + 3)?.parse_digits(16) is not none
    if is_escape { return false }
  }

  true
}

pub fn may_break(text: Str, at: Int) -> Bool {
  if not may_break_shown(text, at) { return false }

  // A browser shows the same thing with a break here, and the break is between its characters.
  left = html.unescape(text[..at])
  shown = html.unescape(text)
  left + html.unescape(text[at..]) == shown and is_between_characters(shown, left.size)
}

// Returns the start and end of each run, where `breaks` end runs just as gaps do.
pub fn runs(text: Str, breaks: [Size]) -> List<(Int, Int)> {
  var found = List<(Int, Int)>(), start = 0, at = 0
  for char in text.chars {
    if breaks.has(at) {
      found.push((start, at))
      start = at
    }

    if gaps.chars.any(gap => gap == char) {
      found.push((start, at))
      start = at + char.utf8_size()
    }

    at += char.utf8_size()
  }

  found + [(start, at)]
}

// Checks that a token is only broken between its pieces, at each limit that they all fit.
pub fn expect_whole(pieces: [Text]) {
  token = pieces.join("")
  var ends = List<Int>()
  for piece in pieces { ends.push((ends.last() else 0) + piece.size) }

  for limit in (pieces.map(unicode.grapheme_count).max() else 1)..token.size {
    misplaced = breakpoints.break_offsets(token, limit, "|").filter(at => not ends.has(at))
    expect misplaced.map(at => "{token[..at]}|{token[at..]}") == []
  }
}
