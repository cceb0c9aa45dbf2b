// Joins known words with no-break spaces, and checks where they're broken.

import breakpoints
import random
import unicode
import ../src/kinds
import ../src/places
import ../src/units
import ./helpers { expect_whole, pick }

// This goes beyond the usual `Limit`, so that a word fits along with its punctuation and spaces.
type WordLimit = Int where 1 <= it <= 30

const spaces =
  "\u{a0} \u{a0} \u{a0} \u{2007} \u{202f} &nbsp; &NonBreakingSpace; &numsp; &#160; &#x202F;"

// These have good places to break inside them.
const bare_words =
  "a I you message. e-mail and/or Montgomery don't maxSize 3.14 (see) € 日本語 ../.. soft\u{ad}ly"

// These have a last resort just before them or just after them.
const clinging_words = "\u{2060}go on\u{2060} \u{2011}x ಬಸ್ a\u{200d} \u{102c}b"

fn gap(edit rng: random.Rng) -> Text {
  var text = pick(edit rng, spaces)
  while rng.below(5) == 0 { text.add(pick(edit rng, spaces)) }
  text
}

// One of the choices, with any punctuation that stands alone and belongs to it.
fn word(edit rng: random.Rng, choices: Str) -> Text {
  var text = pick(edit rng, choices)
  while rng.below(6) == 0 {
    text = pick(edit rng, "« ( [ “ &laquo; («") + gap(edit rng) + text
  }

  while rng.below(5) == 0 {
    text += gap(edit rng) + pick(edit rng, "» ) ! ?! : — … &amp; &raquo;,")
  }

  text
}

fn fits(text: Str, limit: Int) -> Bool { unicode.grapheme_count(text) <= limit }

test "a word that fits gets no marker, whatever space is beside it" (seed: u64, limit: WordLimit) {
  var rng = random.new(seed), text = "", short_words = List<(Int, Int)>()
  for index in 0..=rng.below(8) {
    if rng.below(4) == 0 { text.add(gap(edit rng) + " ") }
    if index > 0 or rng.below(2) == 0 { text.add(gap(edit rng)) }
    next = word(edit rng, "{bare_words} {clinging_words}")
    if fits(next, limit) { short_words.push((text.size, text.size + next.size)) }
    text.add(next)
  }

  offsets = breakpoints.break_offsets(text, limit, "|")
  for (start, end) in short_words {
    expect offsets.filter(at => start < at < end).map(at => "{text[..at]}|{text[at..]}") == []
  }
}

test "words that fit with their spaces are only broken after those" (seed: u64) {
  var rng = random.new(seed), pieces = List<Text>()
  for _ in 0..=rng.below(8) { pieces.push(word(edit rng, bare_words) + gap(edit rng)) }
  pieces.push(word(edit rng, bare_words))
  expect_whole(pieces)
}

// What the breaks at these offsets would cost, if the token stood alone.
fn cost_alone(token: Str, offsets: [Int]) -> Int {
  run = units.split(token)
  costs = places.costs(run, kinds.of_run(run))
  offsets.sum(
    offset => Int(costs[run.find_where(unit => unit.start == offset) else panic("no unit")])
  )
}

test "a long word is split as cheaply among other words as it is alone" (
  seed: u64,
  limit: WordLimit,
) {
  var rng = random.new(seed)
  tokens =
    "{bare_words} https://example.com/a-b?c=d ann.lee@mail.example.com /usr/my_files/ a.b_c-d"
  before = word(edit rng, tokens) + gap(edit rng)
  token = word(edit rng, tokens)
  after = gap(edit rng) + word(edit rng, tokens)

  offsets =
    breakpoints.break_offsets(before + token + after, limit, "|").map(at => at - before.size)
  expect cost_alone(token, offsets.filter(at => 0 < at < token.size))
    == cost_alone(token, breakpoints.break_offsets(token, limit, "|").map(at => Int(at)))
}
