// Compares the breaks of whole texts with a slow, plain choice among all the ways to break each
// run.

import breakpoints
import html
import random
import unicode
import ../src/escapes { Form }
import ../src/joined
import ../src/units
import ./helpers {
  Limit, awkward_text, markers, may_break, may_break_shown, names_in, occurrences, runs, unmarked,
}

// These make tokens of every kind, with many places that tie.
const token_fragments =
  "a ab word Name XML 42 / \\ . .com www. @ _ - :: ? = , ( ) &amp; %2F %C3%A9 %E6%97%A5 \u{a0}"

fn tokens(seed: u64) -> Text {
  fragments = token_fragments.split(' ').list() + [" ", "\t"]
  var rng = random.new(seed), text = ""
  for _ in 0..rng.below(30) { text.add(fragments[rng.below(fragments.size)]) }
  text
}

// Kannada, Gurmukhi, Sinhala and Burmese, among punctuation. Any character may be an entity.
fn syllables(seed: u64) -> Text {
  chars = "ನರ\u{ccd}\u{cbe}ਪਰ\u{a4d}ප\u{dca}\u{200d}\u{200c}မ\u{102c}\u{1038}\u{20dd}a/.:-\u{ad}".char_list()
  var rng = random.new(seed), text = ""
  for _ in 0..rng.below(30) {
    char = chars[rng.below(chars.size)]
    text.add(if rng.below(8) == 0 { "&#{Int(char)};" } else { "{char}" })
  }

  text
}

data Choice { cost: Int, latest_first: List<Size> }

// The runs, their units and their lengths come from ./helpers. Only the costs and the words between
// no-break spaces are the package's.
pub fn plain_offsets(text: Str, form: Form, limit: Int, names: [Text] = []) -> List<Size> {
  var offsets = List<Size>()
  for (start, end) in runs(text, []) {
    run = text[start..end]
    if unicode.grapheme_count(run) <= limit { continue }
    for at in best_breaks(run, form, limit, names) { offsets.push(start + at) }
  }

  offsets
}

// Returns the cuts that aren't inside any of the spans.
fn outside(cuts: [Size], spans: [(Int, Int)]) -> List<Size> {
  cuts.filter(at => not spans.any(((start, end)) => start < at < end))
}

// Whether the run can be broken within the limit, leaving all of the spans whole.
fn can_keep(run: Str, cuts: [Size], spans: [(Int, Int)], limit: Int) -> Bool {
  open = outside(cuts, spans)
  for at in 1..open.size {
    (start, end) = (open[at - 1], open[at])
    is_one_unit = not cuts.any(cut => start < cut < end)
    if not is_one_unit and unicode.grapheme_count(run[start..end]) > limit { return false }
  }

  true
}

fn short_words(run: Str, form: Form, limit: Int) -> List<(Int, Int)> {
  run_units = units.split(run, form)
  words: List<(Int, Int)> = joined.words_in(run_units)
    .map(word => (Int(run_units[word.start].start), Int(run_units[word.end - 1].end)))

  words.filter(((start, end)) => unicode.grapheme_count(run[start..end]) <= limit)
}

fn best_breaks(run: Str, form: Form, limit: Int, names: [Text]) -> List<Size> {
  var cuts = List<Size>()
  for at in 0..=run.size {
    is_cut = if form is :shown { may_break_shown(run, at) } else { may_break(run, at) }
    if is_cut { cuts.push(at) }
  }

  run_units = units.split(run, form)
  expect run_units.map(unit => unit.start) + [run.size] == cuts
  costs = joined.costs(run_units, limit)

  short = short_words(run, form, limit)
  var kept = List<(Int, Int)>()
  for name in occurrences(run, names) {
    if can_keep(run, cuts, short + kept + [name], limit) { kept.push(name) }
  }

  open = outside(cuts, kept)

  // best[end] is the best way to get to cuts[end], and break there.
  var best: List<Choice> = [Choice { cost: 0, latest_first: [] }]
  for end in 1..cuts.size {
    if not open.has(cuts[end]) {
      best.push(Choice { cost: 0, latest_first: [] })  // No piece starts here, so it's never read.
      continue
    }

    var choices = List<Choice>()
    for start in 0..end {
      if not open.has(cuts[start]) { continue }
      if end - start > 1 and unicode.grapheme_count(run[cuts[start]..cuts[end]]) > limit {
        continue
      }

      latest_first = [cuts[end]] + best[start].latest_first
      choices.push(Choice { cost: best[start].cost + costs[end], latest_first })
    }

    best.push(choices.max_by(choice => (-choice.cost, choice.latest_first[..])) else panic("none"))
  }

  best[cuts.size - 1].latest_first[1..].reversed()
}

test "the breaks are the cheapest, and the latest of those" (seed: u64, limit: Limit) {
  text = each(tokens(seed), awkward_text(seed))
  expect breakpoints.break_offsets(text, limit, "<wbr>") == plain_offsets(text, :written, limit)
}

test "the breaks are the cheapest that leave the names whole" (seed: u64, limit: Limit) {
  text = each(tokens(seed), awkward_text(seed), syllables(seed))
  names = names_in(text, seed)
  expected = plain_offsets(text, :written, limit, names)
  expect breakpoints.break_offsets(text, limit, "<wbr>", names) == expected
  expect breakpoints.break_offsets(text, limit, "<wbr>", names.reversed() + names) == expected
}

// This doesn't look at which of two names comes first.
test "a name is only split if it can't be whole along with those that are" (
  seed: u64,
  limit: Limit,
) {
  text = each(tokens(seed), awkward_text(seed))
  names = names_in(text, seed)
  for (run_start, run_end) in runs(text, []) {
    run = text[run_start..run_end]
    offsets = breakpoints.break_offsets(run, limit, "<wbr>", names)
    cuts = List.filled_by(run.size + 1, at => Size(at)).filter(at => may_break(run, at))
    short = short_words(run, :written, limit)
    expect outside(offsets, short) == offsets

    all = occurrences(run, names)
    whole = all.filter(name => outside(offsets, [name]) == offsets)
    for name in all {
      expect whole.has(name) or not can_keep(run, cuts, short + whole + [name], limit)
    }
  }
}

test "a marker that's already there parts two runs, as a space does" (seed: u64, limit: Limit) {
  for marker in markers {
    var rng = random.new(seed)
    text = unmarked(if rng.below(2) == 0 { tokens(seed) } else { awkward_text(seed) }, marker)
    var pieces = List<Text>(), start = 0
    for at in 0..=text.size {
      while may_break(text, at) and rng.below(8) == 0 {
        pieces.push(text[start..at])
        start = at
      }
    }

    pieces.push(text[start..])
    expect breakpoints.mark(pieces.join(marker), limit, marker)
      == pieces.map(piece => breakpoints.mark(piece, limit, marker)).join(marker)

    names = names_in(pieces.join(marker), seed)
    expect breakpoints.mark(pieces.join(marker), limit, marker, names)
      == pieces.map(piece => breakpoints.mark(piece, limit, marker, names)).join(marker)
  }
}

// Whether a break here would part a percent-encoded character, or be beside a no-break space.
fn is_last_resort(text: Str, at: Int) -> Bool {
  text[..at].ends_with("\u{a0}")
    or ["\u{a0}", "%A9", "%97", "%A5"].any(next => text[at..].starts_with(next))
}

// Returns the places that aren't a last resort. Only the words are the package's.
fn ordinary_places(text: Str, limit: Int) -> List<Size> {
  var found = List<Size>()
  for (run_start, run_end) in runs(text, []) {
    run = units.split(text[run_start..run_end])
    words = joined.words_in(run)
    for index, word in words {
      (start, end) = (run_start + run[word.start].start, run_start + run[word.end - 1].end)
      if index > 0 { found.push(start) }
      if index + 1 < words.size { found.push(end) }
      if unicode.grapheme_count(text[start..end]) <= limit { continue }
      for at in start + 1..end {
        if may_break(text, at) and not is_last_resort(text, at) { found.push(at) }
      }
    }
  }

  found.filter(at => not parts_letter(text, at))
}

// Whether a break here would be just after a joiner or a virama, or just before a combining mark.
fn parts_letter(text: Str, at: Int) -> Bool {
  before = html.unescape(text[..at])
  next = html.unescape(text[at..]).char_list()[0]
  ["\u{200d}", "\u{ccd}", "\u{a4d}"].any(joiner => before.ends_with(joiner))
    or unicode.category(next).label.starts_with("M")
}

// This doesn't look at the costs, so it would notice a last resort that had become too cheap.
test "a last resort is only taken where there's no other way" (seed: u64, limit: Limit) {
  text = each(tokens(seed), syllables(seed))
  offsets = breakpoints.break_offsets(text, limit, "<wbr>")
  for (start, end) in runs(text, ordinary_places(text, limit)) {
    if unicode.grapheme_count(text[start..end]) <= limit {
      expect not offsets.any(at => start < at < end)
    }
  }
}
