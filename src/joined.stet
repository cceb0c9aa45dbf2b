// Finds the words that no-break spaces join into one run, and scores the run a word at a time.

import ./kinds
import ./places { Place }
import ./units { Unit }

// The indexes of a word's units in its run.
pub data Span { start: Size, end: Size }

// Returns the cost of a break before each unit, and then at the end. The two ends cost nothing.
pub fn costs(run: [Unit], limit: Int) -> List<u16> {
  require run.size > 0

  // Most long runs are a single token, and needn't pay for finding words.
  if not run.any(unit => unit.is_no_break_space()) { return places.costs(run, kinds.of_run(run)) }

  // Only the places in a word and beside the spaces between two words are any better than this.
  var scored = List.filled(run.size + 1, Place.last_resort.other)
  scored[0] = 0
  scored[run.size] = 0

  all = words_in(run)
  for index, word in all {
    if index > 0 {
      scored[word.start] = places.beside_spaces(run, word.start).other
    }

    if index + 1 < all.size { scored[word.end] = places.beside_spaces(run, word.end).other }

    inside = costs_inside(run[word.start..word.end], limit)
    for at in word.start + 1..word.end { scored[at] = inside[at - word.start] }
  }

  scored
}

// A word that has to be split is scored as if it stood alone, as its own kind of token.
fn costs_inside(word: [Unit], limit: Int) -> List<u16> {
  if word.sum(unit => unit.length) <= limit {
    List.filled(word.size + 1, Place.inside_short_word.other)
  } else {
    places.costs(word, kinds.of_run(word))
  }
}

// Returns what lies between the no-break spaces, in order. Punctuation that stands alone is joined
// to the word that it belongs to, or is a word itself if the run has none on that side.
pub fn words_in(run: [Unit]) -> List<Span> {
  var found = List<Span>(), start = 0, follows_opening = false
  while start < run.size {
    end = start + (run[start..].find_where(unit => unit.is_no_break_space()) else run.size - start)
    if start < end {
      role = places.role_of(run, start, end)
      if not found.is_empty() and (follows_opening or role is :trailing) {
        found[found.size - 1].end = end
      } else {
        found.push(Span { start, end })
      }

      follows_opening = role is :opening
    }

    start = end + 1
  }

  found
}
