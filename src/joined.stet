// Finds the words that no-break spaces join into one run, and scores the run a word at a time.

import ./cheapest
import ./kinds
import ./places { Place }
import ./units { Unit }

// What lies between no-break spaces, with the punctuation that belongs to it. These are the indexes
// of its units in its run.
pub data Word { start: Size, end: Size }

pub spec fn is_short(run: [Unit], word: Word, limit: Int) -> Bool {
  word.start < word.end <= run.size and run[word.start..word.end].sum(unit => unit.length) <= limit
}

// Whether a break inside any of the words that fit costs more than one at each of its ends.
pub spec fn favor_short_words(costs: [u16], run: [Unit], all: [Word], limit: Int) -> Bool {
  every word in all {
    if is_short(run, word, limit) { cheapest.is_dear_between(costs, word.start, word.end) }
  }
}

pub spec fn is_in_short_word(run: [Unit], all: [Word], limit: Int, at: Int) -> Bool {
  any word in all { word.start < at < word.end and is_short(run, word, limit) }
}

// Whether just the places inside the words that fit are dearer than a last resort.
pub spec fn single_out_short_words(costs: [u16], run: [Unit], all: [Word], limit: Int) -> Bool {
  costs.size == run.size + 1 and every at, cost in costs {
    if is_in_short_word(run, all, limit, at) {
      cost == Place.inside_short_word.fixed_cost()
    } else {
      cost <= Place.last_resort.fixed_cost()
    }
  }
}

// Returns the cost of a break before each unit, and then at the end. The two ends cost nothing.
pub fn costs(run: [Unit], limit: Int) -> List<u16> {
  require run.size > 0
  claim if run.sum(unit => unit.length) > limit {
    single_out_short_words(result, run, words_in(run), limit)
  }

  // Most long runs are a single word.
  all = words_in(run)
  if all == [Word { start: 0, end: run.size }] { return places.costs(run, kinds.of_run(run)) }

  // Only the places in a word and beside the spaces between two words are any better than this.
  var scored = List.filled(run.size + 1, Place.last_resort.fixed_cost())
  scored[0] = 0
  scored[run.size] = 0

  for index, word in all {
    // The words that are done stay that way, since later writes all fall after them.
    invariant single_out_short_words(scored, run, all[..index], limit)

    if index > 0 {
      scored[word.start] = places.beside_spaces(run, word.start).fixed_cost()
    }

    if index + 1 < all.size {
      scored[word.end] = places.beside_spaces(run, word.end).fixed_cost()
    }

    inside = costs_inside(run[word.start..word.end], limit)
    for at in word.start + 1..word.end { scored[at] = inside[at - word.start] }
  }

  scored
}

// A word that has to be split is scored as if it stood alone, as its own kind of token.
fn costs_inside(word: [Unit], limit: Int) -> List<u16> {
  if word.sum(unit => unit.length) <= limit {
    List.filled(word.size + 1, Place.inside_short_word.fixed_cost())
  } else {
    places.costs(word, kinds.of_run(word))
  }
}

// Returns what lies between the no-break spaces, in order. Punctuation that stands alone is joined
// to the word that it belongs to, or is a word itself if the run has none on that side.
pub fn words_in(run: [Unit]) -> List<Word> {
  claim every at in 0..run.size {
    run[at].is_no_break_space() or any word in result { word.start <= at < word.end }
  }

  claim every word in result {
    (word.start == 0 or run[word.start - 1].is_no_break_space())
      and (word.end == run.size or run[word.end].is_no_break_space())
  }

  claim every word in result { word.start < word.end <= run.size }
  claim every later in 0..result.size {
    every at in 0..later { result[at].end < result[later].start }
  }

  var found = List<Word>(), start = 0, follows_opening = false
  while start < run.size {
    invariant every at in 0..min(start, run.size) {
      run[at].is_no_break_space() or any word in found { word.start <= at < word.end }
    }

    end = start + (run[start..].find_where(unit => unit.is_no_break_space()) else run.size - start)
    if start < end {
      spec before = found
      role = places.role_of(run, start, end)
      if not found.is_empty() and (follows_opening or role is :trailing) {
        found[found.size - 1].end = end
      } else {
        found.push(Word { start, end })
      }

      // The last word now holds this stretch, and no word has shrunk. These save a long search.
      prove found[found.size - 1].start <= start and found[found.size - 1].end == end
      prove every index, word in before {
        found[index].start == word.start and found[index].end >= word.end
      }

      follows_opening = role is :opening
    }

    start = end + 1
  }

  found
}
