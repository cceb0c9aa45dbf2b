// Guesses whether each quote opens or closes. NOTES.md gives the rule, and README.md its limits.
//
// There are two guesses, for two steps:
// - `facings_by_pairing` is for scoring the places in a word.
// - `facing_by_neighbors` is for finding the words that no-break spaces join. That step can't use
//   the pairs, since quotes are only paired within one of the words that it finds.
//
// So they can disagree. In `a␣'␣.'`, where "␣" is a no-break space, the first quote trails "a"
// while the words are found, and yet may be scored as opening a pair once it's in a word.
//
// A facing is `:opening` or `:closing`, or none where the unit keeps its usual class.

import ./classes { Class, class_at, class_of, is_content_at }
import ./units { Unit }

// The quotes that can close this one, in any language. It's empty for any other character.
table partners_of(opening: Char) -> Str {
  '"'  => "\""
  '\'' => "'"
  '`'  => "`"
  '“'  => "”"
  '‘'  => "’"
  '«'  => "»"
  '‹'  => "›"
  '„'  => "“”"
  '‚'  => "‘’"
  '”'  => "”"
  '’'  => "’"
  '»'  => "«»"
  '›'  => "‹›"
  else => ""
}

// Returns the facing of each unit. A quote with no partner goes by what's beside it.
pub fn facings_by_pairing(run: [Unit]) -> List<Class?> {
  var facings: List<Class?> = List.filled(run.size, none)

  // The quotes that may have opened a pair. No two are alike, so there are only ever a few.
  var waiting = List<Int>()

  // The last unit that isn't a quote.
  var before = -1
  for at, unit in run {
    quote = unit.first
    if partners_of(quote).is_empty() or is_content_at(run, at) {
      before = at
      continue
    }

    if waiting.find_last_where(earlier => are_pair(run, earlier, at)) is some(index) {
      facings[waiting[index]] = :opening
      facings[at] = :closing
      waiting.truncate(index)
      continue
    }

    facings[at] = reversed_facing(run, at, before) else facing_by_neighbors(run, at)
    if class_of(quote) is :opening or not is_ending(run, before) {
      waiting.retain(earlier => run[earlier].first != quote)
      waiting.push(at)
    }
  }

  facings
}

fn are_pair(run: [Unit], first: Int, second: Int) -> Bool {
  // In a run that starts inside a quotation, as `York:","next` does, these two face apart.
  faces_apart = class_of(run[first].first) is not :opening
    and not is_content_at(run, first + 1)
    and not is_content_at(run, second - 1)
    and is_content_at(run, second + 1)
  partners_of(run[first].first).chars.any(partner => partner == run[second].first)
    and not faces_apart
}

// Whether the unit ends a word, a sentence or something in brackets.
fn is_ending(run: [Unit], at: Int) -> Bool {
  match (run.get(at) else return false).last {
    '.' | '!' | '?' | '…' | '。' | '！' | '？' => true
    '>' => run.get(at - 1)?.last != '='
    else => is_content_at(run, at) or class_at(run, at) is some(:closing)
  }
}

// Returns the facing of a curly quote that goes against its usual direction to face a word, such as
// the end of a German quotation that has a space in it. Scripts with no case often have no spaces,
// so touching one of their letters says nothing.
fn reversed_facing(run: [Unit], at: Int, before: Int) -> Class? {
  is_after_ending = is_ending(run, before) and class_at(run, before) is not some(:caseless)
  is_before_word = class_at(run, at + 1) is some(:lower | :upper | :digit)
  match run[at].first {
    '“' | '‘' | '«' | '‹' if is_after_ending and not is_content_at(run, at + 1) => :closing
    '”' | '»' | '›' if is_before_word and not is_ending(run, before) => :opening
    else => none
  }
}

// Returns the facing of a straight quote or a "’" that isn't an apostrophe, if the units on its two
// sides show one.
pub fn facing_by_neighbors(run: [Unit], at: Int) -> Class? {
  if run[at].first is not '\'' | '’' | '"' | '`' { return none }

  before = run.get(at - 1).map(unit => class_of(unit.last)) else :separator
  after = run.get(at + 1).map(unit => class_of(unit.first)) else :separator
  if before is :opening and after is not :closing { return :opening }

  can_open = not before.is_content() and after is not :closing | :separator | :dot
  can_close = not after.is_content() and before is not :opening | :separator
  if can_open == can_close { return none }
  if can_open { :opening } else { :closing }
}
