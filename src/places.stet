// Scores the places where a run could break.

import unicode
import ./classes { Class, class_at, class_in_run, class_of, is_content_at }
import ./kinds { Kind }
import ./quotes
import ./units { Unit }

// What a break costs, by its place and the kind of token. A break inside a word costs more than
// any two of the rows above it, so a word that fits stays whole unless that strands punctuation.
// A last resort costs more than any two above it, so it's only taken if there's no other way.
pub table Place     | web_address: u16 | email_address: u16 | path: u16 | identifier: u16 | other: u16 {
  // These two are beside the no-break spaces between words, and are too cheap to make a long word
  // split at a worse place. Two breaks after spaces beat one before, which would indent a line.
  after_spaces      | 1                | 1                  | 1         | 1               | 1
  before_spaces     | 3                | 3                  | 3         | 3               | 3
  after_slash       | 20               | 60                 | 20        | 60              | 60
  before_query      | 20               | 40                 | 120       | 120             | 120
  before_at         | 60               | 20                 | 120       | 60              | 60
  before_dot        | 80               | 60                 | 100       | 20              | 100
  after_separator   | 100              | 80                 | 100       | 20              | 40
  after_underscore  | 120              | 100                | 60        | 40              | 60
  // In an address, a hyphen at the end of a line looks as if the wrapper had added it.
  after_hyphen      | 200              | 200                | 80        | 40              | 40
  between_words     | 160              | 160                | 140       | 60              | 100
  beside_number     | 300              | 300                | 300       | 200             | 300
  wrong_side        | 400              | 400                | 400       | 400             | 400
  inside_word       | 1000             | 1000               | 1000      | 1000            | 1000
  stranding_letter  | 1200             | 1200               | 1200      | 1200            | 1200
  stranding_mark    | 1500             | 1500               | 1500      | 1500            | 1500
  last_resort       | 10000            | 10000              | 10000     | 10000           | 10000
  // These two are in one of the caller's names, and in a word that fits, whose ends may be in a
  // name. They're never taken, since breaking on both sides costs less.
  inside_name       | 25000            | 25000              | 25000     | 25000           | 25000
  inside_short_word | 60000            | 60000              | 60000     | 60000           | 60000
}

fn Place.cost(self, kind: Kind) -> u16 {
  match kind {
    :web_address => @web_address
    :email_address => @email_address
    :path => @path
    :identifier => @identifier
    :other => @other
  }
}

// Returns the cost of a place that costs the same in every kind of token.
pub fn Place.fixed_cost(self) -> u16 {
  proved require every kind: Kind { @cost(kind) == @other }

  @other
}

// Whether a break at this cost might be taken. One that's dearer than a last resort never is.
pub fn is_affordable(cost: u16) -> Bool { cost <= Place.last_resort.fixed_cost() }

// Returns the cost of a break before each unit, and then at the end. The two ends cost nothing.
pub fn costs(run: [Unit], kind: Kind) -> List<u16> {
  require run.size > 0
  claim result.size == run.size + 1
    and every cost in result { cost <= Place.last_resort.fixed_cost() }

  // A break outside these would leave only punctuation on one side of it.
  (first, last) = body_of_token(run) else (0, run.size)

  facings = quotes.facings_by_pairing(run)
  var scored: List<u16> = [0]
  for at in 1..run.size {
    place = place_before(run, at, facings)
    strands_marks = (at <= first or at > last) and place is not :last_resort
    scored.push((if strands_marks { Place.stranding_mark } else { place }).cost(kind))
  }

  scored.push(0)
  scored
}

// Returns the place at `at`, which has a word on one side and the spaces between two on the other.
pub fn beside_spaces(run: [Unit], at: Int) -> Place {
  require 0 < at < run.size
  claim result is :after_spaces | :before_spaces | :last_resort

  (left, right) = (run[at - 1], run[at])
  is_after = left.is_no_break_space()
  neighbor = if is_after { right.first } else { left.last }
  if parts_letter(left, right) or class_of(neighbor) is :glue { return :last_resort }
  if is_after { :after_spaces } else { :before_spaces }
}

// What lies between two no-break spaces. Punctuation that stands alone is `opening` if it's all
// opening brackets and quotes, and is otherwise `trailing`.
pub type Role = word | opening | trailing

pub fn role_of(run: [Unit], start: Size, end: Size) -> Role {
  // With no spaces, there's nothing to belong to.
  if end - start == run.size { return :word }

  var role = Role.word
  for at in start..end {
    if is_more_than_punctuation(run, at) { return :word }

    // This passes over a word joiner or an escaped space, which has no role.
    if role is not :trailing and unicode.is_punctuation_or_symbol(run[at].first) {
      // Quotes are paired within a word, and the words aren't known yet.
      class = quotes.facing_by_neighbors(run, at) else class_of(run[at].last)
      role = if class is :opening { :opening } else { :trailing }
    }
  }

  role
}

// Returns the indexes of the first and the last unit that are more than punctuation.
fn body_of_token(run: [Unit]) -> (Int, Int)? {
  var first = 0, last = run.size - 1
  while first <= last and not is_more_than_punctuation(run, first) { first += 1 }
  while first < last and not is_more_than_punctuation(run, last) { last -= 1 }
  if first <= last { (first, last) } else { none }
}

// A letter, a digit or a symbol such as an emoji is, and so is the ".." of a path.
fn is_more_than_punctuation(run: [Unit], at: Int) -> Bool {
  is_content_at(run, at) or is_parent_folder(run, at) or is_parent_folder(run, at - 1)
}

// Whether a path's ".." starts at `at`. It's beside a slash, and isn't part of an ellipsis.
fn is_parent_folder(run: [Unit], at: Int) -> Bool {
  if run.get(at)?.last != '.' or run.get(at + 1)?.last != '.' { return false }
  sides = [class_at(run, at - 1), class_at(run, at + 2)]
  sides.any(side => side is some(:slash)) and not sides.any(side => side is some(:dot))
}

fn place_before(run: [Unit], at: Int, facings: [Class?]) -> Place {
  require 0 < at < run.size

  if parts_letter(run[at - 1], run[at]) { return :last_resort }
  left = facings[at - 1] else class_in_run(run, at - 1, run[at - 1].last)
  right = facings[at] else class_in_run(run, at, run[at].first)

  // This keeps "//", "::", "__" and "://" together.
  is_doubled = not left.is_content() and left is not :glue and run[at - 1].last == run[at].first
  if is_doubled or (run[at - 1].last == ':' and right is :slash) { return :stranding_mark }

  place = place_between(left, right)
  if place is not :inside_word { return place }

  // An acronym ends in "XML|Parser", but not in "UR|Ls" or "I|Pv6".
  if left is :upper and right is :upper and is_lower_at(run, at + 1) and is_lower_at(run, at + 2) {
    return :between_words
  }

  // A unit such as "&times" has more letters before its last one.
  is_after_first_letter = run[at - 1].first == run[at - 1].last
    and (not is_content_at(run, at - 2) or (left is :upper and right is :lower))
  if is_after_first_letter or not is_content_at(run, at + 1) {
    :stranding_letter
  } else {
    :inside_word
  }
}

// Whether a break between two units would part what a reader sees as one letter. Unicode ends a
// grapheme after a zero-width joiner or the virama of Kannada or Gurmukhi, even in a conjunct, and
// before some combining marks, such as Burmese vowels.
fn parts_letter(left: Unit, right: Unit) -> Bool {
  right.is_continuation
    or left.ending is '\u{200d}' | '\u{ccd}' | '\u{a4d}'
    or is_combining_mark(right.first)
}

// The first one is U+0300, so most text needs no lookup.
fn is_combining_mark(char: Char) -> Bool {
  char >= '\u{300}' and unicode.category(char) is :nonspacing_mark | :spacing_mark | :enclosing_mark
}

fn is_lower_at(run: [Unit], at: Int) -> Bool {
  run.get(at) is some(unit) and class_of(unit.first) is :lower
}

// The first row that matches wins.
table place_between(left: Class, right: Class) -> Place {
  :glue                  | _                      => :last_resort
  _                      | :glue                  => :last_resort
  :opening               | _                      => :stranding_mark
  _                      | :closing               => :stranding_mark
  :slash                 | _                      => :after_slash
  _                      | :query                 => :before_query
  _                      | :at                    => :before_at
  _                      | :dot                   => :before_dot
  _                      | :slash or :separator   => :wrong_side
  :separator or :closing | _                      => :after_separator
  _                      | :opening               => :after_separator
  :underscore            | _                      => :after_underscore
  :hyphen                | _                      => :after_hyphen
  :query or :at or :dot  | _                      => :wrong_side
  _                      | :underscore or :hyphen => :wrong_side
  :lower or :digit       | :upper                 => :between_words
  :digit                 | :digit                 => :inside_word
  :digit                 | _                      => :beside_number
  _                      | :digit                 => :beside_number
  _                      | _                      => :inside_word
}
