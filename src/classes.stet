// Sorts characters into the classes that decide how good a break beside them is.
//
// Here a quote goes by its shape alone: a curly one has its usual direction, and a straight one is
// a separator. quotes.stet says where the text shows that it faces another way.

import unicode
import ./chunks
import ./units { Unit }

// `caseless` has the other letters, and symbols such as emoji. `glue` asks not to be broken at.
pub type Class =
  | lower
  | upper
  | caseless
  | digit
  | slash
  | query
  | at
  | dot
  | underscore
  | hyphen
  | separator
  | opening
  | closing
  | glue

pub fn Class.is_content(self) -> Bool { self is :lower | :upper | :caseless | :digit }

// Returns the class of the last character of the unit at `at`, if the run has one there.
pub fn class_at(run: [Unit], at: Int) -> Class? { class_in_run(run, at, (try run.get(at)).last) }

pub inline fn is_content_at(run: [Unit], at: Int) -> Bool {
  run.get(at) is some(unit) and class_in_run(run, at, unit.last).is_content()
}

// Returns the class of `char`, which the unit at `at` reads as. An apostrophe is part of its word.
pub inline fn class_in_run(run: [Unit], at: Int, char: Char) -> Class {
  if char is '\'' | '’' | '`' and is_between_content(run, at) { :caseless } else { class_of(char) }
}

fn is_between_content(run: [Unit], at: Int) -> Bool {
  0 < at < run.size - 1
    and class_of(run[at - 1].last).is_content()
    and class_of(run[at + 1].first).is_content()
}

pub inline fn class_of(char: Char) -> Class {
  match char {
    'a'..='z' => :lower
    'A'..='Z' => :upper
    '0'..='9' => :digit
    '/' | '\\' => :slash
    '?' | '&' | '#' => :query
    '@' => :at
    '.' => :dot
    '<' | '¿' | '¡' => :opening
    '>' => :closing
    '`' => :separator
    '\u{2011}' | '\u{2060}' | '\u{feff}' => :glue
    _ if chunks.is_no_break_space(char) => :glue
    _ if chunks.is_breaking_space(char) => :separator  // A run only has one if it's escaped.
    else => class_of_category(unicode.category(char))
  }
}

table class_of_category(category: unicode.Category) -> Class {
  :lowercase_letter                         => :lower
  :uppercase_letter or :titlecase_letter    => :upper
  :decimal_number                           => :digit
  :connector_punctuation                    => :underscore
  :dash_punctuation                         => :hyphen
  :open_punctuation or :initial_punctuation => :opening
  :close_punctuation or :final_punctuation  => :closing
  :other_punctuation or :math_symbol        => :separator
  else                                      => :caseless
}
