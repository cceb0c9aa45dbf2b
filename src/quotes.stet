// Guesses whether each quote opens or closes. README.md gives the rule, and where it can be wrong.

part of places

// The quotes that can close this one, in any language. It's empty for any other character.
table partners_of(opening: Char) -> Str {
  '"'  => "\""
  '\'' => "'"
  '`'  => "`"
  '“'  => "”"
  '‘'  => "’"
  '«'  => "»"
  '‹'  => "›"
  '„'  => "“”"
  '‚'  => "‘’"
  '”'  => "”"
  '’'  => "’"
  '»'  => "«»"
  '›'  => "‹›"
  else => ""
}

// Returns a class for each unit that's a quote and not an apostrophe, and none for the others.
fn classes_of_quotes(run: [Unit]) -> List<Class?> {
  var classes: List<Class?> = List.filled(run.size, none)

  // The quotes that may have opened a pair. No two are alike, so there are only ever a few.
  var waiting = List<Int>()

  // The last unit that isn't a quote.
  var before = -1
  for at, unit in run {
    quote = unit.first
    if partners_of(quote).is_empty() or is_content_at(run, at) {
      before = at
      continue
    }

    if waiting.find_last_where(earlier => are_pair(run, earlier, at)) is some(index) {
      classes[waiting[index]] = :opening
      classes[at] = :closing
      waiting.truncate(index)
      continue
    }

    classes[at] = class_alone(run, at, before)
    if class_of(quote) is :opening or not is_ending(run, before) {
      waiting.retain(earlier => run[earlier].first != quote)
      waiting.push(at)
    }
  }

  classes
}

fn are_pair(run: [Unit], first: Int, second: Int) -> Bool {
  // In a run that starts inside a quotation, as `York:","next` does, these two face apart.
  faces_apart = class_of(run[first].first) is not :opening
    and not is_content_at(run, first + 1)
    and not is_content_at(run, second - 1)
    and is_content_at(run, second + 1)
  partners_of(run[first].first).chars.any(partner => partner == run[second].first)
    and not faces_apart
}

// Whether the unit ends a word, a sentence or something in brackets.
fn is_ending(run: [Unit], at: Int) -> Bool {
  match (run.get(at) else return false).last {
    '.' | '!' | '?' | '…' | '。' | '！' | '？' => true
    '>' => run.get(at - 1)?.last != '='
    else => is_content_at(run, at) or class_at(run, at) is some(:closing)
  }
}

// Returns the class of a quote with no partner in its run, such as the end of a German quotation
// that has a space in it. Scripts with no case often have no spaces, so there a curly quote's
// neighbors say nothing.
fn class_alone(run: [Unit], at: Int, before: Int) -> Class {
  is_after_ending = is_ending(run, before) and class_at(run, before) is not some(:caseless)
  is_before_word = class_at(run, at + 1) is some(:lower | :upper | :digit)
  match run[at].first {
    '“' | '‘' | '«' | '‹' if is_after_ending and not is_content_at(run, at + 1) => :closing
    '”' | '»' | '›' if is_before_word and not is_ending(run, before) => :opening
    else => class_in_run(run, at, run[at].first)
  }
}

// Goes by the two neighbors of a quote that can be straight, or an apostrophe.
fn class_of_quote(run: [Unit], at: Int, char: Char) -> Class {
  before = run.get(at - 1).map(unit => class_of(unit.last)) else :separator
  after = run.get(at + 1).map(unit => class_of(unit.first)) else :separator

  // An apostrophe is part of its word.
  if before.is_content() and after.is_content() and char != '"' { return :caseless }
  if before is :opening and after is not :closing { return :opening }

  can_open = not before.is_content() and after is not :closing | :separator | :dot
  can_close = not after.is_content() and before is not :opening | :separator
  if can_open == can_close { return class_of(char) }
  if can_open { :opening } else { :closing }
}
