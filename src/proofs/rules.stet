// Why the markers of one run or word don't disturb the rules for another.

part of breakpoints

proof fn only_the_middle(before: [Size], middle: [Size], after: [Size], start: Int, end: Int) {
  require every offset in before { offset < start }
  require every offset in after { offset > end }
  claim within(before + middle + after, start, end) == within(middle, start, end)
}

proof fn others_are_ignored(
  text: Str,
  word: Word,
  limit: Int,
  marker: Str,
  before: [Size],
  own: [Size],
  after: [Size],
) {
  require every offset in before { offset < word.start }
  require every offset in after { offset > word.end }
  require word_keeps_rules(text, word, limit, marker, own)
  claim word_keeps_rules(text, word, limit, marker, before + own + after)

  if runs_in(text, word, marker) is some(all) {
    prove every run in all {
      within(before + own + after, word.start + run.start, word.start + run.end)
        == within(own, word.start + run.start, word.start + run.end)
    } by {
      only_the_middle(before, own, after, word.start + run.start, word.start + run.end)
    }
  }
}

// An escape is all printable ASCII, so one that's cut by an offset lies wholly in that word.
proof fn escapes_stay_in_words(text: Str, word: Word, offset: Size) {
  require words.stands_apart(text, word), is_cut_in(text, word, offset)
  claim not escapes.is_inside(text, offset)
}
