// Why the markers of one run or word don't disturb the rules for another.

part of breakpoints

proof fn only_the_middle(before: [Size], middle: [Size], after: [Size], start: Int, end: Int) {
  require every offset in before { offset < start }
  require every offset in after { offset > end }
  claim within(before + middle + after, start, end) == within(middle, start, end)
}

proof fn others_are_ignored(
  text: Str,
  word: Word,
  limit: Int,
  marker: Str,
  before: [Size],
  own: [Size],
  after: [Size],
) {
  require every offset in before { offset < word.start }
  require every offset in after { offset > word.end }
  require word_keeps_rules(text, word, limit, marker, own)
  claim word_keeps_rules(text, word, limit, marker, before + own + after)

  if runs_in(text, word, marker) is some(all) {
    prove every run in all {
      within(before + own + after, word.start + run.start, word.start + run.end)
        == within(own, word.start + run.start, word.start + run.end)
    } by {
      only_the_middle(before, own, after, word.start + run.start, word.start + run.end)
    }
  }
}

proof fn escapes_stay_in_words(text: Str, word: Word, offset: Size) {
  require words.stands_apart(text, word), is_cut_in(text, word, offset)
  claim not escapes.is_inside(text, offset)

  spec written = text.bytes[word.start..word.end]
  prove not escapes.is_inside(written, offset - word.start)
  prove every start in 0..offset {
    every end in offset + 1..=text.size { not escapes.is_escape(text.bytes[start..end]) }
  } by {
    if start < word.start {
      prove text.bytes[start..end][word.start - 1 - start] == text[word.start - 1]
    } else if end > word.end {
      prove text.bytes[start..end][word.end - start] == text[word.end]
    } else {
      prove text.bytes[start..end] == written[start - word.start..end - word.start]
    }
  }
}
