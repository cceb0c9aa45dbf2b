// Why the markers of one run or word don't disturb the rules for another.

part of breakpoints

proof fn one_more_run(
  word: Str,
  done: [Run],
  run: Run,
  base: Int,
  limit: Int,
  names: [Text],
  offsets: [Size],
  added: [Size],
) {
  require runs_keep_rules(word, done, base, limit, names, offsets),
    run_keeps_rules(word, run.units, base, limit, names, added)
  require every earlier in done { earlier.end < run.start }
  require every offset in offsets { offset < base + run.start }
  require every offset in added { base + run.start < offset < base + run.end }
  claim runs_keep_rules(word, done + [run], base, limit, names, offsets + added)

  prove every earlier in done {
    within(offsets + added, base, earlier) == within(offsets, base, earlier)
  }
}

proof fn others_are_ignored(
  text: Str,
  reading: Reading,
  word: Word,
  limit: Int,
  marker: Str,
  names: [Text],
  before: [Size],
  own: [Size],
  after: [Size],
) {
  require every offset in before { offset < word.start }
  require every offset in after { offset > word.end }
  require word_keeps_rules(text, reading, word, limit, marker, names, own)
  claim word_keeps_rules(text, reading, word, limit, marker, names, before + own + after)
}

proof fn one_more_word(
  text: Str,
  reading: Reading,
  done: [Word],
  word: Word,
  limit: Int,
  marker: Str,
  names: [Text],
  offsets: [Size],
  added: [Size],
) {
  require words_keep_rules(text, reading, done, limit, marker, names, offsets)
  require word_keeps_rules(text, reading, word, limit, marker, names, added)
  require every earlier in done { earlier.end <= word.start }
  require every offset in offsets { offset < word.start }
  require every offset in added { offset > word.start }
  claim words_keep_rules(text, reading, done + [word], limit, marker, names, offsets + added)

  prove every earlier in done {
    word_keeps_rules(text, reading, earlier, limit, marker, names, offsets + added)
  }

  others_are_ignored(text, reading, word, limit, marker, names, offsets, added, [])
}

// An escape is all printable ASCII, so one that's cut by an offset lies wholly in that word.
proof fn escapes_stay_in_words(text: Str, form: Form, word: Word, offsets: [Size]) {
  require words.stands_apart(text, word),
    every offset in offsets { is_cut_in(text, form, word, offset) }
  claim every offset in offsets { not escapes.is_inside(text, form, offset) }
}
