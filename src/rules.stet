// Rules 1, 2, 3 and 5 of NOTES.md, in the terms that the claims on `break_offsets` use.

part of breakpoints

// Whether the offset is inside the word, but not inside one of its visible characters or escapes.
spec fn is_cut_in(text: Str, word: Word, offset: Size) -> Bool {
  word.start < offset < word.end
    and text.slice(word.start, word.end) is some(written)
    and units.may_cut(written, offset - word.start)
}

// The offsets that are in a stretch of the text, or at either end of it.
spec fn within(offsets: [Size], start: Int, end: Int) -> [Size] {
  offsets.filter(offset => start <= offset <= end)
}

// Whether each run of a word keeps the rules, given the offsets of all the markers in the text.
spec fn word_keeps_rules(text: Str, word: Word, limit: Int, marker: Str, offsets: [Size]) -> Bool {
  opaque
  runs_in(text, word, marker) is some(all) and every run in all {
    run_keeps_rules(
      run.units,
      word.start,
      limit,
      within(offsets, word.start + run.start, word.start + run.end),
    )
  }
}

// `offsets` has just the run's own markers, and `base` is where its word starts.
spec fn run_keeps_rules(run: [Unit], base: Int, limit: Int, offsets: [Size]) -> Bool {
  opaque
  if length_of(run) <= limit { return offsets.is_empty() }
  any chosen: List<Size> {
    stand_before(offsets, run, base, chosen) and is_best(run, limit, chosen)
  }
}

spec fn length_of(run: [Unit]) -> Int { run.sum(unit => unit.length) }

// Whether the offsets are the starts of the chosen units.
spec fn stand_before(offsets: [Size], run: [Unit], base: Int, chosen: [Size]) -> Bool {
  offsets.size == chosen.size
    and every index, at in chosen { 0 < at < run.size and offsets[index] == base + run[at].start }
}

spec fn is_best(run: [Unit], limit: Int, chosen: [Size]) -> Bool {
  opaque
  run.size > 0
    and columns_of(run) returns _
    and kinds.of_run(run) returns _
    and places.costs(run, kinds.of_run(run)) returns _
    and cheapest.is_allowed(columns_of(run), limit, chosen, run.size)
    and cheapest.is_unbeaten(columns_of(run), places.costs(run, kinds.of_run(run)), limit, chosen)
}

fn runs_in(text: Str, word: Word, marker: Str) -> List<Run>? {
  if marker.is_empty() { return none }
  runs.of_word(try text.slice(word.start, word.end), marker)
}
