// Rules 1, 2, 3, 5, 6 and 8 of NOTES.md, in the terms that the claims in breakpoints.stet use.

part of breakpoints

spec fn ascend(offsets: [Size]) -> Bool {
  every at in 1..offsets.size { offsets[at - 1] < offsets[at] }
}

// Whether the offset is inside the chunk, but not inside one of its visible characters or escapes.
spec fn is_cut_in(text: Str, form: Form, chunk: Chunk, offset: Size) -> Bool {
  chunk.start < offset < chunk.end
    and text.slice(chunk.start, chunk.end) is some(written)
    and units.may_cut(written, form, offset - chunk.start)
}

// The offsets that are in a run, or at either end of it.
spec fn within(offsets: [Size], base: Int, run: Run) -> [Size] {
  offsets.filter(offset => base + run.start <= offset <= base + run.end)
}

spec fn chunks_keep_rules(
  text: Str,
  reading: Reading,
  all: [Chunk],
  limit: Int,
  marker: Str,
  names: [Text],
  offsets: [Size],
) -> Bool {
  every chunk in all {
    chunk_keeps_rules(text, reading, chunk, limit, marker, names, offsets)
  }
}

spec fn chunk_keeps_rules(
  text: Str,
  reading: Reading,
  chunk: Chunk,
  limit: Int,
  marker: Str,
  names: [Text],
  offsets: [Size],
) -> Bool {
  opaque
  runs_in(text, reading, chunk, marker) is some(all)
    and text.slice(chunk.start, chunk.end) is some(written)
    and runs_keep_rules(written, all, chunk.start, limit, names, offsets)
}

// `base` is where the runs' chunk starts in the text.
spec fn runs_keep_rules(
  chunk: Str,
  all: [Run],
  base: Int,
  limit: Int,
  names: [Text],
  offsets: [Size],
) -> Bool {
  every run in all {
    run_keeps_rules(chunk, run.units, base, limit, names, within(offsets, base, run))
  }
}

// Here `offsets` has just the run's own markers.
spec fn run_keeps_rules(
  chunk: Str,
  run: [Unit],
  base: Int,
  limit: Int,
  names: [Text],
  offsets: [Size],
) -> Bool {
  opaque
  if length_of(run) <= limit { return offsets.is_empty() }
  any chosen: List<Size> {
    stand_before(offsets, run, base, chosen)
      and is_best(chunk, run, limit, names, chosen)
      and spares_short_words(run, limit, chosen)
      and spares_names(chunk, run, limit, names, chosen)
  }
}

spec fn length_of(run: [Unit]) -> Int { run.sum(unit => unit.length) }

// Whether the offsets are the starts of the chosen units.
spec fn stand_before(offsets: [Size], run: [Unit], base: Int, chosen: [Size]) -> Bool {
  offsets.size == chosen.size
    and every index, at in chosen { 0 < at < run.size and offsets[index] == base + run[at].start }
}

// Whether each piece is within the limit or is a single unit, and no other such set of breaks is
// cheaper, or as cheap and later.
spec fn is_best(chunk: Str, run: [Unit], limit: Int, names: [Text], chosen: [Size]) -> Bool {
  opaque
  run.size > 0
    and units.are_in_order(run)
    and length_of(run) > limit
    and columns_of(run) returns _
    and whole_names.costs(chunk, run, columns_of(run), limit, names) returns _
    and cheapest.is_allowed(columns_of(run), limit, chosen, run.size)
    and cheapest.is_unbeaten(
      columns_of(run),
      whole_names.costs(chunk, run, columns_of(run), limit, names),
      limit,
      chosen,
    )
}

// Whether there's no break inside a word that fits, of those that no-break spaces join in the run.
spec fn spares_short_words(run: [Unit], limit: Int, chosen: [Size]) -> Bool {
  opaque
  joined.words_in(run) returns _ and every word in joined.words_in(run) {
    if joined.is_short(run, word, limit) { cheapest.has_none_between(chosen, word.start, word.end) }
  }
}

// Whether there's no break inside a name, where it fits along with all that overlaps it.
spec fn spares_names(chunk: Str, run: [Unit], limit: Int, names: [Text], chosen: [Size]) -> Bool {
  opaque
  joined.words_in(run) returns _ and columns_of(run) returns _ and every from in 0..run.size {
    every to in from..=run.size {
      if whole_names.is_stretch(chunk, run, joined.words_in(run), limit, names, from, to)
          and cheapest.fits(columns_of(run), limit, from, to) {
        cheapest.has_none_between(chosen, from, to)
      }
    }
  }
}

// Whether the offsets in the HTML stand for breaks that keep the rules in the text that it shows.
spec fn html_keeps_rules(
  shown_text: ShownText,
  limit: Int,
  marker: Str,
  names: [Text],
  offsets: [Size],
) -> Bool {
  any breaks: List<Size> {
    shown_keeps_rules(shown_text, limit, marker, names, breaks)
      and offsets.size == breaks.size
      and every index, at in breaks { shown_text.origins.get(at) == offsets[index] }
  }
}

spec fn shown_keeps_rules(
  shown_text: ShownText,
  limit: Int,
  marker: Str,
  names: [Text],
  breaks: [Size],
) -> Bool {
  text = shown_text.text
  long_chunks = chunks.longer_than(text, 0, limit, marker)
  chunks_keep_rules(text, as_shown(shown_text), long_chunks, limit, marker, names, breaks)
    and ascend(breaks)
    and every at in breaks {
      not shown_text.ties.has(at)
        and not escapes.is_inside(text, :shown, at)
        and any chunk in long_chunks { is_cut_in(text, :shown, chunk, at) }
    }
}

// Only claims call this. It's none if the call wouldn't return, and `chunk_keeps_rules` requires
// that it would.
fn runs_in(text: Str, reading: Reading, chunk: Chunk, marker: Str) -> List<Run>? {
  if marker.is_empty() { return none }
  runs.of_chunk(try text.slice(chunk.start, chunk.end), marker, chunk.start, reading)
}
