// Why the markers of one run or chunk don't disturb the rules for another.

part of breakpoints

proof fn one_more_run(
  chunk: Str,
  done: [Run],
  run: Run,
  base: Int,
  limit: Int,
  names: [Text],
  offsets: [Size],
  added: [Size],
) {
  require runs_keep_rules(chunk, done, base, limit, names, offsets),
    run_keeps_rules(chunk, run.units, base, limit, names, added)
  require every earlier in done { earlier.end < run.start }
  require every offset in offsets { offset < base + run.start }
  require every offset in added { base + run.start < offset < base + run.end }
  claim runs_keep_rules(chunk, done + [run], base, limit, names, offsets + added)

  prove every earlier in done {
    within(offsets + added, base, earlier) == within(offsets, base, earlier)
  }
}

proof fn others_are_ignored(
  text: Str,
  reading: Reading,
  chunk: Chunk,
  limit: Int,
  marker: Str,
  names: [Text],
  before: [Size],
  own: [Size],
  after: [Size],
) {
  require every offset in before { offset < chunk.start }
  require every offset in after { offset > chunk.end }
  require chunk_keeps_rules(text, reading, chunk, limit, marker, names, own)
  claim chunk_keeps_rules(text, reading, chunk, limit, marker, names, before + own + after)
}

proof fn one_more_chunk(
  text: Str,
  reading: Reading,
  done: [Chunk],
  chunk: Chunk,
  limit: Int,
  marker: Str,
  names: [Text],
  offsets: [Size],
  added: [Size],
) {
  require chunks_keep_rules(text, reading, done, limit, marker, names, offsets)
  require chunk_keeps_rules(text, reading, chunk, limit, marker, names, added)
  require every earlier in done { earlier.end <= chunk.start }
  require every offset in offsets { offset < chunk.start }
  require every offset in added { offset > chunk.start }
  claim chunks_keep_rules(text, reading, done + [chunk], limit, marker, names, offsets + added)

  prove every earlier in done {
    chunk_keeps_rules(text, reading, earlier, limit, marker, names, offsets + added)
  }

  others_are_ignored(text, reading, chunk, limit, marker, names, offsets, added, [])
}

// An escape is all printable ASCII, so one that's cut by an offset lies wholly in that chunk.
proof fn escapes_stay_in_chunks(text: Str, form: Form, chunk: Chunk, offsets: [Size]) {
  require chunks.stands_apart(text, chunk),
    every offset in offsets { is_cut_in(text, form, chunk, offset) }
  claim every offset in offsets { not escapes.is_inside(text, form, offset) }
}
