// Inserts invisible break opportunities into long addresses, paths and identifiers, at places that
// keep them readable when something else wraps the text.
//
//     breakpoints.mark("see /usr/local/share/fonts", 12, "<wbr>")
//     // "see /usr/local/<wbr>share/fonts"
//
// The text can be plain, or escaped for HTML. If it has tags, call `mark_html` instead.

pub module

part src/rules, src/proofs/rules

import ./src/cheapest
import ./src/chunks { Chunk }
import ./src/escapes { Form }
import ./src/html_markers
import ./src/joined
import ./src/runs { Reading, Run }
import ./src/segments
import ./src/shown { ShownText }
import ./src/splice
import ./src/units { Unit }
import ./src/whole_names

// The usual marker for plain text. In HTML, "<wbr>" is better, since it isn't copied with the text.
pub const zero_width_space = "\u{200b}"

pub type Problem = limit_below_one | empty_marker | unsafe_html_marker

Problem is Shown {
  fn text(self) -> Text {
    match self {
      :limit_below_one => "the longest run has to be at least 1"
      :empty_marker => "the break marker can't be empty"
      :unsafe_html_marker =>
        "in HTML, the break marker has to be <wbr>, <wbr/>, <wbr />, or a zero-width space or a "
          + "soft hyphen, written as itself or as one entity with its semicolon"
    }
  }
}

// Returns the text with the cheapest set of markers that leaves no unbroken run longer than
// `limit`, apart from a single visible character, percent escape or HTML entity. The limit counts
// visible characters as they're written, so "é" is 1 and "&amp;" is 5.
//
// A marker that's already in the text is kept, and counts as a break.
//
// Each of the `names`, such as "GitHub", stays whole wherever it's written in just that way, unless
// that would break the limit or put a marker in a word that fits.
export fn mark(text: Str, limit: Int, marker: Str, names: [Text] = []) -> Text fails Problem {
  claim fails == (limit < 1 or marker.is_empty())
  claim if succeeds {
    splice.removed(result, break_offsets(text, limit, marker, names), marker) == text.bytes
  }

  splice.insert(text, break_offsets(text, limit, marker, names), marker)
}

// Returns the byte offsets in `text` where `mark` inserts a marker, in ascending order.
export fn break_offsets(text: Str, limit: Int, marker: Str, names: [Text] = []) -> List<Size>
    fails Problem {
  claim fails == (limit < 1 or marker.is_empty())
  spec long_chunks = chunks.longer_than(text, 0, limit, marker)

  // Rules 1, 3, 5 and 8: a run that fits gets no marker, and any other gets the cheapest set that
  // keeps the limit, with none inside a word that fits between no-break spaces, or a name that fits
  // along with all that overlaps it. Measuring the units, finding those words and scoring the
  // places are only tested.
  claim if succeeds {
    chunks_keep_rules(text, as_written, long_chunks, limit, marker, names, result)
  }

  // Rules 2 and 3: a marker only goes between the visible characters of a long chunk.
  claim if succeeds {
    every offset in result {
      any chunk in long_chunks { is_cut_in(text, :written, chunk, offset) }
    }
  }

  // Rule 2: nor does it go inside an escape. Names with no semicolon are only tested.
  claim if succeeds {
    every offset in result { not escapes.is_inside(text, :written, offset) }
  }

  claim if succeeds { ascend(result) }

  if limit < 1 { fail :limit_below_one }
  if marker.is_empty() { fail :empty_marker }
  text_offsets(text, as_written, limit, marker, names)
}

// Returns the HTML, which can be a fragment or a whole page, with markers where `mark` would put
// them in the text that it shows. So "&amp;" counts as 1, and a run goes on across a tag such as
// <b>. What's shown isn't read for entities again, so "&amp;lt;" is four separate characters. Tags,
// comments and the contents of elements such as <script> and <pre> are left alone.
//
// The marker has to be "<wbr>", "<wbr/>", "<wbr />", or a zero-width space or a soft hyphen,
// written as itself or as one entity with its semicolon.
//
// The `names` are plain text, and are looked for in what's shown, so "AT&T" finds "AT&amp;T".
export fn mark_html(html: Str, limit: Int, marker: Str, names: [Text] = []) -> Text fails Problem {
  claim fails == (limit < 1 or marker.is_empty() or html_markers.as_shown(marker) is none)
  claim if succeeds {
    splice.removed(result, html_break_offsets(html, limit, marker, names), marker) == html.bytes
  }

  splice.insert(html, html_break_offsets(html, limit, marker, names), marker)
}

// Returns the byte offsets in `html` where `mark_html` inserts a marker, in ascending order.
export fn html_break_offsets(html: Str, limit: Int, marker: Str, names: [Text] = []) -> List<Size>
    fails Problem {
  claim fails == (limit < 1 or marker.is_empty() or html_markers.as_shown(marker) is none)

  // Rule 6: the markers stand for breaks that keep the rules in the text that's shown. Working out
  // that text is only tested.
  claim if succeeds {
    html_markers.as_shown(marker) is some(acts_as)
      and html_keeps_rules(shown.of_html(html), limit, acts_as, names, result)
  }

  // Rule 7: a marker is only in text that's shown, or just before a tag. Dividing the HTML is only
  // tested.
  claim if succeeds {
    every offset in result { segments.has_place(segments.of_html(html), offset) }
  }

  claim if succeeds { ascend(result) }

  if limit < 1 { fail :limit_below_one }
  if marker.is_empty() { fail :empty_marker }
  shown_marker = html_markers.as_shown(marker) else fail :unsafe_html_marker

  shown_text = shown.of_html(html)
  breaks = text_offsets(shown_text.text, as_shown(shown_text), limit, shown_marker, names)
  breaks.map(at => shown_text.origins[at])
}

const as_written = Reading { form: :written }

fn as_shown(shown_text: ShownText) -> Reading { Reading { form: :shown, ties: shown_text.ties } }

// Returns the offsets of a text's markers.
fn text_offsets(text: Str, reading: Reading, limit: Int, marker: Str, names: [Text]) -> List<Size> {
  proved require limit >= 1 and not marker.is_empty()
  spec long_chunks = chunks.longer_than(text, 0, limit, marker)

  claim chunks_keep_rules(text, reading, long_chunks, limit, marker, names, result)
  claim every offset in result {
    any chunk in long_chunks { is_cut_in(text, reading.form, chunk, offset) }
  }

  claim every offset in result { not escapes.is_inside(text, reading.form, offset) }
  claim every offset in result { not reading.ties.has(offset) }
  claim ascend(result)

  // A visible character takes at least a byte, so most chunks are ruled out by their size alone.
  var offsets = List<Size>(), from = 0
  spec var done = List<Chunk>()
  while chunks.next_longer_than(text, from, limit, marker) is some(chunk) {
    invariant long_chunks == done + chunks.longer_than(text, from, limit, marker)
    invariant every offset in offsets {
      offset < from and not escapes.is_inside(text, reading.form, offset)
    }

    invariant every earlier in done { earlier.end <= from }

    // The chunks that are done keep the rules, since later markers all fall after them.
    invariant chunks_keep_rules(text, reading, done, limit, marker, names, offsets)

    added = chunk_offsets(text, reading, chunk, limit, marker, names)
    proof one_more_chunk(text, reading, done, chunk, limit, marker, names, offsets, added)
    proof escapes_stay_in_chunks(text, reading.form, chunk, added)
    offsets.append(added)
    spec done += [chunk]
    from = chunk.end
  }

  offsets
}

// Returns the offsets in `text` of one chunk's markers.
fn chunk_offsets(
  text: Str,
  reading: Reading,
  chunk: Chunk,
  limit: Int,
  marker: Str,
  names: [Text],
) -> List<Size> {
  proved require limit >= 1 and not marker.is_empty()
  claim chunk_keeps_rules(text, reading, chunk, limit, marker, names, result)
  claim every offset in result { is_cut_in(text, reading.form, chunk, offset) }
  claim every offset in result { not reading.ties.has(offset) }
  claim ascend(result)

  written = text[chunk.start..chunk.end]
  all = runs.of_chunk(written, marker, chunk.start, reading)
  var offsets = List<Size>()
  for at, run in all {
    invariant every offset in offsets { at > 0 and offset < chunk.start + all[at - 1].end }
    invariant every offset in offsets { is_cut_in(text, reading.form, chunk, offset) }
    invariant runs_keep_rules(written, all[..at], chunk.start, limit, names, offsets)

    added = run_offsets(written, run, chunk.start, limit, names)
    proof one_more_run(written, all[..at], run, chunk.start, limit, names, offsets, added)
    offsets.append(added)
  }

  offsets
}

// Returns the offsets of one run's markers, where its chunk starts at `base`.
fn run_offsets(chunk: Str, run: Run, base: Size, limit: Int, names: [Text]) -> List<Size> {
  proved require limit >= 1 and units.cover(run.units, run.start, run.end)
  claim every offset in result { base + run.start < offset < base + run.end }
  claim every offset in result {
    any at in 1..run.units.size { offset == base + run.units[at].start }
  }

  claim ascend(result)
  claim run_keeps_rules(chunk, run.units, base, limit, names, result)

  breaks_in(chunk, run.units, limit, names).map(at => base + run.units[at].start)
}

// Returns the indexes of the units that get a marker before them.
fn breaks_in(chunk: Str, run: [Unit], limit: Int, names: [Text]) -> List<Size> {
  proved require limit >= 1 and units.are_in_order(run)
  claim if run.sum(unit => unit.length) <= limit { result.is_empty() }
  claim every at in result { 0 < at < run.size }
  claim ascend(result)
  claim run.is_empty() or cheapest.is_allowed(columns_of(run), limit, result, run.size)
  claim if length_of(run) > limit { is_best(chunk, run, limit, names, result) }
  claim if length_of(run) > limit { spares_short_words(run, limit, result) }
  claim if length_of(run) > limit { spares_names(chunk, run, limit, names, result) }

  columns = columns_of(run)
  if columns[run.size] <= limit { return [] }

  cheapest.breaks(columns, whole_names.costs(chunk, run, columns, limit, names), limit)
}

// Returns the length of the run before each unit, and then its whole length.
fn columns_of(run: [Unit]) -> List<Size> {
  claim result.size == run.size + 1
  claim every at in 0..=run.size { result[at] == run[..at].sum(unit => unit.length) }
  claim cheapest.never_falls(result)

  var columns: List<Size> = [0]
  for at, unit in run { columns.push(columns[at] + unit.length) }

  columns
}
