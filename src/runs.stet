// Splits a chunk into unbroken runs, at the markers that it already has.

import ./escapes { Form }
import ./units { Unit }

// How a text is divided into units. What's on the two sides of each of the `ties`, which are
// offsets in that text, is taken for one unit.
pub data Reading { form: Form, ties: Set<Size> = Set() }

// The offsets are in the chunk. A run is empty if there's nothing between two markers.
pub data Run { start: Size, end: Size, units: List<Unit> }

// Whether the runs are in order, each made of its units and followed by a marker, up to `next`.
spec fn lead_to(chunk: [u8], marker: [u8], runs: [Run], next: Int) -> Bool {
  (if runs.is_empty() { next == 0 } else { runs[0].start == 0 }) and every at, run in runs {
    units.cover(run.units, run.start, run.end)
      and appears_at(chunk, marker, run.end)
      and run.end + marker.size == if at + 1 < runs.size { runs[at + 1].start } else { next }
  }
}

// Whether the chunk is just these runs, with a marker between each and the next.
pub spec fn make_up(chunk: [u8], marker: [u8], runs: [Run]) -> Bool {
  last = runs.last() else return false
  lead_to(chunk, marker, runs[..runs.size - 1], last.start)
    and units.cover(last.units, last.start, last.end)
    and last.end == chunk.size
}

pub spec fn may_cut_between(chunk: Str, form: Form, run: [Unit]) -> Bool {
  every at in 1..run.size { units.may_cut(chunk, form, run[at].start) }
}

// Returns the chunk's runs, in order. It starts at `base` in its text.
pub fn of_chunk(chunk: Str, marker: Str, base: Size, reading: Reading) -> List<Run> {
  proved require not marker.is_empty()
  claim make_up(chunk, marker, result)
  claim every run in result { may_cut_between(chunk, reading.form, run.units) }
  claim every run in result {
    every at in 1..run.units.size { not reading.ties.has(base + run.units[at].start) }
  }

  claim every run in result {
    units.cover(run.units, run.start, run.end) and run.end <= chunk.size
  }

  claim every later in 0..result.size {
    every at in 0..later { result[at].end < result[later].start }
  }

  form = reading.form
  all = units.join_at(chunk, form, units.split(chunk, form), base, reading.ties)
  if not chunk.contains(marker) { return [Run { start: 0, end: chunk.size, units: all }] }

  var runs = List<Run>(), run = List<Unit>(), run_start = 0
  for index, unit in all {
    invariant run_start <= chunk.size and lead_to(chunk, marker, runs, run_start)
    invariant units.cover(
      run,
      run_start,
      max(run_start, if index == 0 { 0 } else { all[index - 1].end }),
    )

    var start = max(unit.start, run_start)
    if find_marker(chunk, form, unit, start, marker) is some(at) {
      if start < at { run.push(part_of(chunk, form, unit, start, at)) }
      runs.push(Run { start: run_start, end: at, units: replace(edit run, []) })
      run_start = at + marker.size
      start = run_start
    }

    if start < unit.end { run.push(part_of(chunk, form, unit, start, unit.end)) }
  }

  runs.push(Run { start: run_start, end: chunk.size, units: run })
  runs
}

// Returns the offset of a marker that starts in the unit, at or after `from`. A mere part of the
// unit doesn't count, such as the ";" of "&amp;".
fn find_marker(chunk: Str, form: Form, unit: Unit, from: Size, marker: Str) -> Size? {
  claim if result is some(at) { from <= at < unit.end and appears_at(chunk, marker, at) }

  // A unit has only one base. Trying just the first match keeps a huge unit's time linear.
  var is_first = true
  for at in from..unit.end {
    if not chunk.bytes[at..].starts_with(marker) { continue }
    end = at + marker.size
    if end > unit.end or (is_first and is_base(chunk[unit.start..at], chunk[end..unit.end], form)) {
      return at
    }

    is_first = false
  }

  none
}

// Whether the rest of a unit would cling to anything that stood between `before` and `after`, as a
// stray accent does to the "&shy;" that was inserted in front of it.
fn is_base(before: Str, after: Str, form: Form) -> Bool {
  (before.is_empty() and after.is_empty()) or units.split("{before}*{after}", form).size == 1
}

// A marker can share a unit with the text beside it, as the ">" of "<wbr>" does with an accent.
fn part_of(chunk: Str, form: Form, unit: Unit, start: Size, end: Size) -> Unit {
  if start == unit.start and end == unit.end { return unit }
  units.single(chunk, start, end, form)
}
