// Splits a word into unbroken runs, at the markers that it already has.

import ./units { Unit }

// Returns the units of each run. A run is empty if there's nothing between two markers.
pub fn of_word(word: Str, marker: Str) -> List<List<Unit>> {
  all = units.split(word)
  if not word.contains(marker) { return [all] }

  var runs = List<List<Unit>>(), run = List<Unit>(), run_start = 0
  for unit in all {
    var start = max(unit.start, run_start)
    if find_marker(word, unit, start, marker) is some(at) {
      if start < at { run.push(part_of(word, unit, start, at)) }
      runs.push(replace(edit run, []))
      run_start = at + marker.size
      start = run_start
    }

    if start < unit.end { run.push(part_of(word, unit, start, unit.end)) }
  }

  runs.push(run)
  runs
}

// Returns the offset of a marker that starts in the unit, at or after `from`. A mere part of the
// unit doesn't count, such as the ";" of "&amp;".
fn find_marker(word: Str, unit: Unit, from: Size, marker: Str) -> Size? {
  // A unit has only one base. Trying just the first match keeps a huge unit's time linear.
  var is_first = true
  for at in from..unit.end {
    if not word.bytes[at..].starts_with(marker) { continue }
    end = at + marker.size
    if end > unit.end or (is_first and is_base(word[unit.start..at], word[end..unit.end])) {
      return at
    }

    is_first = false
  }

  none
}

// Whether the rest of a unit would cling to anything that stood between `before` and `after`, as a
// stray accent does to the "&shy;" that was inserted in front of it.
fn is_base(before: Str, after: Str) -> Bool {
  (before.is_empty() and after.is_empty()) or units.split("{before}*{after}").size == 1
}

// A marker can share a unit with the text beside it, as the ">" of "<wbr>" does with an accent.
fn part_of(word: Str, unit: Unit, start: Size, end: Size) -> Unit {
  if start == unit.start and end == unit.end { return unit }
  units.single(word, start, end)
}
