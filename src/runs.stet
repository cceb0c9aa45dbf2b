// Splits a word into unbroken runs, at the markers that it already has.

import unicode
import ./units { Unit }

// Returns the units of each run. A run is empty if there's nothing between two markers.
pub fn of_word(word: Str, marker: Str) -> List<List<Unit>> {
  all = units.split(word)
  if not word.contains(marker) { return [all] }

  var runs = List<List<Unit>>(), run = List<Unit>(), run_start = 0
  for unit in all {
    start = max(unit.start, run_start)
    if find_marker(word, unit, start, marker) is some(at) {
      if start < at { run.push(part_of(word, unit, start, at)) }
      runs.push(replace(edit run, []))
      run_start = at + marker.size
    } else if start < unit.end {
      run.push(part_of(word, unit, start, unit.end))
    }
  }

  runs.push(run)
  runs
}

// Returns the offset of a marker that starts in the unit, at or after `from`. A mere part of the
// unit doesn't count, such as the ";" of "&amp;".
fn find_marker(word: Str, unit: Unit, from: Size, marker: Str) -> Size? {
  for at in from..unit.end {
    is_mere_part = at + marker.size <= unit.end and marker.size < unit.end - unit.start
    if not is_mere_part and word.bytes[at..].starts_with(marker) { return at }
  }

  none
}

// A marker can share a unit with the text beside it, as the ">" of "<wbr>" does with an accent.
fn part_of(word: Str, unit: Unit, start: Size, end: Size) -> Unit {
  if start == unit.start and end == unit.end { return unit }
  Unit { ..unit, start, end, length: unicode.grapheme_count(word[start..end]) }
}
