// Finds the caller's names in a run, and makes the places inside them too dear to break at.

import ./joined
import ./places { Place }
import ./units { Unit }

// Returns the cost of a break before each unit, and then at the end. The run is part of `word`, and
// `columns` has its length up to each of those places.
//
// Names are taken in the order in which they start. One is ignored if it doesn't fit along with all
// that can't be parted from it, since the limit comes first, and so does a word that fits.
pub fn costs(word: [u8], run: [Unit], columns: [Size], limit: Int, names: [Text]) -> List<u16> {
  require run.size > 0, columns.size == run.size + 1

  var scored = joined.costs(run, limit)

  // Most runs hold none of the names, and the rest hold few.
  written = word[run[0].start..run[run.size - 1].end]
  present = names.filter(name => not name.is_empty() and written.contains(name))
  if present.is_empty() { return scored }

  // The names that are being kept end by `kept_end`. A piece from the latest place that can still
  // break could end as late as `room_end`, and `ahead` is the first place that's out of its reach.
  var kept_end = 0, room_end = 0, ahead = 1
  for at, unit in run {
    if scored[at] == Place.inside_short_word.other {
      // This is already dearer than a name.
    } else if unit.start < kept_end {
      scored[at] = Place.inside_name.other
    } else {
      while ahead <= run.size and columns[ahead] - columns[at] <= limit {
        if scored[ahead] != Place.inside_short_word.other { room_end = run[ahead - 1].end }
        ahead += 1
      }
    }

    kept_end = max(kept_end, latest_end(word[..room_end], unit, present))
  }

  scored
}

// Returns the latest end of a name that starts in the unit and ends within the text, or else 0.
fn latest_end(text: [u8], unit: Unit, names: [Text]) -> Size {
  var end = 0
  for start in unit.start..min(unit.end, text.size) {
    for name in names {
      if text[start..].starts_with(name) { end = max(end, start + name.size) }
    }
  }

  end
}
