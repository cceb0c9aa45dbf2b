// Finds the caller's names in a run, and makes the places inside them too dear to break at.

part proofs/whole_names

import ./cheapest
import ./joined { Word }
import ./places { Place }
import ./units { Unit }

// Whether a break before the unit at `at` would be inside one of the names, where the run has it.
pub spec fn is_in_name(chunk: [u8], run: [Unit], names: [Text], at: Int) -> Bool {
  0 < at < run.size and any name in names {
    any start in run[0].start..run[at].start {
      appears_at(chunk, name, start) and run[at].start < start + name.size <= run[run.size - 1].end
    }
  }
}

// Whether each place between two others is in a name or in a word that fits, and those two aren't.
// The only way to keep all of those whole is to keep this stretch in one piece.
pub spec fn is_stretch(
  chunk: [u8],
  run: [Unit],
  all: [Word],
  limit: Int,
  names: [Text],
  from: Int,
  to: Int,
) -> Bool {
  0 <= from < to <= run.size and every at in from..=to {
    (is_in_name(chunk, run, names, at) or joined.is_in_short_word(run, all, limit, at))
      == (from < at < to)
  }
}

// Returns the cost of a break before each unit, and then at the end. The run is part of `chunk`,
// and `columns` has its length up to each of those places.
pub fn costs(chunk: [u8], run: [Unit], columns: [Size], limit: Int, names: [Text]) -> List<u16> {
  require run.size > 0, columns.size == run.size + 1
  proved require units.are_in_order(run), cheapest.never_falls(columns)
  proved require run.sum(unit => unit.length) > limit
  spec usual = joined.costs(run, limit)
  spec all = joined.words_in(run)

  // Rule 9: no place gets cheaper, and only one in a name gets dearer.
  claim result.size == usual.size and every at, cost in result {
    cost == usual[at] or (cost > usual[at] and is_in_name(chunk, run, names, at))
  }

  claim joined.favor_short_words(result, run, all, limit)
  claim every from in 0..run.size {
    every to in from..=run.size {
      if is_stretch(chunk, run, all, limit, names, from, to)
          and cheapest.fits(columns, limit, from, to) {
        cheapest.is_dear_between(result, from, to)
      }
    }
  }

  var scored = joined.costs(run, limit)

  // Most runs hold none of the names, and the rest hold few.
  written = chunk[run[0].start..run[run.size - 1].end]
  present = names.filter(name => not name.is_empty() and written.contains(name))
  proof absent_names_are_ignored(chunk, run, names, present)
  if not present.is_empty() { raise(edit scored, chunk, run, columns, limit, present) }
  scored
}

// Raises the cost of each place in a name. Names are taken in the order in which they start. One is
// ignored if it doesn't fit along with all that can't be parted from it, since the limit comes
// first, and so does a word that fits.
fn raise(
  edit scored: List<u16>,
  chunk: [u8],
  run: [Unit],
  columns: [Size],
  limit: Int,
  names: [Text],
) {
  require run.size > 0, columns.size == run.size + 1, scored.size == columns.size
  proved require units.are_in_order(run), cheapest.never_falls(columns)
  spec usual = old scored
  claim only_names_are_raised(scored, usual, chunk, run, names, run.size)
  claim every from in 0..run.size {
    every to in from + 1..=run.size {
      if is_piece(usual, chunk, run, columns, limit, names, from, to) {
        are_raised(scored, chunk, run, names, from, to)
      }
    }
  }

  // The names that are being kept end by `kept_end`. A piece from the latest place that can still
  // break could end as late as `room_end`, and `ahead` is the first place that's out of its reach.
  var kept_end = 0, room_end = 0, ahead = 1
  for at, unit in run {
    invariant only_names_are_raised(scored, usual, chunk, run, names, at)
    invariant 0 <= kept_end <= run[run.size - 1].end
    invariant kept_end == 0
      or (at > 0 and is_end_of_name(chunk, names, run[0].start, run[at - 1].end, kept_end))
    invariant has_room(usual, run, ahead, room_end) and kept_end <= room_end
    invariant every later in ahead..scored.size { scored[later] == usual[later] }
    invariant every from in 0..at {
      every to in from + 1..=run.size {
        if is_piece(usual, chunk, run, columns, limit, names, from, to) {
          to < ahead
            and all_end_by(
              chunk,
              names,
              run[from].start,
              run[at - 1].end,
              run[to - 1].end,
              kept_end,
            )
            and are_raised(scored, chunk, run, names, from, min(at, to))
        }
      }
    }

    spec ahead_before = ahead
    if unit.start < kept_end {
      // A place in a word that fits is already dearer than a name, and stays so.
      scored[at] = max(scored[at], Place.inside_name.fixed_cost())
    } else if places.is_affordable(scored[at]) {
      while ahead <= run.size and columns[ahead] - columns[at] <= limit {
        invariant ahead >= ahead_before and has_room(usual, run, ahead, room_end)
        invariant kept_end <= room_end

        if places.is_affordable(scored[ahead]) { room_end = run[ahead - 1].end }
        ahead += 1
      }
    }

    kept_end = max(kept_end, latest_end(chunk[..room_end], unit, names))
  }
}

// Returns the latest end of a name that starts in the unit and ends within the text, or else 0.
fn latest_end(text: [u8], unit: Unit, names: [Text]) -> Size {
  claim result <= text.size
  claim result == 0 or is_end_of_name(text, names, unit.start, unit.end, result)
  claim all_end_by(text, names, unit.start, unit.end, text.size, result)

  var end = 0
  for start in unit.start..min(unit.end, text.size) {
    for name in names {
      if text[start..].starts_with(name) { end = max(end, start + name.size) }
    }
  }

  end
}
