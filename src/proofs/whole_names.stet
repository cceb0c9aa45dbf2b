// Why each name is kept if it's in a piece that fits, and no other place gets dearer. In these,
// `usual` has the costs from before any were raised.

part of whole_names

// Whether a name that starts between two offsets ends at `end`.
spec fn is_end_of_name(chunk: [u8], names: [Text], from: Int, to: Int, end: Int) -> Bool {
  any name in names {
    any start in from..to { appears_at(chunk, name, start) and start + name.size == end }
  }
}

// Whether each name that starts between two offsets, and is over by `room_end`, is over by `end`.
spec fn all_end_by(
  chunk: [u8],
  names: [Text],
  from: Int,
  to: Int,
  room_end: Int,
  end: Int,
) -> Bool {
  every name in names {
    every start in from..to {
      if name.size > 0 and appears_at(chunk, name, start) and start + name.size <= room_end {
        start + name.size <= end
      }
    }
  }
}

// Whether `room_end` is the offset of the last affordable place before `ahead`.
spec fn has_room(usual: [u16], run: [Unit], ahead: Int, room_end: Int) -> Bool {
  1 <= ahead <= usual.size == run.size + 1
    and 0 <= room_end <= (if ahead == 1 { 0 } else { run[ahead - 2].end })
    and every at in 1..ahead {
      if places.is_affordable(usual[at]) { run[at - 1].end <= room_end }
    }
}

// Whether the piece between two places fits, and both are affordable and outside any name.
spec fn is_piece(
  usual: [u16],
  chunk: [u8],
  run: [Unit],
  columns: [Size],
  limit: Int,
  names: [Text],
  from: Int,
  to: Int,
) -> Bool {
  0 <= from < to < usual.size == columns.size
    and columns[to] - columns[from] <= limit
    and places.is_affordable(usual[from])
    and places.is_affordable(usual[to])
    and not is_in_name(chunk, run, names, from)
    and not is_in_name(chunk, run, names, to)
}

spec fn only_names_are_raised(
  scored: [u16],
  usual: [u16],
  chunk: [u8],
  run: [Unit],
  names: [Text],
  done: Int,
) -> Bool {
  scored.size == usual.size and every at, cost in scored {
    cost == usual[at]
      or (at < done
        and cost == Place.inside_name.fixed_cost()
        and cost > usual[at]
        and is_in_name(chunk, run, names, at))
  }
}

spec fn are_raised(
  scored: [u16],
  chunk: [u8],
  run: [Unit],
  names: [Text],
  from: Int,
  to: Int,
) -> Bool {
  0 <= from and to <= scored.size and every at in from + 1..to {
    if is_in_name(chunk, run, names, at) { scored[at] >= Place.inside_name.fixed_cost() }
  }
}

proof fn absent_names_are_ignored(chunk: [u8], run: [Unit], names: [Text], present: [Text]) {
  require run.size > 0 and run[0].start <= run[run.size - 1].end <= chunk.size
  require every name in present { names.has(name) }
  require every name in names {
    name.size == 0
      or not chunk[run[0].start..run[run.size - 1].end].contains(name)
      or present.has(name)
  }

  claim every at in 0..=run.size {
    is_in_name(chunk, run, names, at) == is_in_name(chunk, run, present, at)
  }
}
