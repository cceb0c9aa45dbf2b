// Chooses the cheapest set of breaks for one run. It knows nothing about text.
//
// A run of n units has n + 1 positions, from 0 at its start to n at its end. `columns[i]` is the
// length of the run up to position i, and `costs[i]` is the cost of a break there.

part proofs/cheapest

pub spec fn never_falls(columns: [Size]) -> Bool {
  every i in 0..columns.size {
    every j in i..columns.size { columns[i] <= columns[j] }
  }
}

// Whether the piece between two positions is within the limit, or is a single unit.
pub spec fn fits(columns: [Size], limit: Int, start: Int, end: Int) -> Bool {
  0 <= start < end < columns.size and (end == start + 1 or columns[end] - columns[start] <= limit)
}

// Whether every piece fits, when the run is broken at `chosen` and stops at `end`.
pub spec fn is_allowed(columns: [Size], limit: Int, chosen: [Size], end: Int) -> Bool {
  claim if result {
    every at in 1..chosen.size { chosen[at - 1] < chosen[at] }
  }

  claim if result and chosen.size > 0 { chosen[chosen.size - 1] < end }

  last = chosen.last() else return fits(columns, limit, 0, end)
  fits(columns, limit, last, end) and is_allowed(columns, limit, chosen[..chosen.size - 1], last)
}

pub spec fn total_cost(costs: [u16], chosen: [Size]) -> Int {
  chosen.sum(at => Int(costs.get(at) else 0))
}

// Compares the last breaks of two sets, and if those are the same, the ones before them.
pub spec fn is_no_earlier(chosen: [Size], other: [Size]) -> Bool {
  other_last = other.last() else return true
  last = chosen.last() else return false
  if last != other_last { return last > other_last }
  is_no_earlier(chosen[..chosen.size - 1], other[..other.size - 1])
}

// Whether no allowed set of breaks is cheaper than `chosen`, or as cheap and later.
pub spec fn is_unbeaten(columns: [Size], costs: [u16], limit: Int, chosen: [Size]) -> Bool {
  every other: List<Size> {
    if is_allowed(columns, limit, other, columns.size - 1) {
      total_cost(costs, chosen) <= total_cost(costs, other)
        and (total_cost(costs, chosen) < total_cost(costs, other) or is_no_earlier(chosen, other))
    }
  }
}

// Whether each break between two positions costs more than breaking at both of them.
pub spec fn is_dear_between(costs: [u16], start: Int, end: Int) -> Bool {
  0 <= start < end < costs.size
    and every at in start + 1..end { costs[at] > costs[start] + costs[end] }
}

pub spec fn has_none_between(chosen: [Size], start: Int, end: Int) -> Bool {
  every at in chosen { at <= start or at >= end }
}

// Returns the positions to break at, in order, so that each piece is within the limit or is a
// single unit. Among equally cheap sets, it takes the one whose last break is latest, and so on
// backward. It takes linear time, whatever the limit.
pub fn breaks(columns: [Size], costs: [u16], limit: Int) -> List<Size> {
  require columns.size == costs.size, columns.size >= 2
  proved require never_falls(columns)
  spec end = columns.size - 1

  claim every at in result { 0 < at < end }
  claim is_allowed(columns, limit, result, end)
  claim is_unbeaten(columns, costs, limit, result)
  claim every from in 0..end {
    every to in from..=end {
      if fits(columns, limit, from, to) and is_dear_between(costs, from, to) {
        has_none_between(result, from, to)
      }
    }
  }

  Routes { starts, totals } = cheapest_routes(columns, costs, limit)
  var chosen = List<Size>(), at = starts[columns.size - 1]
  while at > 0 {
    decreases at
    invariant route(starts, end)
      == route(starts, at) + (if at > 0 { [at] } else { [] }) + chosen.reversed()

    chosen.push(at)
    at = starts[at]
  }

  chosen.reverse()
  prove chosen == route(starts, end)
  proof route_is_allowed(columns, costs, limit, starts, totals, end)
  prove every other: List<Size> {
    if is_allowed(columns, limit, other, end) {
      totals[end] <= total_cost(costs, other) + costs[end]
        and (totals[end] < total_cost(costs, other) + costs[end] or is_no_earlier(chosen, other))
    }
  } by {
    none_is_cheaper(columns, costs, limit, totals, other, end)
    ties_are_earlier(columns, costs, limit, starts, totals, other, end)
  }

  prove every from in 0..end {
    every to in from..=end {
      if fits(columns, limit, from, to) and is_dear_between(costs, from, to) {
        has_none_between(chosen, from, to)
      }
    }
  } by {
    dear_piece_stays_whole(columns, costs, limit, starts, totals, from, to, end)
  }

  chosen
}

// For each position, the cheapest way to reach it and break there: where its last piece starts, and
// what it costs in all.
data Routes { starts: List<Size>, totals: List<Int> }

fn cheapest_routes(columns: [Size], costs: [u16], limit: Int) -> Routes {
  require columns.size == costs.size, columns.size >= 2
  proved require never_falls(columns)
  claim result.starts.size == columns.size and result.totals.size == columns.size
  claim result.starts[0] == 0 and result.totals[0] == 0
  claim are_linked(columns, costs, limit, result.starts, result.totals)
  claim are_lowest(columns, costs, limit, result.totals)
  claim are_latest(result.starts, result.totals)

  var totals: List<Int> = [0], starts: List<Size> = [0]

  // queue[head..] holds the positions that could still start a piece. Both they and their totals
  // rise, so the first that's in reach is the cheapest.
  var queue: List<Size> = [0], head = 0
  for end in 1..columns.size {
    invariant starts.size == end and totals.size == end and starts[0] == 0 and totals[0] == 0
    invariant 0 <= head < queue.size and queue[queue.size - 1] == end - 1
    invariant head == 0
      or (queue[head - 1] < end - 1 and columns[end - 1] - columns[queue[head - 1]] > limit)
    invariant holds_minimums(queue, head, totals)

    while queue[head] < end - 1 and columns[end] - columns[queue[head]] > limit {
      invariant head == 0
        or (queue[head - 1] < end - 1 and columns[end] - columns[queue[head - 1]] > limit)

      head += 1
    }

    start = queue[head]
    total = totals[start] + costs[end]

    while queue.size > head and totals[queue[queue.size - 1]] >= total {
      invariant holds_minimums(queue, head, totals)

      // A position is only dropped if breaking at `end` is at least as cheap.
      invariant every other in after(queue, queue.size)..end { total <= totals[other] }

      _ = queue.pop()
    }

    starts.push(start)
    totals.push(total)
    queue.push(end)
  }

  Routes { starts, totals }
}
