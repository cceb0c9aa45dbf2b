// Why the breaks are the cheapest. Each total is reached by its own route, and no piece could lower
// one, so no other route costs less.

part of cheapest

// The first position after the queue's entry before `index`.
spec fn after(queue: [Size], index: Int) -> Int {
  if 0 < index <= queue.size { queue[index - 1] + 1 } else { 0 }
}

// Each live entry has the lowest total of all the positions after the entry before it, and is the
// last to have that total.
spec fn holds_minimums(queue: [Size], head: Int, totals: [Int]) -> Bool {
  every index in max(head, 0)..queue.size {
    after(queue, index) <= queue[index] < totals.size
      and every other in after(queue, index)..totals.size { totals[queue[index]] <= totals[other] }
      and every other in queue[index] + 1..totals.size { totals[queue[index]] < totals[other] }
  }
}

spec fn are_linked(
  columns: [Size],
  costs: [u16],
  limit: Int,
  starts: [Size],
  totals: [Int],
) -> Bool {
  starts.size == totals.size <= costs.size and every end in 1..starts.size {
    fits(columns, limit, starts[end], end) and totals[end] == totals[starts[end]] + costs[end]
  }
}

spec fn are_lowest(columns: [Size], costs: [u16], limit: Int, totals: [Int]) -> Bool {
  totals.size <= costs.size and every end in 1..totals.size {
    every start in 0..end {
      if fits(columns, limit, start, end) { totals[end] <= totals[start] + costs[end] }
    }
  }
}

// Each last piece would cost more if it started later.
spec fn are_latest(starts: [Size], totals: [Int]) -> Bool {
  starts.size == totals.size and every end in 1..starts.size {
    every later in starts[end] + 1..end { totals[starts[end]] < totals[later] }
  }
}

// The breaks on the way to `end`.
spec fn route(starts: [Size], end: Int) -> [Size] {
  decreases max(end, 0)

  start = starts.get(end) else return []
  if 0 < start < end { route(starts, start) + [start] } else { [] }
}

proof fn route_is_allowed(
  columns: [Size],
  costs: [u16],
  limit: Int,
  starts: [Size],
  totals: [Int],
  end: Int,
) {
  require are_linked(columns, costs, limit, starts, totals), 0 < end < starts.size, totals[0] == 0
  claim is_allowed(columns, limit, route(starts, end), end)
  claim total_cost(costs, route(starts, end)) + costs[end] == totals[end]
  decreases end

  if starts[end] > 0 {
    route_is_allowed(columns, costs, limit, starts, totals, starts[end])
  }
}

proof fn none_is_cheaper(
  columns: [Size],
  costs: [u16],
  limit: Int,
  totals: [Int],
  chosen: [Size],
  end: Int,
) {
  require are_lowest(columns, costs, limit, totals), totals.size == columns.size
  require totals.size > 0 and totals[0] == 0
  claim if is_allowed(columns, limit, chosen, end) {
    0 < end < totals.size and totals[end] <= total_cost(costs, chosen) + costs[end]
  }

  if chosen.last() is some(last) {
    none_is_cheaper(columns, costs, limit, totals, chosen[..chosen.size - 1], last)
  }
}

proof fn ties_are_earlier(
  columns: [Size],
  costs: [u16],
  limit: Int,
  starts: [Size],
  totals: [Int],
  other: [Size],
  end: Int,
) {
  require are_linked(columns, costs, limit, starts, totals), are_latest(starts, totals)
  require are_lowest(columns, costs, limit, totals), totals.size == columns.size
  require 0 < end < totals.size and totals[0] == 0
  claim if is_allowed(columns, limit, other, end) {
    totals[end] < total_cost(costs, other) + costs[end] or is_no_earlier(route(starts, end), other)
  }

  if other.last() is some(last) and is_allowed(columns, limit, other, end) {
    none_is_cheaper(columns, costs, limit, totals, other[..other.size - 1], last)
    ties_are_earlier(columns, costs, limit, starts, totals, other[..other.size - 1], last)
  }
}

// If the route broke inside the piece, it would be cheaper to break at both its ends instead.
proof fn dear_piece_stays_whole(
  columns: [Size],
  costs: [u16],
  limit: Int,
  starts: [Size],
  totals: [Int],
  from: Int,
  to: Int,
  end: Int,
) {
  require are_linked(columns, costs, limit, starts, totals), never_falls(columns)
  require are_lowest(columns, costs, limit, totals), totals.size == columns.size
  require 0 <= end < totals.size and totals[0] == 0
  claim if fits(columns, limit, from, to) and is_dear_between(costs, from, to) {
    (from < end < to) or has_none_between(route(starts, end), from, to)
  }

  decreases end

  if end > 0 and fits(columns, limit, from, to) and is_dear_between(costs, from, to) {
    dear_piece_stays_whole(columns, costs, limit, starts, totals, from, to, starts[end])
  }
}
