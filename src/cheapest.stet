// Chooses the cheapest set of breaks for one run. It knows nothing about text.
//
// A run of n units has n + 1 positions, from 0 at its start to n at its end. `columns[i]` is the
// length of the run up to position i, and `costs[i]` is the cost of a break there.

// Returns the positions to break at, in order, so that each piece is within the limit or is a
// single unit. Among equally cheap sets, it takes the one whose last break is latest, and so on
// backward. It takes linear time, whatever the limit.
pub fn breaks(columns: [Size], costs: [u16], limit: Int) -> List<Size> {
  require columns.size == costs.size, columns.size >= 2

  starts = piece_starts(columns, costs, limit)
  var chosen = List<Size>(), at = starts[columns.size - 1]
  while at > 0 {
    chosen.push(at)
    at = starts[at]
  }

  chosen.reverse()
  chosen
}

// Returns, for each position, where the last piece starts in the cheapest way of reaching it.
fn piece_starts(columns: [Size], costs: [u16], limit: Int) -> List<Size> {
  // totals[i] is the cost of the cheapest way to reach position i and break there.
  var totals: List<Int> = [0], starts: List<Size> = [0]

  // queue[head..] holds the positions that could still start a piece. Both they and their totals
  // rise, so the first that's in reach is the cheapest.
  var queue: List<Size> = [0], head = 0
  for end in 1..columns.size {
    while queue[head] < end - 1 and columns[end] - columns[queue[head]] > limit { head += 1 }
    start = queue[head]
    total = totals[start] + costs[end]
    starts.push(start)
    totals.push(total)

    while queue.size > head and totals[queue[queue.size - 1]] >= total { _ = queue.pop() }
    queue.push(end)
  }

  starts
}
