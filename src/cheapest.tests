test breaks {
  [0, 1, 2, 3], [0, 5, 5, 0], 3       => []
  [0, 1, 2, 3], [0, 1, 5, 0], 2       => [1]
  [0, 1, 2, 3], [0, 5, 5, 0], 2       => [2]
  [0, 1, 2, 3, 4], [0, 1, 9, 1, 0], 2 => [1, 3]
  [0, 1, 2, 3, 4], [0, 5, 9, 5, 0], 2 => [2]
  [0, 9], [0, 0], 2                   => []
  [0, 1, 10, 11], [0, 900, 900, 0], 2 => [1, 2]
}

data Step { length: Int, cost: u16 } where 1 <= length <= 4 and cost <= 5
type Steps = List<Step> where 1 <= it.size <= 9
type SmallLimit = Int where 1 <= it <= 12

test "the chosen breaks agree with trying every set of them" (steps: Steps, limit: SmallLimit) {
  var columns: List<Size> = [0], costs: List<u16> = [0]
  for at, step in steps {
    columns.push(columns[at] + step.length)
    costs.push(step.cost)
  }

  // A higher number has later breaks, so the last of the cheapest sets wins the tie.
  var best = List<Size>(), best_cost = Int.max_value()
  for number in 0..1 << (steps.size - 1) {
    var chosen = List<Size>(), start = 0, cost = 0, is_allowed = true
    for end in 1..=steps.size {
      if end < steps.size {
        if ((number >> (end - 1)) & 1) == 0 { continue }
        chosen.push(end)
        cost += costs[end]
      }

      if end - start > 1 and columns[end] - columns[start] > limit { is_allowed = false }
      start = end
    }

    if is_allowed and cost <= best_cost { (best, best_cost) = (chosen, cost) }
  }

  expect breaks(columns, costs, limit) == best
}
