// Searches along one number.

// Enough steps to narrow either search to about 1e-13 of where it began, or less.
const narrowing_steps = 60
const grid_cells = 60

// Returns the last place where `holds` is true, going from `inside`, where it must be true, toward
// `outside`. Any error is on the side of `inside`.
pub fn edge(inside: F64, outside: F64, holds: fn(F64) -> Bool) -> F64 {
  var passed = inside, failed = outside
  for _ in 0..narrowing_steps {
    middle = (passed + failed) / 2.0
    if holds(middle) { passed = middle } else { failed = middle }
  }

  passed
}

// Returns evenly spaced numbers from `low` to `high`.
pub fn grid(low: F64, high: F64) -> List<F64> {
  List.filled_by(grid_cells + 1, cell => low + (high - low) * F64(cell) / F64(grid_cells))
}

// Returns the place from `low` to `high` where `cost` is least. A grid finds the deepest valley,
// since there may be several, and a golden-section search finds its floor.
pub fn lowest(low: F64, high: F64, cost: fn(F64) -> F64) -> F64 {
  places = grid(low, high)
  best = places.find_min_by(place => cost(place)) else panic("a grid isn't empty")
  refined = valley_floor(places[max(best - 1, 0)], places[min(best + 1, grid_cells)], cost)
  if cost(refined) < cost(places[best]) { refined } else { places[best] }
}

fn valley_floor(from: F64, to: F64, cost: fn(F64) -> F64) -> F64 {
  ratio = (5.0.sqrt() - 1.0) / 2.0
  var low = from, high = to
  var left = high - ratio * (high - low), right = low + ratio * (high - low)
  var left_cost = cost(left), right_cost = cost(right)
  for _ in 0..narrowing_steps {
    if left_cost <= right_cost {
      high = right
      right = left
      right_cost = left_cost
      left = high - ratio * (high - low)
      left_cost = cost(left)
    } else {
      low = left
      left = right
      left_cost = right_cost
      right = low + ratio * (high - low)
      right_cost = cost(right)
    }
  }

  left
}
