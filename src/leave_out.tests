import random
import ./testing/recipes { Recipe }

test "the squares are those of a fit to the other batches' samples" (seed: u64) {
  var rng = random.new(seed)
  plans = [
    Recipe {},
    Recipe { temperatures: [25, 35, 40], days: [7.0, 90.0] },
    Recipe { temperatures: [45] },
    Recipe { temperatures: [50], days: [28.0, 28.0] },
    Recipe { days: [0.0] },
  ]

  batches = List.filled_by(2 + rng.below(4), at => {
    plan = plans[rng.below(plans.size)]
    Recipe { ..plan, rate: 0.02 * rng.float(), noise: 0.1, seed: seed +% u64(at) }.samples()
  })

  for at, squares in squares_without_each(batches, 25) {
    others = (batches[..at] + batches[at + 1..]).flat_map(samples => samples)
    expect squares.is_near(arrhenius.fit(others, 25).scatter.squares, 1e-8)
  }
}
