import random
import ./testing/recipes { Recipe, all_of, route }
import ./shape
import ./shelf_life { Limits }
import ./trial { Celsius, Measurement }

const limits = Limits { crunch: 96.0, rancidity: 13.0, vitamin: 95.0 }

// In the room, these last 400.5, 300.5 and 500.5 days.
const crunch = Recipe { start: 100.0, rate: -4.0 / 400.5 }
const rancidity = Recipe { start: 10.0, rate: 3.0 / 300.5 }
const vitamin = Recipe { start: 100.0, rate: -5.0 / 500.5 }

fn with_rancidity(readings: [Measurement]) -> List<Measurement> {
  crunch.readings(:crunch) + readings + vitamin.readings(:vitamin)
}

fn shipped(rows: [Measurement], legs: Str, room: Celsius = 25) -> ShippedLife {
  estimate(shelf_life.estimate(all_of(rows), limits, room), route(legs))
}

test "each attribute has a life after each leg, and the date is rounded down" {
  // A day at 35 °C costs 1.85 more days, and one at 45 costs 6.60.
  life = shipped(with_rancidity(rancidity.readings(:rancidity)), "10@35,50@5,10@45")
  expect life.days == 215 and life.limiting.attribute == :rancidity
  for at, lost in [18.5, 18.5, 84.54] {
    expect life.after(at + 1, :crunch).is_near(400.5 - lost, 0.01)
    expect life.after(at + 1, :rancidity).is_near(300.5 - lost, 0.01)
  }
}

test "the worst batch is chosen anew, and a tie names the first" {
  tender = Recipe { ..rancidity, rate: 0.008, energy: 110.0 }
  (first, second) = each(("B", "C"), ("C", "B"))
  rows = with_rancidity(
    rancidity.readings(:rancidity)
      + tender.readings(:rancidity, batch: first)
      + tender.readings(:rancidity, batch: second)
  )

  expect shipped(rows, "1@45").limiting.batch == "A"
  expect shipped(rows, "20@45").limiting.batch == first
}

test "a tie names the first of crunch, rancidity and vitamin" {
  rows = with_rancidity(rancidity.readings(:rancidity)).reversed()
  in_room =
    shelf_life.estimate(all_of(rows), Limits { ..limits, rancidity: 9.0, vitamin: 101.0 }, 25)
  life = estimate(in_room, route("5@45"))
  expect life.days == 0 and life.limiting.attribute == :rancidity
}

test "a limit that's never reached in the room can set the date" {
  rows = crunch.readings(:crunch)
    + rancidity.readings(:rancidity)
    + Recipe { ..vitamin, rate: -1e-4, energy: 250.0 }.readings(:vitamin)
  life = shipped(rows, "1@25,10@55")
  expect life.after(1, :vitamin) == F64.infinity()
  expect life.days == 5 and life.limiting.attribute == :vitamin
}

fn models_of(rows: [Measurement], attribute: Attribute) -> List<shape.Model> {
  shape.plausible_models(shape.sort_into_batches(rows, attribute), 25)
}

// Returns the shortest cautious life in each open shape, from fits that are made afresh. Batches
// that aren't pooled in the only open shape are each taken alone.
fn lives_by_shape(rows: [Measurement], attribute: Attribute, limit: F64, legs: [Leg]) -> List<F64> {
  var models = models_of(rows, attribute)
  if models.size == 1 and models[0].comparison.finding is not :alike(_) {
    batches = rows.filter(row => row.attribute == attribute).group_by(row => row.batch).values()
    models = batches.flat_map(own => models_of(own, attribute))
  }

  models.map(model => {
    stale = model.scale.staleness(limit)
    lives = model.comparison.groups.map(group => group.fit.cautious_days(stale, legs))
    lives.min() else panic("a model has a fit")
  })
}

test "the safer shape is chosen anew" {
  var changes = 0
  for seed in 0..20 {
    noisy = Recipe { ..rancidity, noise: 0.8, seed: u64(seed) }
    rows = with_rancidity(noisy.readings(:rancidity))
    in_room = lives_by_shape(rows, :rancidity, limits.rancidity, [])
    in_heat = lives_by_shape(rows, :rancidity, limits.rancidity, route("50@55").legs)
    expect shipped(rows, "50@55").after(1, :rancidity) == in_heat.min()
    if in_room.find_min_by(days => days) != in_heat.find_min_by(days => days) { changes += 1 }
  }

  expect changes > 0
}

test "each added leg gives the shortest of any fit's lives, and never a later date" (seed: u64) {
  set_time_limit(120s)
  var rng = random.new(seed), rows = List<Measurement>()
  for at, recipe in [crunch, rancidity, vitamin] {
    for batch in ["A", "B"] {
      energy = 75.0 + 4.0 * rng.float()
      noisy = Recipe { ..recipe, energy, noise: rng.float(), seed: u64(rng.below(1_000_000)) }
      rows += noisy.readings(Attribute.all[at], batch: batch)
    }
  }

  // Noise costs a few trials their date.
  in_room = shelf_life.estimate(all_of(rows), limits, 25) catch _ { return }
  temperatures: [Celsius] = [-20, 25, 25.01, 30, 45, 55]
  var legs = List<Leg>(), before = in_room.days
  for _ in 0..4 {
    legs.push(Leg { days: 1 + rng.below(40), temperature: temperatures[rng.below(6)] })
    days = estimate(in_room, Journey { legs }).days
    lives = lives_by_shape(rows, :crunch, limits.crunch, legs)
      + lives_by_shape(rows, :rancidity, limits.rancidity, legs)
      + lives_by_shape(rows, :vitamin, limits.vitamin, legs)
    expect days <= before and days == lives.min()?.to_int()
    before = days
  }
}

fn refusals(rows: [Measurement], legs: Str, room: Celsius = 25) -> List<Refusal> {
  _ = shipped(rows, legs, room) catch no_date {
    :refused(all) = no_date else panic("these trials reach a limit")
    return all
  }

  []
}

fn too_warm(attribute: Attribute, batch: Text?, leg_number: Int) -> Refusal {
  Refusal { attribute, batch, reason: :never_as_warm(leg_number) }
}

test "a leg may be as warm as the hottest oven, but no warmer, even after the life has ended" {
  rows = with_rancidity(rancidity.readings(:rancidity))
  expect refusals(rows, "3650@55,1@55") == []
  expect refusals(rows, "3650@55,1@55.01,1@90")
    == Attribute.all.map(attribute => too_warm(attribute, "A", 2))
}

test "a leg is judged as it's given, and not as it's counted" {
  rows = with_rancidity(rancidity.readings(:rancidity))
  expect refusals(rows, "1@20", room: 60) == []
  expect refusals(rows, "1@58", room: 60).size == 3
}

test "the first fit that's too cool is named with its own first leg, and day 0 doesn't count" {
  rows = with_rancidity(
    rancidity.readings(:rancidity)
      + Recipe { ..rancidity, rate: 0.02, temperatures: [35, 45, 50] }.readings(
        :rancidity,
        batch: "C",
      )
      + Recipe { ..rancidity, temperatures: [55], days: [0.0] }.readings(:rancidity, batch: "C")
      + Recipe { ..rancidity, temperatures: [35, 40, 45] }.readings(:rancidity, batch: "B")
  )

  expect refusals(rows, "1@48,1@52,1@55") == [too_warm(:rancidity, "C", 2)]
  expect refusals(rows, "1@48") == [too_warm(:rancidity, "B", 1)]
}

test "a batch may rely on another's hotter oven only if every open shape pools them" {
  var pooled = 0, apart_in_the_other_shape = 0
  for seed in 0..60 {
    // The limit is far off, so the exponential shape is the one that's reported.
    warm = Recipe { start: 2.0, rate: 0.002, noise: 0.3, seed: u64(seed) }
    cool = Recipe { ..warm, temperatures: [35, 40, 45], seed: u64(seed + 100) }
    rows = with_rancidity(warm.readings(:rancidity) + cool.readings(:rancidity, batch: "B"))
    found = assessment.assess(rows, :rancidity, limits.rancidity, 25)
    if found.open_fits.all(open => open.group.batch is none) {
      expect refusals(rows, "1@50") == []
      pooled += 1
    } else {
      expect refusals(rows, "1@50") == [too_warm(:rancidity, "B", 1)]
      if found.finding is :alike(_) { apart_in_the_other_shape += 1 }
    }
  }

  expect pooled > 0 and apart_in_the_other_shape > 0
}

// A batch of either shape, whose rancidity rises from 2 to its limit in 200 to 500 days. A few
// have too few ovens to stand alone.
fn any_batch(name: Str, edit rng: random.Rng) -> List<Measurement> {
  change = shape.Shape.all[rng.below(2)]
  (start, end) = if change is :straight { (2.0, 13.0) } else { (2.0.ln(), 13.0.ln()) }
  recipe = Recipe {
    start,
    rate: (end - start) / (200.0 + 300.0 * rng.float()),
    noise: [0.002, 0.02, 0.1][rng.below(3)],
    seed: u64(rng.below(1_000_000)),
    temperatures: if rng.below(20) == 0 { [35, 45] } else { [35, 40, 45] },
    days: [0.0, 7.0, 14.0, 21.0, 28.0],
  }

  recipe.readings(:rancidity, change, name)
}

// Returns the date without a journey and with one, or none if it's refused.
fn dates(readings: [Measurement]) -> (Int, Int)? {
  in_room = shelf_life.estimate(
    all_of(with_rancidity(readings)),
    Limits { ..limits, crunch: 1.0, vitamin: 1.0 },
    25,
  ) catch _ {
    return none
  }

  shipped_life = estimate(in_room, route("30@38")) catch _ {
    panic("every oven is warmer than that")
  }

  (in_room.days, shipped_life.days)
}

test "batches that aren't pooled last no longer than any of them would alone" {
  set_time_limit(120s)
  var rng = random.new(1), with_one_shape = 0, with_both = 0
  for _ in 0..150 {
    batches = List.filled_by(2 + rng.below(3), at => any_batch("{at}", edit rng))
    together = batches.flat_map(rows => rows)
    models = models_of(together, :rancidity)
    if models.any(model => model.comparison.finding is :alike(_)) { continue }

    alone = batches.filter_map(rows => dates(rows))
    if alone.size < batches.size {
      expect dates(together) is none
      continue
    }

    (in_room, on_journey) = dates(together) else panic("each batch has a date")
    if models.size == 1 {
      expect in_room == alone.map(own => own.0).min()
        and on_journey == alone.map(own => own.1).min()
      with_one_shape += 1
    } else {
      expect alone.all(own => in_room <= own.0 and on_journey <= own.1)
      with_both += 1
    }
  }

  expect with_one_shape > 0 and with_both > 0
}
