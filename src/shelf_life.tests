import ./testing/recipes { Recipe, all_of }
import ./trial { Measurement }

const tight = Limits { crunch: 99.0, rancidity: 2.0, vitamin: 199.0 }

// An exact trial in which the attributes reach their limits after these many days in the room.
fn lasting(crunch: F64, rancidity: F64, vitamin: F64) -> List<Measurement> {
  Recipe { start: 100.0, rate: -1.0 / crunch }.readings(:crunch)
    + Recipe { start: 1.0, rate: 1.0 / rancidity }.readings(:rancidity)
    + Recipe { start: 200.0, rate: -1.0 / vitamin }.readings(:vitamin)
}

fn outcome(measurements: [Measurement], room: Celsius = 25) -> (Int, Attribute) {
  life = estimate(all_of(measurements), tight, room)
  (life.days, life.limiting.attribute)
}

expect whole_days(0.999) == 0
expect whole_days(200.0) == 200
expect whole_days(200.0.nextafter(0.0)) == 199

test "the earliest limit sets the date, rounded down" (crunch: u8, rancidity: u8, vitamin: u8) {
  first = min(crunch, min(rancidity, vitamin))
  limiting: Attribute = if vitamin == first {
    :vitamin
  } else if rancidity == first {
    :rancidity
  } else {
    :crunch
  }

  measurements = lasting(F64(crunch) + 20.9, F64(rancidity) + 20.8, F64(vitamin) + 20.7)
  expect outcome(measurements) == (Int(first) + 20, limiting)
  expect outcome(measurements.reversed()) == (Int(first) + 20, limiting)
}

test "an exact tie names the first of crunch, rancidity and vitamin" {
  // An attribute that starts past its limit has a life of exactly 0.
  (limits, first) = each(
    (Limits { crunch: 101.0, rancidity: 0.5, vitamin: 201.0 }, Attribute.crunch),
    (Limits { ..tight, crunch: 101.0, vitamin: 201.0 }, Attribute.crunch),
    (Limits { ..tight, rancidity: 0.5, vitamin: 201.0 }, Attribute.rancidity),
  )

  measurements = lasting(300.0, 200.0, 100.0)
  life = estimate(all_of(each(measurements, measurements.reversed())), limits, 25)
  expect life.days == 0 and life.limiting.attribute == first
}

test "a warmer room shortens the life by the Arrhenius factor" {
  // At 80 kJ/mol, 30 °C is 1.7028 times as fast as 25 °C.
  expect outcome(lasting(400.0, 300.0, 500.0), 30) == (176, :rancidity)
}

test "an attribute that's steady or improving doesn't limit the life" {
  expect outcome(lasting(-100.0, F64.infinity(), 400.5)) == (400, :vitamin)
  expect outcome(lasting(-100.0, F64.infinity(), 40_000.0)) fails NoDate.no_limit_reached
}

test "a limit that's reached exactly on day 200 gives 199 days" {
  expect outcome(lasting(200.0, 300.0, 400.0)) == (199, :crunch)
}

test "one attribute short of temperatures withholds the date" {
  short = each(Attribute.all)
  measurements =
    lasting(100.0, 200.0, 300.0).filter(row => row.attribute != short or row.temperature != 45)
  expect outcome(measurements) fails NoDate.refused([
    Refusal { reason: :too_few_temperatures(2), .. },
  ])
}

expect outcome([]) fails NoDate.refused([_, _, _])

test "a batch with no measurements is a gap in every attribute, and leaves the date alone" {
  rows = lasting(300.5, 200.5, 400.5)
  too_hot = Recipe { temperatures: [70], days: [7.0] }.readings(:crunch, batch: "B")
  life = estimate(max_oven.select(too_hot + rows, 55), tight, 25)
  expect life.gaps == Attribute.all.map(attribute => Gap { attribute, batch: "B" })
  expect ShelfLife { ..life, gaps: [] } == estimate(all_of(rows), tight, 25)
}
