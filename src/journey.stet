// The legs that a box travels after it's packed on day 0, before it stays in the room.

import ./trial { Celsius, Degrees }

const max_legs = 20

pub type LegDays = Int where 1 <= it <= 3650

pub data Leg { days: LegDays, temperature: Celsius }

pub data Journey { legs: List<Leg> } where 1 <= legs.size <= max_legs

// Nobody can promise cool weather, so a leg gets no credit for it.
pub fn Leg.counted_at(self, room: Celsius) -> Celsius { max(@temperature, room) }

pub type Arrival = left(days: Int) | runs_out(leg_number: Int)

// Returns what's left of a life at the shop, or else the first leg that ends after it.
pub fn Journey.arrival(self, life: Int) -> Arrival {
  claim match result {
    :left(days) => days >= 0 and days == life - @legs.sum(leg => leg.days)
    :runs_out(number) => 1 <= number <= @legs.size
      and @legs[..number].sum(leg => leg.days) > life
      and (number == 1 or @legs[..number - 1].sum(leg => leg.days) <= life)
  }

  var left = life
  for at, leg in @legs {
    if leg.days > left { return :runs_out(at + 1) }
    left -= leg.days
  }

  :left(left)
}

fn parse_leg(text: Str) -> Leg? {
  (days, some(temperature)) = text.cut('@') else return none
  Leg {
    days: try LegDays.of(try days.parse_digits(10)),
    temperature: try Celsius.of(try Degrees.read(temperature)),
  }
}

pub Journey is Shown {
  fn text(self) -> Text { @legs.map(leg => "{leg.days}@{leg.temperature}").join(",") }
}

pub Journey is FromText {
  misfit = "must be 1 to 20 legs with no spaces, as in 14@20,30@38, each of 1 to 3650 "
    + "whole days at -100 to 200 degrees Celsius, with at most 2 decimal places"

  fn read(text: Str) -> Journey? {
    var legs = List<Leg>()
    for leg in text.split(',') { legs.push(try parse_leg(leg)) }
    if 1 <= legs.size <= max_legs { Journey { legs } } else { none }
  }
}
