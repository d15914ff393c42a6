// Works out how much of a shelf life is kept on the journey to the shop.

part proofs/shipping

import ./assessment { Assessment, Days, Refusal }
import ./journey { Journey, Leg }
import ./max_oven { Selection }
import ./pooling { Group }
import ./shelf_life { Limits, NoDate, ShelfLife }
import ./trial { Attribute, Celsius }

// One fit's cautious life, if the journey ended after `leg_count` legs.
pub data Bound { attribute: Attribute, batch: Text?, leg_count: Int, cautious: Days }

pub data ShippedLife {
  journey: Journey,
  days: Int,
  limiting: Bound,
  bounds: List<Bound>,  // by attribute, and then in its open fits' order, which is how ties go
}

// Returns an attribute's cautious life, if the journey ended after `leg_count` legs.
pub fn ShippedLife.after(self, leg_count: Size, attribute: Attribute) -> Days {
  so_far = @bounds.filter(bound => bound.attribute == attribute and bound.leg_count <= leg_count)
  worst = so_far.min_by(bound => bound.cautious) else panic("every attribute has a fit")
  worst.cautious
}

// Says that `bound` is this fit's cautious life on the legs that it counts.
spec fn Bound.is_of(self, group: Group, attribute: Attribute, stale: F64, legs: [Leg]) -> Bool {
  opaque
  @attribute == attribute
    and @batch == group.batch
    and 0 <= @leg_count <= legs.size
    and group.fit.lasts(@cautious, stale, legs[..@leg_count])
}

// Says that it's the life of one of an attribute's fits, in a shape that's left open.
spec fn Bound.is_from(self, found: Assessment, legs: [Leg]) -> Bool {
  any open in found.open_fits {
    @is_of(open.group, found.attribute, open.scale.staleness(found.limit), legs)
  }
}

// Says that each of an attribute's fits, in each open shape, has a bound after each leg.
spec fn cover(bounds: [Bound], found: Assessment, legs: [Leg]) -> Bool {
  every open in found.open_fits {
    every count in 0..=legs.size {
      any bound in bounds {
        bound.leg_count == count
          and bound.is_of(open.group, found.attribute, open.scale.staleness(found.limit), legs)
      }
    }
  }
}

// Says that each of an attribute's fits, in each open shape, had boxes as warm as each leg.
spec fn was_stored_as_warm(found: Assessment, legs: [Leg]) -> Bool {
  every open in found.open_fits {
    every leg in legs {
      any sample in open.group.fit.samples {
        sample.day > 0.0 and sample.temperature >= leg.temperature
      }
    }
  }
}

fn group_bounds(group: Group, attribute: Attribute, stale: F64, legs: [Leg]) -> List<Bound> {
  claim result.size == legs.size + 1
  claim every count, bound in result {
    bound.leg_count == count and bound.is_of(group, attribute, stale, legs)
  }

  lives = group.fit.cautious_days_by_leg(stale, legs)
  List.filled_by(lives.size, leg_count => {
    Bound { attribute, batch: group.batch, leg_count, cautious: lives[leg_count] }
  })
}

fn attribute_bounds(found: Assessment, legs: [Leg]) -> List<Bound> {
  claim cover(result, found, legs)
  claim every bound in result { bound.is_from(found, legs) }

  found.open_fits.flat_map(open => {
    group_bounds(open.group, found.attribute, open.scale.staleness(found.limit), legs)
  })
}

// Names the first fit with a leg that's warmer than all of its stored boxes, and its first such
// leg.
fn first_leg_too_warm(found: Assessment, legs: [Leg]) -> Refusal? {
  claim (result is none) == was_stored_as_warm(found, legs)

  for open in found.open_fits {
    too_warm = legs.find_where(leg => {
      open.group.fit.samples.all(s => s.day == 0.0 or s.temperature < leg.temperature)
    })

    if too_warm is some(at) {
      return Refusal {
        attribute: found.attribute,
        batch: open.group.batch,
        reason: :never_as_warm(at + 1),
      }
    }
  }

  none
}

// This starts from a life in the room, so a trial that has none can't get one from a journey.
pub fn estimate(in_room: ShelfLife, journey: Journey) -> ShippedLife {
  // There's a date just if no leg is warmer than all of some fit's stored boxes.
  claim succeeds == every found in in_room.assessments { was_stored_as_warm(found, journey.legs) }
  claim if succeeds { result.journey == journey }

  // The bounds are the lives of every fit, in every open shape, and no others.
  claim if succeeds {
    every found in in_room.assessments { cover(result.bounds, found, journey.legs) }
  }

  claim if succeeds {
    every bound in result.bounds {
      any found in in_room.assessments { bound.is_from(found, journey.legs) }
    }
  }

  // None of them runs out before the date, and the one that's named does before the day after.
  claim if succeeds {
    every bound in result.bounds { F64(result.days) <= bound.cautious }
  }

  claim if succeeds {
    result.limiting.cautious < F64(result.days) + 1.0
      and any bound in result.bounds { identical(bound, result.limiting) }
  }

  refusals = in_room.assessments.filter_map(found => first_leg_too_warm(found, journey.legs))
  if not refusals.is_empty() { fail NoDate.refused(refusals) }

  // A leg can only shorten a life, but each search has its own rounding. Taking the least over the
  // shorter journeys too keeps that rounding from ever making a date later.
  bounds = in_room.assessments.flat_map(found => attribute_bounds(found, journey.legs))
  limiting = bounds.min_by(bound => bound.cautious) else panic("every attribute has a fit")
  days = shelf_life.whole_days(limiting.cautious) else panic("a limit is reached with no legs")
  ShippedLife { journey, days, limiting, bounds }
}
