// Works out how much of a shelf life is kept on the journey to the shop.

import ./assessment { Assessment, Days, Refusal }
import ./journey { Journey, Leg }
import ./pooling { Group }
import ./shelf_life { NoDate, ShelfLife }
import ./trial { Attribute }

// One fit's cautious life, if the journey ended after `leg_count` legs.
pub data Bound { attribute: Attribute, batch: Text?, leg_count: Int, cautious: Days }

pub data ShippedLife {
  journey: Journey,
  days: Int,
  limiting: Bound,
  bounds: List<Bound>,  // by attribute, then shape, then batch, which is how ties go
}

// Returns an attribute's cautious life, if the journey ended after `leg_count` legs.
pub fn ShippedLife.after(self, leg_count: Size, attribute: Attribute) -> Days {
  so_far = @bounds.filter(bound => bound.attribute == attribute and bound.leg_count <= leg_count)
  worst = so_far.min_by(bound => bound.cautious) else panic("every attribute has a fit")
  worst.cautious
}

fn group_bounds(group: Group, attribute: Attribute, stale: F64, legs: [Leg]) -> List<Bound> {
  lives = group.fit.cautious_days_by_leg(stale, legs)
  List.filled_by(lives.size, leg_count => {
    Bound { attribute, batch: group.batch, leg_count, cautious: lives[leg_count] }
  })
}

fn attribute_bounds(found: Assessment, legs: [Leg]) -> List<Bound> {
  found.models.flat_map(model => model.comparison.groups.flat_map(group => {
    group_bounds(group, found.scale.attribute, model.scale.staleness(found.limit), legs)
  }))
}

// Names the first fit with a leg that's warmer than all of its ovens, and its first such leg.
fn objection(found: Assessment, legs: [Leg]) -> Refusal? {
  for model in found.models {
    for group in model.comparison.groups {
      too_warm = legs.find_where(leg => {
        group.fit.samples.all(sample => sample.day == 0.0 or sample.temperature < leg.temperature)
      })

      if too_warm is some(at) {
        return Refusal {
          attribute: found.scale.attribute,
          batch: group.batch,
          reason: :never_as_warm(at + 1),
        }
      }
    }
  }

  none
}

// This starts from a life in the room, so a trial that has none can't get one from a journey.
pub fn estimate(in_room: ShelfLife, journey: Journey) -> ShippedLife {
  refusals = in_room.assessments.filter_map(found => objection(found, journey.legs))
  if not refusals.is_empty() { fail NoDate.refused(refusals) }

  // A leg can only shorten a life, but each search has its own rounding. Taking the least over the
  // shorter journeys too keeps that rounding from ever making a date later.
  bounds = in_room.assessments.flat_map(found => attribute_bounds(found, journey.legs))
  limiting = bounds.min_by(bound => bound.cautious) else panic("every attribute has a fit")
  days = shelf_life.whole_days(limiting.cautious) else panic("a limit is reached with no legs")
  ShippedLife { journey, days, limiting, bounds }
}
