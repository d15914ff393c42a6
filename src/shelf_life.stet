// Sets the shelf life by whichever attribute reaches its limit first.

import ./assessment { Assessment, Days, Limit, Refusal }
import ./coverage { Gap }
import ./max_oven { Selection }
import ./trial { Attribute, Celsius }

pub data Limits { crunch: Limit, rancidity: Limit, vitamin: Limit }

fn Limits.on(self, attribute: Attribute) -> Limit {
  match attribute {
    :crunch => @crunch
    :rancidity => @rancidity
    :vitamin => @vitamin
  }
}

pub data ShelfLife {
  days: Int,
  limiting: Assessment,
  assessments: List<Assessment>,
  gaps: List<Gap>,
}

pub type NoDate = refused(List<Refusal>) | no_limit_reached

spec fn ShelfLife.covers(self, attribute: Attribute, limit: Limit) -> Bool {
  any found in @assessments { found.attribute == attribute and found.limit == limit }
}

// Returns none for a limit that's never reached.
pub fn whole_days(days: Days) -> Int? {
  claim (result is none) == (days == F64.infinity())
  claim if result is some(whole) { whole >= 0 and F64(whole) <= days < F64(whole) + 1.0 }

  days.to_int()
}

pub fn estimate(selection: Selection, limits: Limits, room: Celsius) -> ShelfLife {
  // There's no date unless every attribute has a batch with three storage temperatures of its own.
  claim if succeeds {
    every attribute: Attribute { assessment.has_three_temperatures(selection.kept, attribute) }
  }

  // Nor is there one if the search for slipped decimal points finds any.
  claim if succeeds {
    every attribute: Attribute { assessment.has_no_slips(selection.kept, attribute, room) }
  }

  // Every attribute is assessed, against its own limit.
  claim if succeeds {
    result.covers(:crunch, limits.crunch)
      and result.covers(:rancidity, limits.rancidity)
      and result.covers(:vitamin, limits.vitamin)
  }

  // Each is worked out from all of its own readings, for the room that was asked for.
  claim if succeeds {
    every found in result.assessments { found.counts_each_reading_once(selection.kept, room) }
  }

  // Each keeps the fits of every open shape, for a journey to choose among.
  claim if succeeds {
    every found in result.assessments {
      found.keeps_every_open_fit(selection.kept, room) and found.reports_only_open_fits()
    }
  }

  // Each life is the cautious bound of a fit that may be extrapolated, pooled or standing alone.
  claim if succeeds {
    every found in result.assessments { found.has_checked_lives() }
  }

  // No attribute of any batch runs out before the date.
  claim if succeeds {
    every found in result.assessments {
      every life in found.lives { F64(result.days) <= life.cautious }
    }
  }

  // Nor does it in a shape that fits too, but isn't the one that's reported.
  claim if succeeds {
    every found in result.assessments {
      assessment.every_fit_lasts(found.open_fits, found.limit, F64(result.days))
    }
  }

  // The attribute that's named runs out before the day after.
  claim if succeeds {
    result.limiting.worst().cautious < F64(result.days) + 1.0
      and any found in result.assessments { identical(found, result.limiting) }
  }

  // The date comes with each batch and attribute that it doesn't cover, and no others.
  claim if succeeds {
    coverage.are_gaps_of(result.gaps, selection.kept, selection.batches)
  }

  var assessments = List<Assessment>(), refusals = List<Refusal>()
  for at, attribute in Attribute.all {
    invariant every found in assessments {
      assessment.every_fit_lasts(found.open_fits, found.limit, found.worst().cautious)
    }

    invariant if refusals.is_empty() {
      assessments.size == at and every done in 0..at {
        assessments[done].attribute == Attribute.all[done]
          and assessments[done].limit == limits.on(Attribute.all[done])
          and assessment.has_three_temperatures(selection.kept, Attribute.all[done])
          and assessment.has_no_slips(selection.kept, Attribute.all[done], room)
      }
    }

    found = assessment.assess(selection.kept, attribute, limits.on(attribute), room) catch refusal {
      refusals.push(refusal)
      continue
    }

    assessments.push(found)
  }

  if not refusals.is_empty() { fail NoDate.refused(refusals) }
  limiting = assessments.min_by(found => found.worst().cautious) else panic("none was refused")
  days = whole_days(limiting.worst().cautious) else fail NoDate.no_limit_reached
  ShelfLife { days, limiting, assessments, gaps: coverage.gaps(selection) }
}
