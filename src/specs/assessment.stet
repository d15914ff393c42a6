// Defines the terms in the claims about an assessment. None of this runs.

part of assessment

spec fn is_stored(measurement: Measurement, attribute: Attribute) -> Bool {
  measurement.attribute == attribute and measurement.day > 0.0
}

// Says that one batch was itself measured at three storage temperatures.
pub spec fn has_three_temperatures(measurements: [Measurement], attribute: Attribute) -> Bool {
  any a in measurements {
    any b in measurements {
      any c in measurements {
        is_stored(a, attribute)
          and is_stored(b, attribute)
          and is_stored(c, attribute)
          and a.batch == b.batch
          and a.batch == c.batch
          and a.temperature != b.temperature
          and a.temperature != c.temperature
          and b.temperature != c.temperature
      }
    }
  }
}

pub spec fn has_no_slips(measurements: [Measurement], attribute: Attribute, room: Celsius) -> Bool {
  opaque
  slips.find(measurements, attribute, room) returns _
    and slips.find(measurements, attribute, room).is_empty()
}

// Says that the lives come from these rows, for this room, with every reading counted once.
pub spec fn Assessment.counts_each_reading_once(
  self,
  measurements: [Measurement],
  room: Celsius,
) -> Bool {
  opaque
  are_for_trial = every life in @lives {
    life.scale.attribute == @attribute
      and shape.keeps_values(life.scale, measurements)
      and life.group.fit.room == room
  }

  are_for_trial
    and if @finding is :alike(p_value) {
      p_value >= 0.25 and @lives is [all] and shape.are_pooled([all.group], measurements, all.scale)
    } else {
      @has_a_life_for_each_batch(measurements)
    }
}

// There's one life for each batch with readings of the attribute, and it comes from just those.
spec fn Assessment.has_a_life_for_each_batch(self, measurements: [Measurement]) -> Bool {
  hold_their_own = every life in @lives {
    shape.holds_its_own(life.group, measurements, life.scale)
  }

  hold_their_own and @lives.all_distinct(life => life.group.batch) and every row in measurements {
    if row.attribute == @attribute {
      any life in @lives { life.group.batch == row.batch }
    }
  }
}

// Says that the open fits are those of every shape that these rows leave open, in every cohort.
pub spec fn Assessment.keeps_every_open_fit(
  self,
  measurements: [Measurement],
  room: Celsius,
) -> Bool {
  opaque
  if not (shape.cohorts(measurements, @attribute, room) returns _) { return false }
  cohorts = shape.cohorts(measurements, @attribute, room)
  shape.are_cohorts_of(cohorts, measurements, @attribute, room)
    and identical(@open_fits, shape.fits_in(cohorts))
}

pub spec fn Assessment.reports_only_open_fits(self) -> Bool {
  every life in @lives {
    any open in @open_fits {
      identical(open.scale, life.scale) and identical(open.group, life.group)
    }
  }
}

// Says that a fit may be extrapolated: it has three storage temperatures of its own and scatter to
// judge it by, and heat doesn't clearly slow it.
pub spec fn can_be_extrapolated(fit: arrhenius.Fit) -> Bool {
  opaque
  has_its_own_three = any a in fit.samples {
    any b in fit.samples {
      any c in fit.samples {
        a.day > 0.0
          and b.day > 0.0
          and c.day > 0.0
          and a.temperature != b.temperature
          and a.temperature != c.temperature
          and b.temperature != c.temperature
      }
    }
  }

  has_its_own_three
    and fit.scatter.freedom > 0
    and cross_checks.is_slowed_by_heat(fit) returns _
    and not cross_checks.is_slowed_by_heat(fit)
}

// Says that `days` is a sound fit's cautious bound on the days to `limit`, and that it passed the
// check against the boxes that were kept near the room's temperature, or cooler.
pub spec fn is_checked_life(days: F64, fit: arrhenius.Fit, scale: Scale, limit: Limit) -> Bool {
  opaque
  can_be_extrapolated(fit)
    and fit.scatter.freedom > 0
    and fit.cautious_days(scale.staleness(limit)) returns _
    and identical(days, fit.cautious_days(scale.staleness(limit)))
    and cross_checks.refuted_at(fit, scale.staleness(limit), days) returns _
    and cross_checks.refuted_at(fit, scale.staleness(limit), days) is none
}

pub spec fn Assessment.has_checked_lives(self) -> Bool {
  every life in @lives {
    is_checked_life(life.cautious, life.group.fit, life.scale, @limit)
  }
}

// Says that the fit passed the cross-checks, and that `days` is no more than its cautious bound.
spec fn lasts_at_least(days: F64, fit: arrhenius.Fit, scale: Scale, limit: Limit) -> Bool {
  fit.scatter.freedom > 0
    and fit.cautious_days(scale.staleness(limit)) returns _
    and is_checked_life(fit.cautious_days(scale.staleness(limit)), fit, scale, limit)
    and days <= fit.cautious_days(scale.staleness(limit))
}

pub spec fn every_fit_lasts(fits: [OpenFit], limit: Limit, days: F64) -> Bool {
  every open in fits { lasts_at_least(days, open.group.fit, open.scale, limit) }
}

// Says that the lives are those of one open shape's fits, with no batch left out.
spec fn Outlook.takes_one_shape_of(self, cohort: Cohort) -> Bool {
  any model in cohort.models {
    identical(@finding, cohort.split_by else model.comparison.finding)
      and identical(@lives.map(life => life.group), model.comparison.groups)
      and every life in @lives { identical(life.scale, model.scale) }
  }
}

// Says that the lives passed the checks, and that no fit in any open shape ends before all of them.
spec fn Outlook.is_cautious_for(self, cohort: Cohort, limit: Limit) -> Bool {
  are_checked = every life in @lives {
    is_checked_life(life.cautious, life.group.fit, life.scale, limit)
  }

  are_checked and any life in @lives {
    every model in cohort.models {
      every group in model.comparison.groups {
        lasts_at_least(life.cautious, group.fit, model.scale, limit)
      }
    }
  }
}
