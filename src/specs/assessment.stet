// Defines the terms in the claims about an assessment. None of this runs.

part of assessment

spec fn is_stored(measurement: Measurement, attribute: Attribute) -> Bool {
  measurement.attribute == attribute and measurement.day > 0.0
}

// Says that one batch was itself measured at three storage temperatures.
pub spec fn has_three_temperatures(measurements: [Measurement], attribute: Attribute) -> Bool {
  any a in measurements {
    any b in measurements {
      any c in measurements {
        is_stored(a, attribute)
          and is_stored(b, attribute)
          and is_stored(c, attribute)
          and a.batch == b.batch
          and a.batch == c.batch
          and a.temperature != b.temperature
          and a.temperature != c.temperature
          and b.temperature != c.temperature
      }
    }
  }
}

pub spec fn has_no_slips(measurements: [Measurement], attribute: Attribute, room: Celsius) -> Bool {
  opaque
  slips.find(measurements, attribute, room) returns _
    and slips.find(measurements, attribute, room).is_empty()
}

// Says that the lives come from these rows, for this room, with every reading counted once.
pub spec fn Assessment.counts_each_reading_once(
  self,
  measurements: [Measurement],
  room: Celsius,
) -> Bool {
  opaque
  are_for_trial = every life in @lives {
    life.scale.attribute == @attribute
      and shape.keeps_values(life.scale, measurements)
      and life.group.fit.room == room
  }

  are_for_trial
    and if @finding is :alike(p_value) {
      p_value >= 0.25 and @lives is [all] and shape.are_pooled([all.group], measurements, all.scale)
    } else {
      @has_a_life_for_each_batch(measurements)
    }
}

// There's one life for each batch with readings of the attribute, and it comes from just those.
spec fn Assessment.has_a_life_for_each_batch(self, measurements: [Measurement]) -> Bool {
  hold_their_own = every life in @lives {
    shape.holds_its_own(life.group, measurements, life.scale)
  }

  hold_their_own and @lives.all_distinct(life => life.group.batch) and every row in measurements {
    if row.attribute == @attribute {
      any life in @lives { life.group.batch == row.batch }
    }
  }
}

// Says that the models are those of every shape that these rows leave open: for each batch alone,
// if several together leave just one open, and aren't pooled in it.
pub spec fn are_open_shapes(
  models: [Model],
  measurements: [Measurement],
  attribute: Attribute,
  room: Celsius,
) -> Bool {
  opaque
  if not (shape.plausible_models(measurements, attribute, room) returns _) { return false }
  together = shape.plausible_models(measurements, attribute, room)
  if together.size != 1 or together[0].comparison.groups.size <= 1 {
    return identical(models, together)
  }

  shape.models_by_batch(measurements, attribute, room) returns _
    and identical(
      models,
      shape.models_by_batch(measurements, attribute, room).flat_map(own => own.models),
    )
}

// Says that it's the life of a fit in one of the models.
spec fn Life.is_among(self, models: [Model]) -> Bool {
  any model in models {
    identical(model.scale, @scale)
      and any group in model.comparison.groups { identical(group, @group) }
  }
}

spec fn Assessment.has_lives_of_its_models(self) -> Bool {
  every life in @lives { life.is_among(@models) }
}

pub spec fn Assessment.has_open_shapes(self, measurements: [Measurement], room: Celsius) -> Bool {
  are_open_shapes(@models, measurements, @attribute, room) and @has_lives_of_its_models()
}

// Says that a fit may be extrapolated: it has three storage temperatures of its own and scatter to
// judge it by, and heat doesn't clearly slow it.
pub spec fn can_be_extrapolated(fit: arrhenius.Fit) -> Bool {
  opaque
  has_three_ovens = any a in fit.samples {
    any b in fit.samples {
      any c in fit.samples {
        a.day > 0.0
          and b.day > 0.0
          and c.day > 0.0
          and a.temperature != b.temperature
          and a.temperature != c.temperature
          and b.temperature != c.temperature
      }
    }
  }

  has_three_ovens
    and fit.scatter.freedom > 0
    and fit.is_slowed_by_heat() returns _
    and not fit.is_slowed_by_heat()
}

// Says that `days` is a sound fit's cautious bound on the days to `limit`, and that it passed the
// check against the boxes that were kept near the room's temperature, or cooler.
pub spec fn is_checked_life(days: F64, fit: arrhenius.Fit, scale: Scale, limit: Limit) -> Bool {
  opaque
  can_be_extrapolated(fit)
    and fit.scatter.freedom > 0
    and fit.cautious_days(scale.staleness(limit)) returns _
    and identical(days, fit.cautious_days(scale.staleness(limit)))
    and fit.refuted_at(scale.staleness(limit), days) returns _
    and fit.refuted_at(scale.staleness(limit), days) is none
}

pub spec fn Assessment.has_checked_lives(self) -> Bool {
  every life in @lives {
    is_checked_life(life.cautious, life.group.fit, life.scale, @limit)
  }
}

// Says that every fit, in every one of the models, passed the cross-checks, and that `days` is no
// more than its cautious bound.
pub spec fn every_fit_lasts(models: [Model], limit: Limit, days: F64) -> Bool {
  every model in models {
    every group in model.comparison.groups {
      group.fit.scatter.freedom > 0
        and group.fit.cautious_days(model.scale.staleness(limit)) returns _
        and is_checked_life(
          group.fit.cautious_days(model.scale.staleness(limit)),
          group.fit,
          model.scale,
          limit,
        )
        and days <= group.fit.cautious_days(model.scale.staleness(limit))
    }
  }
}

// Says that the lives are those of the model's fits, with no batch left out.
spec fn Assessment.is_of(self, model: Model) -> Bool {
  @attribute == model.scale.attribute
    and identical(@finding, model.comparison.finding)
    and identical(@lives.map(life => life.group), model.comparison.groups)
    and every life in @lives { identical(life.scale, model.scale) }
}
