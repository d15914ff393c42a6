// Defines the terms in the claims about shapes and their fits. None of this runs.

part of shape

// What a row has to become on a scale. It's spelled out, so that it shares no slip with the code.
pub spec fn sample_of(row: Measurement, scale: Scale) -> Sample {
  value = max(row.value, scale.undetected)
  straightened = if scale.shape is :exponential { value.ln() } else { value }
  sign = if scale.attribute is :rancidity { 1.0 } else { -1.0 }
  Sample { temperature: row.temperature, day: row.day, staleness: sign * straightened }
}

pub spec fn samples_of(rows: [Measurement], scale: Scale) -> [Sample] {
  rows.filter(row => row.attribute == scale.attribute).map(row => sample_of(row, scale))
}

pub spec fn batch_samples(rows: [Measurement], name: Text, scale: Scale) -> [Sample] {
  samples_of(rows.filter(row => row.batch == name), scale)
}

// Says that the groups are fits of these rows, for this room, with every reading in just one.
pub spec fn are_fits_of(
  groups: [Group],
  finding: Finding,
  rows: [Measurement],
  scale: Scale,
  room: Celsius,
) -> Bool {
  is_for_room = every group in groups { group.fit.room == room }
  is_for_room
    and keeps_values(scale, rows)
    and if finding is :alike(p_value) {
      p_value >= 0.25 and are_pooled(groups, rows, scale)
    } else {
      are_apart(groups, rows, scale)
    }
}

// Only a reading of 0 is ever replaced, and only to give it a logarithm.
pub spec fn keeps_values(scale: Scale, rows: [Measurement]) -> Bool {
  (scale.shape is :exponential or scale.undetected == 0.0) and every row in rows {
    if row.attribute == scale.attribute and row.value > 0.0 { scale.undetected <= row.value }
  }
}

// There's one group, which has each of the attribute's readings once.
pub spec fn are_pooled(groups: [Group], rows: [Measurement], scale: Scale) -> Bool {
  groups is [all] and all.batch is none and is_permutation(all.fit.samples, samples_of(rows, scale))
}

// The group is one batch, and has just that batch's readings of the attribute.
pub spec fn holds_its_own(group: Group, rows: [Measurement], scale: Scale) -> Bool {
  group.batch is some(name)
    and group.fit.samples.size > 0
    and identical(group.fit.samples, batch_samples(rows, name, scale))
}

// There's one group for each batch with readings of the attribute, and it has just those.
pub spec fn are_apart(groups: [Group], rows: [Measurement], scale: Scale) -> Bool {
  hold_their_own = every group in groups { holds_its_own(group, rows, scale) }
  hold_their_own and groups.all_distinct(group => group.batch) and every row in rows {
    if row.attribute == scale.attribute {
      any group in groups { group.batch == row.batch }
    }
  }
}

// Says that each of the attribute's readings is in its own batch's series, once, and that the
// logarithmic scale keeps their values.
pub spec fn Readings.are_sorted_from(self, rows: [Measurement]) -> Bool {
  hold_their_own = every series in @batches {
    series.rows.size > 0
      and identical(
        series.rows,
        rows.filter(row => row.batch == series.batch).filter(row => row.attribute == @attribute),
      )
  }

  miss_no_batch = every row in rows {
    if row.attribute == @attribute {
      any series in @batches { series.batch == row.batch }
    }
  }

  hold_their_own
    and miss_no_batch
    and @batches.all_distinct(series => series.batch)
    and is_permutation(
      @batches.flat_map(series => series.rows),
      rows.filter(row => row.attribute == @attribute),
    )
    and if @logarithmic is some(scale) {
      scale.attribute == @attribute and scale.shape is :exponential and keeps_values(scale, rows)
    } else {
      true
    }
}

// Says that the batches are one cohort, unless several leave just one shape open together and
// aren't pooled in it. Then each is a cohort of its own, with the models of just its readings.
pub spec fn are_cohorts_of(
  found: [Cohort],
  measurements: [Measurement],
  attribute: Attribute,
  room: Celsius,
) -> Bool {
  opaque
  if not (sort_into_batches(measurements, attribute) returns _) { return false }
  readings = sort_into_batches(measurements, attribute)
  if not (plausible_models(readings, room) returns _) { return false }
  together = plausible_models(readings, room)
  if together.size != 1 or together[0].comparison.groups.size <= 1 {
    return found is [all] and identical(all.models, together)
  }

  found.size == readings.batches.size and every at, series in readings.batches {
    plausible_models(Readings { ..readings, batches: [series] }, room) returns _
      and identical(
        found[at].models,
        plausible_models(Readings { ..readings, batches: [series] }, room),
      )
  }
}

spec fn Readings.has_scale(self, scale: Scale) -> Bool {
  identical(scale, Scale { attribute: @attribute, shape: :straight })
    or (@logarithmic is some(logarithmic) and identical(scale, logarithmic))
}

// Says that the fits are for this room, and are one of all the series, or else one of each.
spec fn Model.has_series(self, batches: [Series], room: Celsius) -> Bool {
  groups = @comparison.groups
  is_for_room = every group in groups { group.fit.room == room }
  is_for_room
    and if @comparison.finding is :alike(p_value) {
      p_value >= 0.25
        and batches.size != 1
        and groups is [all]
        and all.batch is none
        and identical(all.fit.samples, batches.flat_map(series => samples_of(series.rows, @scale)))
    } else {
      groups.size == batches.size and every at, series in batches {
        groups[at].batch == series.batch
          and identical(groups[at].fit.samples, samples_of(series.rows, @scale))
      }
    }
}

// Says that the model's fits have all of the trial's readings of the attribute.
pub spec fn Model.is_of_trial(
  self,
  rows: [Measurement],
  attribute: Attribute,
  room: Celsius,
) -> Bool {
  @scale.attribute == attribute
    and are_fits_of(@comparison.groups, @comparison.finding, rows, @scale, room)
}

// Says that the model has one fit, for this room, of just that batch's readings of the attribute.
pub spec fn Model.is_of_batch(
  self,
  name: Text,
  rows: [Measurement],
  attribute: Attribute,
  room: Celsius,
) -> Bool {
  @scale.attribute == attribute
    and keeps_values(@scale, rows)
    and @comparison.groups is [own]
    and own.batch == name
    and own.fit.room == room
    and holds_its_own(own, rows, @scale)
}

// The batch of a cohort that has just one.
pub spec fn Cohort.batch(self) -> Text? {
  if @models.size > 0 and @models[0].comparison.groups is [own] { own.batch } else { none }
}

// Says that one cohort has all of the readings, or else that each batch's are in one of its own.
pub spec fn share_out_the_readings(
  found: [Cohort],
  rows: [Measurement],
  attribute: Attribute,
  room: Celsius,
) -> Bool {
  if found is [all] and all.split_by is none {
    return every model in all.models { model.is_of_trial(rows, attribute, room) }
  }

  stand_alone = every cohort in found {
    cohort.split_by is some(finding)
      and finding is not :alike(_)
      and cohort.batch() is some(name)
      and every model in cohort.models { model.is_of_batch(name, rows, attribute, room) }
  }

  stand_alone and found.all_distinct(cohort => cohort.batch()) and every row in rows {
    if row.attribute == attribute {
      any cohort in found { cohort.batch() == row.batch }
    }
  }
}

pub spec fn fits_of(cohort: Cohort) -> [OpenFit] {
  cohort.models.flat_map(model => {
    model.comparison.groups.map(group => OpenFit { scale: model.scale, group })
  })
}

pub spec fn fits_in(found: [Cohort]) -> [OpenFit] { found.flat_map(cohort => fits_of(cohort)) }
