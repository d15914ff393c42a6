// Finds whether an attribute changes in a straight line or exponentially.

part proofs/shape

import ./arrhenius { Sample }
import ./pooling { Batch, Comparison, Finding, Group }
import ./significance { Scatter }
import ./trial { Attribute, Celsius, Measurement }

// A shape is ruled out when it fits worse than the other at this significance level.
const level = 0.05

pub type Shape = straight | exponential

// Turns an attribute's values into a staleness that rises in a straight line with age.
pub data Scale {
  attribute: Attribute,
  shape: Shape,
  undetected: F64 = 0.0,  // what a reading of 0 is taken to be
}

pub fn Scale.direction(self) -> F64 {
  if @attribute.rises_with_age { 1.0 } else { -1.0 }
}

pub fn Scale.staleness(self, value: F64) -> F64 {
  match @shape {
    :straight => @direction() * value
    :exponential => @direction() * value.ln()
  }
}

pub fn Scale.value(self, staleness: F64) -> F64 {
  match @shape {
    :straight => @direction() * staleness
    :exponential => (@direction() * staleness).exp()
  }
}

// The fits in one shape: one for all of the batches if they're pooled, or else one for each.
pub data Model { scale: Scale, comparison: Comparison }

// Batches that take their shape together: all of the trial's, or else just one.
pub data Cohort {
  models: List<Model>,  // one for each shape that its readings leave open
  split_by: Finding?,   // how the batches compared, if that's why this one stands alone
}

// A fit in a shape that's left open for its batch, or for the pooled batches.
pub data OpenFit { scale: Scale, group: Group }

// What a row has to become on a scale. It's spelled out, so that it shares no slip with the code.
pub spec fn sample_of(row: Measurement, scale: Scale) -> Sample {
  value = max(row.value, scale.undetected)
  straightened = if scale.shape is :exponential { value.ln() } else { value }
  sign = if scale.attribute is :rancidity { 1.0 } else { -1.0 }
  Sample { temperature: row.temperature, day: row.day, staleness: sign * straightened }
}

pub spec fn samples_of(rows: [Measurement], scale: Scale) -> [Sample] {
  rows.filter(row => row.attribute == scale.attribute).map(row => sample_of(row, scale))
}

pub spec fn batch_samples(rows: [Measurement], name: Text, scale: Scale) -> [Sample] {
  samples_of(rows.filter(row => row.batch == name), scale)
}

// Says that the groups are fits of these rows, for this room, with every reading in just one.
pub spec fn are_fits_of(
  groups: [Group],
  finding: Finding,
  rows: [Measurement],
  scale: Scale,
  room: Celsius,
) -> Bool {
  is_for_room = every group in groups { group.fit.room == room }
  is_for_room
    and keeps_values(scale, rows)
    and if finding is :alike(p_value) {
      p_value >= 0.25 and are_pooled(groups, rows, scale)
    } else {
      are_apart(groups, rows, scale)
    }
}

// Only a reading of 0 is ever replaced, and only to give it a logarithm.
pub spec fn keeps_values(scale: Scale, rows: [Measurement]) -> Bool {
  (scale.shape is :exponential or scale.undetected == 0.0) and every row in rows {
    if row.attribute == scale.attribute and row.value > 0.0 { scale.undetected <= row.value }
  }
}

// There's one group, which has each of the attribute's readings once.
pub spec fn are_pooled(groups: [Group], rows: [Measurement], scale: Scale) -> Bool {
  groups is [all] and all.batch is none and is_permutation(all.fit.samples, samples_of(rows, scale))
}

// The group is one batch, and has just that batch's readings of the attribute.
pub spec fn holds_its_own(group: Group, rows: [Measurement], scale: Scale) -> Bool {
  group.batch is some(name)
    and group.fit.samples.size > 0
    and identical(group.fit.samples, batch_samples(rows, name, scale))
}

// There's one group for each batch with readings of the attribute, and it has just those.
pub spec fn are_apart(groups: [Group], rows: [Measurement], scale: Scale) -> Bool {
  hold_their_own = every group in groups { holds_its_own(group, rows, scale) }
  hold_their_own and groups.all_distinct(group => group.batch) and every row in rows {
    if row.attribute == scale.attribute {
      any group in groups { group.batch == row.batch }
    }
  }
}

// Returns none if the attribute has no reading above 0.
pub fn exponential_scale(measurements: [Measurement], attribute: Attribute) -> Scale? {
  claim if result is some(scale) {
    scale.attribute == attribute
      and scale.shape is :exponential
      and keeps_values(scale, measurements)
  }

  detected = measurements.filter(row => row.attribute == attribute and row.value > 0.0)
  smallest = try detected.map(row => row.value).min()

  // A 0 has no logarithm, but one "not detected" mustn't rule out exponential growth. By the usual
  // laboratory convention, it counts as half of the least that was detected.
  Scale { attribute, shape: :exponential, undetected: smallest / 2.0 }
}

pub fn to_samples(rows: [Measurement], scale: Scale) -> List<Sample> {
  claim identical(result, samples_of(rows, scale))

  rows.filter(row => row.attribute == scale.attribute).map(row => Sample {
    temperature: row.temperature,
    day: row.day,
    staleness: scale.staleness(max(row.value, scale.undetected)),
  })
}

// Returns the batches that have readings of the scale's attribute.
fn sort_into_batches(measurements: [Measurement], scale: Scale) -> List<Batch> {
  claim every batch in result {
    batch.samples.size > 0
      and identical(batch.samples, batch_samples(measurements, batch.name, scale))
  }

  claim every row in measurements {
    if row.attribute == scale.attribute {
      any batch in result { batch.name == row.batch }
    }
  }

  claim result.all_distinct(batch => batch.name)
  claim is_permutation(result.flat_map(batch => batch.samples), samples_of(measurements, scale))

  // Grouping comes before filtering, so that every attribute has its batches in the file's order.
  groups = measurements.group_by(row => row.batch)
  batches = groups.map((name, rows) => Batch { name, samples: to_samples(rows, scale) })
  proof batches_add_up(measurements, groups, batches, scale)
  proof filter_flat_map(batches, batch => batch.samples.size > 0, batch => batch.samples)
  batches.filter(batch => batch.samples.size > 0)
}

fn fit_model(measurements: [Measurement], scale: Scale, room: Celsius) -> Model {
  proved require keeps_values(scale, measurements)
  claim identical(result.scale, scale) and result.comparison.pools_only_if_alike()
  claim are_fits_of(result.comparison.groups, result.comparison.finding, measurements, scale, room)

  Model { scale, comparison: pooling.compare(sort_into_batches(measurements, scale), room) }
}

// Returns a model for each shape that one attribute's readings leave open: the one that fits
// clearly better, or else both.
pub fn plausible_models(
  measurements: [Measurement],
  attribute: Attribute,
  room: Celsius,
) -> List<Model> {
  claim result.size == 1 or result.map(model => model.scale.shape) == [:straight, :exponential]
  claim every model in result { model.comparison.pools_only_if_alike() }
  claim every model in result {
    model.scale.attribute == attribute
      and are_fits_of(
        model.comparison.groups, model.comparison.finding, measurements, model.scale, room,
      )
  }

  straight = fit_model(measurements, Scale { attribute, shape: :straight }, room)
  logarithmic = exponential_scale(measurements, attribute) else return [straight]
  left_open(straight, fit_model(measurements, logarithmic, room))
}

// Says that the batches are one cohort, unless several leave just one shape open together and
// aren't pooled in it. Then each is a cohort of its own.
pub spec fn are_cohorts_of(
  found: [Cohort],
  measurements: [Measurement],
  attribute: Attribute,
  room: Celsius,
) -> Bool {
  opaque
  if not (plausible_models(measurements, attribute, room) returns _) { return false }
  together = plausible_models(measurements, attribute, room)
  if together.size != 1 or together[0].comparison.groups.size <= 1 {
    return found is [all] and identical(all.models, together)
  }

  models_by_batch(measurements, attribute, room) returns _
    and identical(
      found.map(cohort => cohort.models),
      models_by_batch(measurements, attribute, room).map(own => own.models),
    )
}

pub fn cohorts(measurements: [Measurement], attribute: Attribute, room: Celsius) -> List<Cohort> {
  claim are_cohorts_of(result, measurements, attribute, room)

  together = plausible_models(measurements, attribute, room)
  if together is [only] and only.comparison.groups.size > 1 {
    // The other batches may have ruled out the very shape that the worst one follows.
    return models_by_batch(measurements, attribute, room)
      .map(own => Cohort { models: own.models, split_by: only.comparison.finding })
  }

  [Cohort { models: together, split_by: none }]
}

// Returns the fits by cohort, then by shape and then by batch, which is how refusals and ties go.
pub fn open_fits(found: [Cohort]) -> List<OpenFit> {
  claim identical(result, fits_in(found))

  found.flat_map(cohort => cohort.models.flat_map(model => {
    model.comparison.groups.map(group => OpenFit { scale: model.scale, group })
  }))
}

pub spec fn fits_in(found: [Cohort]) -> [OpenFit] {
  found.flat_map(cohort => cohort.models.flat_map(model => {
    model.comparison.groups.map(group => OpenFit { scale: model.scale, group })
  }))
}

// One batch alone, with a model for each shape that its own readings leave open.
pub data Alone { batch: Text, models: List<Model> }

// Says that the model has one fit, for this room, of just that batch's readings of the attribute.
pub spec fn Model.is_of_batch(
  self,
  name: Text,
  rows: [Measurement],
  attribute: Attribute,
  room: Celsius,
) -> Bool {
  @scale.attribute == attribute
    and keeps_values(@scale, rows)
    and @comparison.groups is [own]
    and own.batch == name
    and own.fit.room == room
    and holds_its_own(own, rows, @scale)
}

// Returns each batch that has readings of the attribute.
pub fn models_by_batch(
  measurements: [Measurement],
  attribute: Attribute,
  room: Celsius,
) -> List<Alone> {
  claim result.all_distinct(own => own.batch)
  claim every row in measurements {
    if row.attribute == attribute {
      any own in result { own.batch == row.batch }
    }
  }

  claim every own in result {
    every model in own.models { model.is_of_batch(own.batch, measurements, attribute, room) }
  }

  // What a 0 counts as is the same in every batch.
  logarithmic = exponential_scale(measurements, attribute)
  batches = sort_into_batches(measurements, Scale { attribute, shape: :straight })
  rows = measurements.group_by(row => row.batch)
  batches.map(batch => Alone {
    batch: batch.name,
    models: own_models(batch.name, rows[batch.name], attribute, logarithmic, room),
  })
}

fn own_models(
  name: Text,
  rows: [Measurement],
  attribute: Attribute,
  logarithmic: Scale?,
  room: Celsius,
) -> List<Model> {
  claim every model in result {
    (identical(model.scale, Scale { attribute, shape: :straight })
        or (logarithmic is some(scale) and identical(model.scale, scale)))
      and model.comparison.groups is [own]
      and own.batch == name
      and own.fit.room == room
      and identical(own.fit.samples, samples_of(rows, model.scale))
  }

  straight = fit_alone(name, rows, Scale { attribute, shape: :straight }, room)
  scale = logarithmic else return [straight]
  if exponential_scale(rows, attribute) is none { return [straight] }
  left_open(straight, fit_alone(name, rows, scale, room))
}

fn fit_alone(name: Text, rows: [Measurement], scale: Scale, room: Celsius) -> Model {
  Model { scale, comparison: pooling.alone(Batch { name, samples: to_samples(rows, scale) }, room) }
}

fn left_open(take straight: Model, take exponential: Model) -> List<Model> {
  if straight.rules_out(exponential) { return [straight] }
  if exponential.rules_out(straight) { return [exponential] }
  [straight, exponential]
}

// Returns whether this model's curves are clearly closer to the readings than the rival's, even on
// the scale that the rival was fitted on. Comparing each on its own scale, as a Box-Cox test does,
// would take exponential growth for straight whenever its noise doesn't grow with it.
fn Model.rules_out(self, rival: Model) -> Bool {
  var squares = 0.0
  for batch, fit in @comparison.batch_fits {
    for sample in rival.comparison.batch_fits[batch].samples {
      value = @scale.value(fit.staleness_at(sample.temperature, sample.day))
      predicted = max(value, rival.scale.undetected)
      squares += (sample.staleness - rival.scale.staleness(predicted)).powi(2)
    }
  }

  to_beat = rival.comparison.scatter
  to_beat.freedom > 0
    and to_beat.squares > significance.tolerated_squares(Scatter { ..to_beat, squares }, level)
}
