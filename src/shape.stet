// Finds whether an attribute changes in a straight line or exponentially.

part specs/shape, proofs/shape

import ./arrhenius { Sample }
import ./pooling { Batch, Comparison, Finding, Group }
import ./significance { Scatter }
import ./trial { Attribute, Celsius, Measurement }

// A shape is ruled out when it fits worse than the other at this significance level.
const level = 0.05

pub type Shape = straight | exponential

// Turns an attribute's values into a staleness that rises in a straight line with age.
pub data Scale {
  attribute: Attribute,
  shape: Shape,
  undetected: F64 = 0.0,  // what a reading of 0 is taken to be
}

pub fn Scale.direction(self) -> F64 {
  if @attribute.rises_with_age { 1.0 } else { -1.0 }
}

pub fn Scale.staleness(self, value: F64) -> F64 {
  match @shape {
    :straight => @direction() * value
    :exponential => @direction() * value.ln()
  }
}

pub fn Scale.value(self, staleness: F64) -> F64 {
  match @shape {
    :straight => @direction() * staleness
    :exponential => (@direction() * staleness).exp()
  }
}

// Returns none if the attribute has no reading above 0.
pub fn exponential_scale(measurements: [Measurement], attribute: Attribute) -> Scale? {
  claim if result is some(scale) {
    scale.attribute == attribute
      and scale.shape is :exponential
      and keeps_values(scale, measurements)
  }

  detected = measurements.filter(row => row.attribute == attribute and row.value > 0.0)
  smallest = try detected.map(row => row.value).min()

  // A 0 has no logarithm, but one "not detected" mustn't rule out exponential growth. By the usual
  // laboratory convention, it counts as half of the least that was detected.
  Scale { attribute, shape: :exponential, undetected: smallest / 2.0 }
}

pub fn to_samples(rows: [Measurement], scale: Scale) -> List<Sample> {
  claim identical(result, samples_of(rows, scale))

  rows.filter(row => row.attribute == scale.attribute).map(row => Sample {
    temperature: row.temperature,
    day: row.day,
    staleness: scale.staleness(max(row.value, scale.undetected)),
  })
}

// One batch's readings of one attribute.
pub data Series { batch: Text, rows: List<Measurement> }

// The readings that a shape is chosen by.
pub data Readings {
  attribute: Attribute,
  batches: List<Series>,
  logarithmic: Scale?,  // from the whole trial, so that a 0 counts as the same in every batch
}

// Leaves out the batches that have no readings of the attribute.
pub fn sort_into_batches(measurements: [Measurement], attribute: Attribute) -> Readings {
  claim result.attribute == attribute and result.are_sorted_from(measurements)

  // Grouping comes before filtering, so that every attribute has its batches in the file's order.
  groups = measurements.group_by(row => row.batch)
  batches = groups.map((batch, rows) => Series {
    batch,
    rows: rows.filter(row => row.attribute == attribute),
  })

  proof batches_add_up(measurements, groups, batches, attribute)
  proof filter_flat_map(batches, series => series.rows.size > 0, series => series.rows)
  Readings {
    attribute,
    batches: batches.filter(series => series.rows.size > 0),
    logarithmic: exponential_scale(measurements, attribute),
  }
}

fn Readings.of_batch(self, series: Series) -> Readings {
  Readings { attribute: @attribute, batches: [series], logarithmic: @logarithmic }
}

// The fits in one shape: one for all of the batches if they're pooled, or else one for each.
pub data Model { scale: Scale, comparison: Comparison }

// Batches that take their shape together: all of the trial's, or else just one.
pub data Cohort {
  models: List<Model>,  // one for each shape that its readings leave open
  split_by: Finding?,   // how the batches compared, if that's why this one stands alone
}

// A fit in a shape that's left open for its batch, or for the pooled batches.
pub data OpenFit { scale: Scale, group: Group }

pub fn cohorts(measurements: [Measurement], attribute: Attribute, room: Celsius) -> List<Cohort> {
  claim are_cohorts_of(result, measurements, attribute, room)
  claim share_out_the_readings(result, measurements, attribute, room)

  readings = sort_into_batches(measurements, attribute)
  together = plausible_models(readings, room)
  prove every model in together { model.is_of_trial(measurements, attribute, room) } by {
    has_every_reading(model, readings, measurements, room)
  }

  if together is [only] and only.comparison.groups.size > 1 {
    // The other batches may have ruled out the very shape that the worst one follows.
    return readings.batches.map(series => Cohort {
      models: plausible_models(readings.of_batch(series), room),
      split_by: only.comparison.finding,
    })
  }

  [Cohort { models: together, split_by: none }]
}

// Returns the fits by cohort, then by shape and then by batch, which is how refusals and ties go.
pub fn open_fits(found: [Cohort]) -> List<OpenFit> {
  claim identical(result, fits_in(found))

  found.flat_map(cohort => cohort.models.flat_map(model => {
    model.comparison.groups.map(group => OpenFit { scale: model.scale, group })
  }))
}

// Returns a model for each shape that the readings leave open: the one that fits clearly better, or
// else both. Readings that are all 0 are straight.
pub fn plausible_models(readings: Readings, room: Celsius) -> List<Model> {
  claim result.size == 1
    or (result is [first, second]
      and first.scale.shape is :straight
      and readings.logarithmic is some(scale)
      and identical(second.scale, scale))
  claim every model in result { model.comparison.pools_only_if_alike() }
  claim every model in result {
    readings.has_scale(model.scale) and model.has_series(readings.batches, room)
  }

  straight =
    fit_model(readings.batches, Scale { attribute: readings.attribute, shape: :straight }, room)
  logarithmic = readings.logarithmic else return [straight]
  if readings.batches.all(series => series.rows.all(row => row.value == 0.0)) { return [straight] }

  exponential = fit_model(readings.batches, logarithmic, room)
  if straight.rules_out(exponential) { return [straight] }
  if exponential.rules_out(straight) { return [exponential] }
  [straight, exponential]
}

fn fit_model(batches: [Series], scale: Scale, room: Celsius) -> Model {
  claim identical(result.scale, scale) and result.comparison.pools_only_if_alike()
  claim result.has_series(batches, room)

  scaled =
    batches.map(series => Batch { name: series.batch, samples: to_samples(series.rows, scale) })
  proof flat_map_same(
    scaled,
    batch => batch.samples,
    batches,
    series => samples_of(series.rows, scale),
  )
  Model { scale, comparison: pooling.compare(scaled, room) }
}

// Returns whether this model's curves are clearly closer to the readings than the rival's, even on
// the scale that the rival was fitted on. Comparing each on its own scale, as a Box-Cox test does,
// would take exponential growth for straight whenever its noise doesn't grow with it.
fn Model.rules_out(self, rival: Model) -> Bool {
  var squares = 0.0
  for batch, fit in @comparison.batch_fits {
    for sample in rival.comparison.batch_fits[batch].samples {
      value = @scale.value(fit.staleness_at(sample.temperature, sample.day))
      predicted = max(value, rival.scale.undetected)
      squares += (sample.staleness - rival.scale.staleness(predicted)).powi(2)
    }
  }

  to_beat = rival.comparison.scatter
  to_beat.freedom > 0
    and to_beat.squares > significance.tolerated_squares(Scatter { ..to_beat, squares }, level)
}
