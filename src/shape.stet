// Finds whether an attribute changes in a straight line or exponentially.

import ./arrhenius { Sample }
import ./pooling { Batch, Comparison }
import ./significance { Scatter }
import ./trial { Attribute, Celsius, Measurement }

// A shape is ruled out when it fits worse than the other at this significance level.
const level = 0.05

pub type Shape = straight | exponential

// Turns an attribute's values into a staleness that rises in a straight line with age.
pub data Scale { attribute: Attribute, shape: Shape }

pub fn Scale.direction(self) -> F64 {
  if @attribute.rises_with_age { 1.0 } else { -1.0 }
}

pub fn Scale.staleness(self, value: F64) -> F64 {
  match @shape {
    :straight => @direction() * value
    :exponential => @direction() * value.ln()
  }
}

pub fn Scale.value(self, staleness: F64) -> F64 {
  match @shape {
    :straight => @direction() * staleness
    :exponential => (@direction() * staleness).exp()
  }
}

pub data Model { scale: Scale, comparison: Comparison }

// A reading of 0 is taken to be `undetected`.
fn fit_model(
  measurements: [Measurement],
  scale: Scale,
  room: Celsius,
  undetected: F64 = 0.0,
) -> Model {
  // Grouping comes before filtering, so that every attribute has its batches in the file's order.
  batches = measurements.group_by(row => row.batch).map((name, rows) => Batch {
    name,
    samples: rows.filter(row => row.attribute == scale.attribute).map(row => Sample {
      temperature: row.temperature,
      day: row.day,
      staleness: scale.staleness(max(row.value, undetected)),
    }),
  })

  measured = batches.filter(batch => batch.samples.size > 0)
  Model { scale, comparison: pooling.compare(measured, room) }
}

// Returns a model for each shape that one attribute's readings leave open: the one that fits
// clearly better, or else both.
pub fn plausible_models(
  measurements: [Measurement],
  attribute: Attribute,
  room: Celsius,
) -> List<Model> {
  claim result.size > 0

  straight = fit_model(measurements, Scale { attribute, shape: :straight }, room)
  detected = measurements.filter(row => row.attribute == attribute and row.value > 0.0)
  smallest = detected.map(row => row.value).min() else return [straight]

  // A 0 has no logarithm, but one "not detected" mustn't rule out exponential growth. By the usual
  // laboratory convention, it counts as half of the least that was detected.
  undetected = smallest / 2.0
  exponential = fit_model(measurements, Scale { attribute, shape: :exponential }, room, undetected)

  if straight.rules_out(exponential, undetected) { return [straight] }
  if exponential.rules_out(straight) { return [exponential] }
  [straight, exponential]
}

// Returns whether this model's curves are clearly closer to the readings than the rival's, even on
// the scale that the rival was fitted on. Comparing each on its own scale, as a Box-Cox test does,
// would take exponential growth for straight whenever its noise doesn't grow with it.
fn Model.rules_out(self, rival: Model, undetected: F64 = 0.0) -> Bool {
  var squares = 0.0
  for batch, fit in @comparison.batch_fits {
    for sample in rival.comparison.batch_fits[batch].samples {
      predicted = max(@scale.value(fit.staleness_at(sample.temperature, sample.day)), undetected)
      squares += (sample.staleness - rival.scale.staleness(predicted)).powi(2)
    }
  }

  to_beat = rival.comparison.scatter
  to_beat.freedom > 0
    and to_beat.squares > significance.tolerated_squares(Scatter { ..to_beat, squares }, level)
}
