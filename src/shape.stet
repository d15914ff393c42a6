// Finds whether an attribute changes in a straight line or exponentially.

import math
import ./arrhenius { Sample }
import ./pooling { Batch, Comparison }
import ./significance { Scatter }
import ./trial { Attribute, Celsius, Measurement }

// A shape is ruled out when it fits worse than the other at this significance level.
const level = 0.05

pub type Shape = straight | exponential

// Turns an attribute's values into a staleness that rises in a straight line with age.
pub data Scale { attribute: Attribute, shape: Shape }

pub fn Scale.direction(self) -> F64 {
  if @attribute.rises_with_age { 1.0 } else { -1.0 }
}

pub fn Scale.staleness(self, value: F64) -> F64 {
  match @shape {
    :straight => @direction() * value
    :exponential => @direction() * value.ln()
  }
}

pub fn Scale.value(self, staleness: F64) -> F64 {
  match @shape {
    :straight => @direction() * staleness
    :exponential => (@direction() * staleness).exp()
  }
}

pub data Model { scale: Scale, comparison: Comparison }

// A reading of 0 is taken to be `undetected`.
fn fit_model(readings: [Measurement], scale: Scale, room: Celsius, undetected: F64 = 0.0) -> Model {
  batches = readings.group_by(reading => reading.batch).map((name, rows) => Batch {
    name,
    samples: rows.map(row => Sample {
      temperature: row.temperature,
      day: row.day,
      staleness: scale.staleness(max(row.value, undetected)),
    }),
  })

  Model { scale, comparison: pooling.compare(batches, room) }
}

// Returns a model for each shape that one attribute's readings leave open: the one that fits
// clearly better, or else both.
pub fn plausible_models(
  readings: [Measurement],
  attribute: Attribute,
  room: Celsius,
) -> List<Model> {
  claim result.size > 0

  straight = fit_model(readings, Scale { attribute, shape: :straight }, room)
  smallest =
    readings.map(reading => reading.value).filter(value => value > 0.0).min() else return [straight]

  // A 0 has no logarithm, but one "not detected" mustn't rule out exponential growth. By the usual
  // laboratory convention, it counts as half of the least that was detected.
  undetected = smallest / 2.0
  exponential = fit_model(readings, Scale { attribute, shape: :exponential }, room, undetected)

  // Scatter in logarithms compares fairly with scatter in values once it's scaled by the values'
  // geometric mean (Box and Cox, 1964).
  mean_log =
    math.sum_of(readings, reading => max(reading.value, undetected).ln()) / F64(readings.size)
  log_scatter = exponential.comparison.scatter
  scaled = Scatter { ..log_scatter, squares: log_scatter.squares * (2.0 * mean_log).exp() }
  if is_clearly_better(straight.comparison.scatter, scaled) { return [straight] }
  if is_clearly_better(scaled, straight.comparison.scatter) { return [exponential] }
  [straight, exponential]
}

fn is_clearly_better(scatter: Scatter, other: Scatter) -> Bool {
  scatter.freedom > 0 and other.squares > significance.tolerated_squares(scatter, level)
}
