// Finds readings that look as if their decimal point slipped by one place.

import ./arrhenius { Fit }
import ./shape { Scale }
import ./trial { Attribute, Celsius, Measurement }

const min_readings = 8

// Moving the point has to leave less than this share of one fit's sum of squares.
const clear_share = 0.1

// Distances that differ by less than this share are tied, since a fit is only found to about 1e-8.
const tie_margin = 1e-6

// One batch's own fit, in one shape.
data Curve { scale: Scale, fit: Fit }

// Returns the position of the first reading that's farthest from the curve.
fn Curve.suspect(self) -> Int {
  distances = @fit.samples.map(s => (s.staleness - @fit.staleness_at(s.temperature, s.day)).abs())
  farthest = distances.max() else panic("a fit has samples")
  distances.find_where(distance => distance >= farthest * (1.0 - tie_margin))
    else panic("one of them is the farthest")
}

// Returns the sum of squares of a new fit, in which the reading at `at` is `value`. The scale is
// kept, and with it what a 0 counts as.
fn Curve.squares_with(self, at: Int, value: F64) -> F64 {
  var samples = copy @fit.samples
  samples[at].staleness = @scale.staleness(value)
  arrhenius.fit(samples, @fit.room).scatter.squares
}

fn fits_far_better(curves: [Curve], at: Int, value: F64) -> Bool {
  var is_clear = false
  for curve in curves {
    squares = curve.squares_with(at, value)
    if squares >= curve.fit.scatter.squares { return false }
    if squares < clear_share * curve.fit.scatter.squares { is_clear = true }
  }

  is_clear
}

fn has_slipped(curves: [Curve], at: Int, value: F64) -> Bool {
  value > 0.0 and [value * 10.0, value / 10.0].any(meant => fits_far_better(curves, at, meant))
}

fn find_in_batch(rows: [Measurement], scales: [Scale], room: Celsius) -> List<Measurement> {
  if rows.size < min_readings { return [] }
  curves =
    scales.map(scale => Curve { scale, fit: arrhenius.fit(shape.to_samples(rows, scale), room) })
  suspects = Set.of(curves.map(curve => curve.suspect())).keys()
  suspects.filter(at => has_slipped(curves, at, rows[at].value)).map(at => rows[at])
}

// Returns the attribute's slipped readings, in the file's order.
pub fn find(measurements: [Measurement], attribute: Attribute, room: Celsius) -> List<Measurement> {
  logarithmic = shape.exponential_scale(measurements, attribute) else return []
  scales = [logarithmic, Scale { attribute, shape: :straight }]
  batches = measurements.filter(row => row.attribute == attribute).group_by(row => row.batch)
  batches.values().flat_map(rows => find_in_batch(rows, scales, room)).sorted_by(row => row.line)
}
