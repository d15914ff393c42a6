// Straight lines fitted by least squares, and where they reach a limit.

import math
import ./search

// A limit that isn't reached in this many days, which is 100 years, counts as never reached.
pub const horizon = 36_525.0

// Scatter below this share of the values is rounding, and mustn't decide a significance test.
pub const resolution = 1e-9

pub data Point { x: F64, y: F64 }

pub type Line {
  pub readonly slope: F64,
  pub readonly squares: F64,  // the sum of squared residuals
  center: Point,
  count: F64,
  x_spread: F64,  // the sum of squared distances from the center, in x
}

// Measures from the first item, so that the mean of equal numbers is exact.
fn mean(points: [Point], coordinate: fn(Point) -> F64) -> F64 {
  first = coordinate(points[0])
  first + math.sum_of(points, point => coordinate(point) - first) / F64(points.size)
}

pub fn Line.fit(points: [Point]) -> Line {
  require points.size > 0

  center = Point { x: mean(points, p => p.x), y: mean(points, p => p.y) }
  x_spread = math.sum_of(points, p => (p.x - center.x).powi(2))
  covariation = math.sum_of(points, p => (p.x - center.x) * (p.y - center.y))
  slope = if x_spread == 0.0 { 0.0 } else { covariation / x_spread }
  squares = math.sum_of(points, p => (p.y - center.y - slope * (p.x - center.x)).powi(2))
  rounding = math.sum_of(points, p => (p.y * resolution).powi(2))
  Line { slope, squares: max(squares, rounding), center, count: F64(points.size), x_spread }
}

// Returns the line through all of the points that these lines were fitted to.
pub fn Line.join(parts: [Line]) -> Line {
  require parts.size > 0

  count = math.sum_of(parts, p => p.count)
  first = parts[0].center
  center = Point {
    x: first.x + math.sum_of(parts, p => p.count * (p.center.x - first.x)) / count,
    y: first.y + math.sum_of(parts, p => p.count * (p.center.y - first.y)) / count,
  }

  x_spread = math.sum_of(parts, p => p.x_spread + p.count * (p.center.x - center.x).powi(2))
  covariation = math.sum_of(parts, p => {
    p.slope * p.x_spread + p.count * (p.center.x - center.x) * (p.center.y - center.y)
  })

  slope = if x_spread == 0.0 { 0.0 } else { covariation / x_spread }
  squares = math.sum_of(parts, p => {
    offset = p.center.y - center.y - slope * (p.center.x - center.x)
    p.squares + p.x_spread * (p.slope - slope).powi(2) + p.count * offset.powi(2)
  })

  Line { slope, squares, center, count, x_spread }
}

// Returns the line through the same points, with each x multiplied by `factor`.
pub fn Line.stretched(self, factor: F64) -> Line {
  Line {
    ..self,
    slope: @slope / factor,
    center: Point { x: @center.x * factor, y: @center.y },
    x_spread: @x_spread * factor * factor,
  }
}

pub fn Line.at(self, x: F64) -> F64 { @center.y + @slope * (x - @center.x) }

// Returns the highest value at `x` of any line whose sum of squares is within `slack` of this
// one's. That is the usual upper confidence band.
fn Line.highest_at(self, x: F64, slack: F64) -> F64 {
  // Points that all have one x allow any slope.
  if @x_spread == 0.0 { return F64.infinity() }
  @at(x) + (slack * (1.0 / @count + (x - @center.x).powi(2) / @x_spread)).sqrt()
}

// Returns the first x from 0 on at which a line within `slack` has risen to `limit`, or infinity if
// that's beyond the horizon.
pub fn Line.first_reaches(self, limit: F64, slack: F64) -> F64 {
  require slack >= 0.0

  @first_day_at(limit, slack, day => day)
}

// The same, in days, where x rises from 0 as `x_on(day)`. The horizon is on the days, and not on x.
pub fn Line.first_day_at(self, limit: F64, slack: F64, x_on: fn(F64) -> F64) -> F64 {
  require slack >= 0.0

  if @highest_at(0.0, slack) >= limit { return 0.0 }

  // The band is convex, so if it starts under the limit, it crosses at most once.
  if @highest_at(x_on(horizon), slack) < limit { return F64.infinity() }
  search.edge(0.0, horizon, day => @highest_at(x_on(day), slack) < limit)
}
