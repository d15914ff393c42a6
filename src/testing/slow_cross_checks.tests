// A slow model of the cross-checks' rules in README.md, which uses none of cross_checks.stet.
//
// For boxes in the room, the code works out standard errors. The model forces an oven's line to
// reach the limit just as the life is up, and asks whether that fits significantly worse.

import ../arrhenius { Fit, Sample }
import ../journey { Leg }
import ../significance { Scatter }
import ../trial { Celsius }

pub data Oven { temperature: Celsius, boxes: List<Sample> }

pub fn ovens_of(samples: [Sample]) -> List<Oven> {
  stored = samples.filter(s => s.day > 0.0)
  coolest = stored.map(s => s.temperature).min() else return []
  boxes = stored.filter(s => s.temperature - coolest <= 1)
  temperature = boxes.map(s => s.temperature).max() else panic("the coolest box is among them")
  [Oven { temperature, boxes }] + ovens_of(stored.filter(s => s.temperature > temperature))
}

fn Oven.rate_from(self, start: F64) -> F64 {
  @boxes.sum(s => s.day * (s.staleness - start)) / @boxes.sum(s => s.day * s.day)
}

fn misfit(boxes: [Sample], start: F64, rate: F64) -> F64 {
  boxes.sum(s => (s.staleness - start - rate * s.day).powi(2))
}

fn vertex(parabola: fn(F64) -> F64) -> F64 {
  (parabola(-1.0) - parabola(1.0)) / (2.0 * (parabola(-1.0) - 2.0 * parabola(0.0) + parabola(1.0)))
}

// Returns the p-value for `oven` being past the limit on `day`, by one start for it, the fresh
// boxes and the `others`, and the scatter of all of those.
fn p_past_limit(oven: Oven, limit: F64, day: F64, fresh: [Sample], others: [Oven]) -> F64 {
  start = vertex(tried => squares(oven, oven.rate_from(tried), tried, fresh, others))
  if start + oven.rate_from(start) * day <= limit { return 1.0 }

  forced = vertex(tried => squares(oven, (limit - tried) / day, tried, fresh, others))
  freedom = fresh.size + oven.boxes.size + others.sum(other => other.boxes.size - 1) - 2
  if freedom <= 0 { return 1.0 }
  significance.p_value(
    Scatter {
      squares: squares(oven, (limit - forced) / day, forced, fresh, others),
      freedom: freedom + 1,
    },
    Scatter { squares: squares(oven, oven.rate_from(start), start, fresh, others), freedom },
  )
}

fn squares(oven: Oven, rate: F64, start: F64, fresh: [Sample], others: [Oven]) -> F64 {
  misfit(oven.boxes + fresh, start, rate)
    + others.sum(other => misfit(other.boxes, start, other.rate_from(start)))
}

// Returns the warmest oven that contradicts the fit.
pub fn contradicted_at(found: Fit, limit: F64) -> Celsius? {
  fresh = found.samples.filter(s => s.day == 0.0)
  ovens = ovens_of(found.samples)
  covered = ovens.filter(oven => oven.temperature - found.room <= 5)
  level = 0.001 / F64(covered.size)
  covered.last_where(oven => {
    // A box that's kept warmer than the room is on a journey that doesn't end.
    stay = [Leg { days: 3650, temperature: oven.temperature }; 11]
    day = min(found.cautious_days(limit, stay), 36_525.0)
    others = ovens.filter(other => other.temperature != oven.temperature)
    fails_alone =
      fresh.size + oven.boxes.size >= 5 and p_past_limit(oven, limit, day, fresh, []) < level
    day > 0.0 and (fails_alone or p_past_limit(oven, limit, day, fresh, others) < level)
  })?.temperature
}
