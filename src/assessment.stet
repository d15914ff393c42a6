// Works out how long one attribute stays within its limit.

part specs/assessment, proofs/assessment

import ./arrhenius
import ./cross_checks
import ./line
import ./pooling { Finding, Group }
import ./shape { Cohort, Model, OpenFit, Scale }
import ./slips
import ./trial { Attribute, Celsius, Measurement }

const min_temperatures = 3

pub type Limit = F64 where 1e-30 <= it <= 1e30, "must be a positive number (1e-30 to 1e30)"

// Days in the room until a limit is reached, or infinity if it never is.
pub type Days = F64 where 0.0 <= it <= line.horizon or it == F64.infinity()

pub data Life {
  scale: Scale,
  is_shape_clear: Bool,  // if not, the other shape is open too, and its life is no shorter
  group: Group,
  likeliest: Days,
  cautious: Days,
}

pub data Assessment {
  attribute: Attribute,
  limit: Limit,
  open_fits: List<OpenFit>,  // each of these bounds the date, whether or not it's reported
  finding: Finding,
  lives: List<Life>,  // in the safer shape: one for pooled batches, or else one for each
} where lives.size > 0

// Why an attribute's measurements can't support a date. A batch is named if it had to stand alone.
pub data Refusal { attribute: Attribute, batch: Text? = none, reason: Reason }

pub type Reason =
  | too_few_temperatures(Int)
  | no_batch_at_three_temperatures
  | slipped(List<Measurement>)
  | too_few_measurements
  | slowed_by_heat
  | refuted_at(Celsius)
  | never_as_warm(leg_number: Int)

pub fn assess(
  measurements: [Measurement],
  attribute: Attribute,
  limit: Limit,
  room: Celsius,
) -> Assessment {
  claim if succeeds { has_three_temperatures(measurements, attribute) }
  claim if succeeds { result.attribute == attribute and result.limit == limit }

  claim if succeeds {
    result.counts_each_reading_once(measurements, room) and result.has_checked_lives()
  }

  claim if succeeds {
    result.keeps_every_open_fit(measurements, room) and result.reports_only_open_fits()
  }

  // No life comes from readings of which one has slipped.
  claim if succeeds { has_no_slips(measurements, attribute, room) }

  // When both shapes fit, the shorter life is taken.
  claim if succeeds {
    every_fit_lasts(result.open_fits, limit, result.worst().cautious)
  }

  temperatures = temperatures_measured_at(measurements, attribute)
  if temperatures.size < min_temperatures {
    fail Refusal { attribute, reason: :too_few_temperatures(temperatures.size) }
  }

  if not has_batch_at_three_temperatures(measurements, attribute) {
    fail Refusal { attribute, reason: :no_batch_at_three_temperatures }
  }

  slipped = slips.find(measurements, attribute, room)
  if not slipped.is_empty() { fail Refusal { attribute, reason: :slipped(slipped) } }

  cohorts = shape.cohorts(measurements, attribute, room)
  outlooks = cohorts.map(cohort => safest_outlook(cohort, limit))
  found = Assessment {
    attribute,
    limit,
    open_fits: shape.open_fits(cohorts),
    finding: outlooks[0].finding,  // one comparison of the batches is behind every cohort
    lives: outlooks.flat_map(outlook => outlook.lives),
  }

  proof joining_counts_each_reading_once(found, cohorts, outlooks, measurements, room)
  proof joining_keeps_the_bounds(found, cohorts, outlooks)
  found
}

pub fn Assessment.worst(self) -> read Life {
  claim every life in @lives { result.cautious <= life.cautious }
  claim any life in @lives { identical(life, result) }

  @lives.min_by(life => life.cautious) else panic("an assessment has a life")
}

// A cohort's lives in one shape.
data Outlook { finding: Finding, lives: List<Life> }

fn Outlook.days(self) -> Days {
  claim every life in @lives { result <= life.cautious }
  claim any life in @lives { life.cautious == result }

  @lives.map(life => life.cautious).min() else panic("a model has a fit")
}

// Shapes that can't be told apart in the trial may still part ways far beyond it.
fn safest_outlook(cohort: Cohort, limit: Limit) -> Outlook {
  claim if succeeds {
    result.takes_one_shape_of(cohort) and result.is_cautious_for(cohort, limit)
  }

  is_shape_clear = cohort.models.size == 1
  outlooks = cohort.models.map(model => Outlook {
    finding: cohort.split_by else model.comparison.finding,
    lives: model.comparison.groups.map(group => life_of(group, model.scale, limit, is_shape_clear)),
  })

  outlooks.min_by(outlook => outlook.days()) else panic("some shape is plausible")
}

// Refuses a fit that can't be extrapolated, or whose life the boxes near the room contradict.
fn life_of(group: Group, scale: Scale, limit: Limit, is_shape_clear: Bool) -> Life {
  claim if succeeds {
    identical(result.group, group) and identical(result.scale, scale)
  }

  claim if succeeds { is_checked_life(result.cautious, group.fit, scale, limit) }

  attribute = scale.attribute
  if reason_not_to_extrapolate(group.fit) is some(reason) {
    fail Refusal { attribute, batch: group.batch, reason }
  }

  stale = scale.staleness(limit)
  cautious = group.fit.cautious_days(stale)
  if cross_checks.refuted_at(group.fit, stale, cautious) is some(stored) {
    fail Refusal { attribute, batch: group.batch, reason: :refuted_at(stored) }
  }

  Life { scale, is_shape_clear, group, likeliest: group.fit.likeliest_days(stale), cautious }
}

// Returns why a fit can't be extrapolated, if it can't.
fn reason_not_to_extrapolate(fit: arrhenius.Fit) -> Reason? {
  claim if result is none { can_be_extrapolated(fit) }

  temperatures = arrhenius.storage_temperatures(fit.samples).size
  if temperatures < min_temperatures { return :too_few_temperatures(temperatures) }
  if fit.scatter.freedom <= 0 { return :too_few_measurements }
  if cross_checks.is_slowed_by_heat(fit) { :slowed_by_heat } else { none }
}

fn temperatures_measured_at(measurements: [Measurement], attribute: Attribute) -> List<Celsius> {
  claim every at in 0..result.size {
    every earlier in 0..at { result[earlier] != result[at] }
  }

  claim every temperature in result {
    any row in measurements { is_stored(row, attribute) and row.temperature == temperature }
  }

  var temperatures = Set<Celsius>()
  for row in measurements {
    if row.attribute == attribute and row.day > 0.0 { temperatures.add(row.temperature) }
  }

  temperatures.keys()
}

// Without such a batch, a difference between batches could pass for an effect of heat.
fn has_batch_at_three_temperatures(measurements: [Measurement], attribute: Attribute) -> Bool {
  claim if result { has_three_temperatures(measurements, attribute) }

  for _, rows in measurements.group_by(row => row.batch) {
    temperatures = temperatures_measured_at(rows, attribute)
    if temperatures.size >= min_temperatures {
      prove temperatures[0] != temperatures[1]
        and temperatures[0] != temperatures[2]
        and temperatures[1] != temperatures[2]
      return true
    }
  }

  false
}
