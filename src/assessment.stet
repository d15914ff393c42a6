// Works out how long one attribute stays within its limit.

part specs/assessment

import ./arrhenius
import ./line
import ./pooling { Finding, Group }
import ./shape { Model, Scale }
import ./slips
import ./trial { Attribute, Celsius, Measurement }

const min_temperatures = 3

pub type Limit = F64 where 1e-30 <= it <= 1e30, "must be a positive number (1e-30 to 1e30)"

// Days in the room until a limit is reached, or infinity if it never is.
pub type Days = F64 where 0.0 <= it <= line.horizon or it == F64.infinity()

pub data Life {
  scale: Scale,
  is_shape_clear: Bool,  // if not, the other shape is open too, and its life is no shorter
  group: Group,
  likeliest: Days,
  cautious: Days,
}

pub data Assessment {
  attribute: Attribute,
  limit: Limit,
  models: List<Model>,  // each shape that's left open, for all of the batches or else for each
  finding: Finding,
  lives: List<Life>,
} where lives.size > 0

// Why an attribute's measurements can't support a date. A batch is named if it had to stand alone.
pub data Refusal { attribute: Attribute, batch: Text? = none, reason: Reason }

pub type Reason =
  | too_few_temperatures(Int)
  | no_batch_at_three_temperatures
  | slipped(List<Measurement>)
  | too_few_measurements
  | slowed_by_heat
  | refuted_at(Celsius)
  | never_as_warm(leg_number: Int)

pub fn Assessment.worst(self) -> read Life {
  claim every life in @lives { result.cautious <= life.cautious }
  claim any life in @lives { identical(life, result) }

  @lives.min_by(life => life.cautious) else panic("an assessment has a life")
}

pub fn assess(
  measurements: [Measurement],
  attribute: Attribute,
  limit: Limit,
  room: Celsius,
) -> Assessment {
  claim if succeeds { has_three_temperatures(measurements, attribute) }
  claim if succeeds { result.attribute == attribute and result.limit == limit }

  claim if succeeds {
    result.counts_each_reading_once(measurements, room) and result.has_checked_lives()
  }

  claim if succeeds { result.has_open_shapes(measurements, room) }

  // No life comes from readings of which one has slipped.
  claim if succeeds { has_no_slips(measurements, attribute, room) }

  // When both shapes fit, the shorter life is taken.
  claim if succeeds {
    every_fit_lasts(result.models, limit, result.worst().cautious)
  }

  temperatures = storage_temperatures(measurements, attribute)
  if temperatures.size < min_temperatures {
    fail Refusal { attribute, reason: :too_few_temperatures(temperatures.size) }
  }

  if not has_batch_at_three_temperatures(measurements, attribute) {
    fail Refusal { attribute, reason: :no_batch_at_three_temperatures }
  }

  slipped = slips.find(measurements, attribute, room)
  if not slipped.is_empty() { fail Refusal { attribute, reason: :slipped(slipped) } }

  models = shape.plausible_models(measurements, attribute, room)
  if models is [only] and only.comparison.groups.size > 1 {
    // The other batches may have ruled out the very shape that the worst one follows.
    return assess_each_alone(measurements, attribute, limit, room, only.comparison.finding)
  }

  assess_safest(models, limit)
}

fn storage_temperatures(measurements: [Measurement], attribute: Attribute) -> List<Celsius> {
  claim every at in 0..result.size {
    every earlier in 0..at { result[earlier] != result[at] }
  }

  claim every temperature in result {
    any row in measurements { is_stored(row, attribute) and row.temperature == temperature }
  }

  var temperatures = Set<Celsius>()
  for row in measurements {
    if row.attribute == attribute and row.day > 0.0 { temperatures.add(row.temperature) }
  }

  temperatures.keys()
}

// Without such a batch, a difference between batches could pass for an effect of heat.
fn has_batch_at_three_temperatures(measurements: [Measurement], attribute: Attribute) -> Bool {
  claim if result { has_three_temperatures(measurements, attribute) }

  for _, rows in measurements.group_by(row => row.batch) {
    temperatures = storage_temperatures(rows, attribute)
    if temperatures.size >= min_temperatures {
      prove temperatures[0] != temperatures[1]
        and temperatures[0] != temperatures[2]
        and temperatures[1] != temperatures[2]
      return true
    }
  }

  false
}

// Gives each batch the life that it would get alone.
fn assess_each_alone(
  measurements: [Measurement],
  attribute: Attribute,
  limit: Limit,
  room: Celsius,
  finding: Finding,
) -> Assessment {
  proved require finding is not :alike(_)
  claim if succeeds { result.attribute == attribute and result.limit == limit }
  claim if succeeds { result.counts_each_reading_once(measurements, room) }
  claim if succeeds {
    result.has_checked_lives() and result.has_lives_of_its_models()
  }

  claim if succeeds {
    shape.models_by_batch(measurements, attribute, room) returns _
      and identical(
        result.models,
        shape.models_by_batch(measurements, attribute, room).flat_map(own => own.models),
      )
  }

  claim if succeeds {
    every_fit_lasts(result.models, limit, result.worst().cautious)
  }

  batches = shape.models_by_batch(measurements, attribute, room)
  lives = batches.map(own => shortest_life(own.models, limit))
  prove every at, life in lives {
    life.is_among(batches[at].models) and every_fit_lasts(batches[at].models, limit, life.cautious)
  }

  prove every at, life in lives {
    life.group.batch == batches[at].batch
      and life.scale.attribute == attribute
      and life.group.fit.room == room
      and shape.keeps_values(life.scale, measurements)
      and shape.holds_its_own(life.group, measurements, life.scale)
  }

  prove lives.all_distinct(life => life.group.batch)
  prove every row in measurements {
    if row.attribute == attribute {
      any life in lives { life.group.batch == row.batch }
    }
  }

  found = Assessment {
    attribute,
    limit,
    models: batches.flat_map(own => own.models),
    finding,
    lives,
  }

  prove every at in 0..batches.size { found.worst().cautious <= found.lives[at].cautious }
  prove every own in batches { every_fit_lasts(own.models, limit, found.worst().cautious) }
  found
}

fn shortest_life(models: [Model], limit: Limit) -> Life {
  claim if succeeds { result.is_among(models) }
  claim if succeeds {
    is_checked_life(result.cautious, result.group.fit, result.scale, limit)
  }

  claim if succeeds { every_fit_lasts(models, limit, result.cautious) }

  found = assess_safest(models, limit)
  found.worst()
}

// Shapes that can't be told apart in the trial may still part ways far beyond it.
fn assess_safest(models: [Model], limit: Limit) -> Assessment {
  claim if succeeds {
    any model in models { result.is_of(model) }
  }

  claim if succeeds { result.limit == limit and result.has_checked_lives() }
  claim if succeeds {
    identical(result.models, models) and result.has_lives_of_its_models()
  }

  claim if succeeds { every_fit_lasts(models, limit, result.worst().cautious) }

  candidates = models.map(model => assess_model(model, limit, models))
  candidates.min_by(candidate => candidate.worst().cautious) else panic("some shape is plausible")
}

fn assess_model(model: Model, limit: Limit, models: [Model]) -> Assessment {
  claim if succeeds { result.is_of(model) }
  claim if succeeds { result.limit == limit and result.has_checked_lives() }
  claim if succeeds { identical(result.models, models) }

  attribute = model.scale.attribute
  stale = model.scale.staleness(limit)
  lives = model.comparison.groups.map(group => {
    if objection(group.fit) is some(reason) {
      fail Refusal { attribute, batch: group.batch, reason }
    }

    cautious = group.fit.cautious_days(stale)
    if group.fit.refuted_at(stale, cautious) is some(stored) {
      fail Refusal { attribute, batch: group.batch, reason: :refuted_at(stored) }
    }

    Life {
      scale: model.scale,
      is_shape_clear: models.size == 1,
      group,
      likeliest: group.fit.likeliest_days(stale),
      cautious,
    }
  })

  Assessment { attribute, limit, models, finding: model.comparison.finding, lives }
}

// Returns why a fit can't be extrapolated, if it can't.
fn objection(fit: arrhenius.Fit) -> Reason? {
  claim if result is none { can_be_extrapolated(fit) }

  temperatures = arrhenius.storage_temperatures(fit.samples).size
  if temperatures < min_temperatures { return :too_few_temperatures(temperatures) }
  if fit.scatter.freedom <= 0 { return :too_few_measurements }
  if fit.is_slowed_by_heat() { :slowed_by_heat } else { none }
}
