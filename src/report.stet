// Puts a shelf life, or the reasons that there is none, into words.

import printf
import unicode
import ./arrhenius
import ./assessment { Assessment, Days, Refusal }
import ./coverage { Gap }
import ./journey { Arrival }
import ./max_oven { Ignored }
import ./shape { Scale }
import ./shelf_life { NoDate, ShelfLife }
import ./shipping { ShippedLife }
import ./trial { Attribute, Celsius, Measurement }

// The date, the attribute that set it, and its worst batch unless they were pooled.
spec fn headline(life: ShelfLife, room: Celsius) -> Text {
  plural = if life.days == 1 { "" } else { "s" }
  batch = if life.limiting.worst().group.batch is some(name) {
    " in batch {printf.replace_control_chars(name)}"
  } else {
    ""
  }

  "Shelf life at {degrees(room)}: {life.days} day{plural}\n"
    + "Limited by: {life.limiting.attribute.name}{batch}\n"
}

fn gap_lines(gaps: [Gap]) -> Text {
  gaps.map(gap => "Not covered: {subject(gap.attribute, gap.batch)}\n").join("")
}

// How many readings were ignored, and above what temperature, if a maximum was given.
spec fn disclosure(ignored: Ignored?) -> Text {
  hot = ignored else return ""
  plural = if hot.count == 1 { "" } else { "s" }
  "Ignored: {hot.count} reading{plural} stored above {degrees(hot.above)}\n"
}

fn ignored_line(ignored: Ignored?) -> Text {
  hot = ignored else return ""
  "Ignored: {with_unit(hot.count, "reading")} stored above {degrees(hot.above)}\n"
}

pub fn describe(life: ShelfLife, room: Celsius, ignored: Ignored? = none) -> Text {
  claim result.starts_with(headline(life, room) + gap_lines(life.gaps) + disclosure(ignored) + "\n")

  """
    Shelf life at {degrees(room)}: {with_unit(life.days, "day")}
    Limited by: {subject(life.limiting.attribute, life.limiting.worst().group.batch)}
    {gap_lines(life.gaps)}{ignored_line(ignored)}
    Days to each limit, with 95% confidence
    {room_tables(life.assessments, room)}
    """
}

spec fn journey_headline(life: ShippedLife, room: Celsius) -> Text {
  plural = if life.days == 1 { "" } else { "s" }
  batch = if life.limiting.batch is some(name) {
    " in batch {printf.replace_control_chars(name)}"
  } else {
    ""
  }

  "Shelf life with the journey, then at {degrees(room)}: {life.days} day{plural}\n"
    + "Limited by: {life.limiting.attribute.name}{batch}\n"
}

pub fn describe_journey(
  life: ShippedLife,
  in_room: ShelfLife,
  room: Celsius,
  ignored: Ignored?,
) -> Text {
  claim result.starts_with(
    journey_headline(life, room)
      + gap_lines(in_room.gaps)
      + "Left on arrival: {remainder(life.journey.arrival(life.days))}\n"
      + disclosure(ignored)
      + "\n"
  )

  """
    Shelf life with the journey, then at {degrees(room)}: {with_unit(life.days, "day")}
    Limited by: {subject(life.limiting.attribute, life.limiting.batch)}
    {gap_lines(in_room.gaps)}Left on arrival: {remainder(life.journey.arrival(life.days))}
    {ignored_line(ignored)}
    Days to each limit, if the journey ended after each leg
    {leg_table(life, room)}
    Days to each limit without the journey, with 95% confidence
    {room_tables(in_room.assessments, room)}
    """
}

// `with_noun` would put a comma in the number, which a script may be reading.
fn with_unit(count: Int, unit: Str) -> Text {
  if count == 1 { "{count} {unit}" } else { "{count} {unit}s" }
}

fn remainder(arrival: Arrival) -> Text {
  match arrival {
    :left(days) => with_unit(days, "day")
    :runs_out(leg_number) => "none, it runs out in leg {leg_number}"
  }
}

fn leg_table(life: ShippedLife, room: Celsius) -> Text {
  var header: List<Text> = ["leg", "days", "counted at"]
  for attribute in Attribute.all { header.push(attribute.name) }

  var rows: List<List<Text>> = [header]
  for at, leg in life.journey.legs {
    var row: List<Text> = ["{at + 1}", "{leg.days}", degrees(leg.counted_at(room))]
    for attribute in Attribute.all { row.push(day_count(life.after(at + 1, attribute))) }
    rows.push(row)
  }

  unicode.format_table(rows, List.filled(header.size, unicode.Align.right))
}

fn room_tables(assessments: [Assessment], room: Celsius) -> Text {
  """
    {attribute_table(assessments)}
    Fits at {degrees(room)}
    {fit_table(assessments, room)}
    Rates per day in storage
    {rate_table(assessments)}
    """
}

fn attribute_table(assessments: [Assessment]) -> Text {
  var rows: List<List<Text>> = [["attribute", "limit", "days", "change", "batches"]]
  for found in assessments {
    bound = if found.attribute.rises_with_age { "at most" } else { "at least" }
    worst = found.worst()
    doubt = if worst.is_shape_clear { "" } else { " (both fit; this is safer)" }
    rows.push([
      found.attribute.name,
      "{bound} {found.limit}",
      day_count(worst.cautious),
      "{worst.scale.shape.name}{doubt}",
      batch_finding(found),
    ])
  }

  unicode.format_table(rows, [:left, :left, :right])
}

fn batch_finding(found: Assessment) -> Text {
  match found.finding {
    :alike(p_value) => "pooled (p = {p_value.to_fixed(3)})"
    :different(p_value) if p_value < 0.001 => "differ (p < 0.001)"
    :different(p_value) => "differ (p = {p_value.to_fixed(3)})"
    :untested if found.lives.size == 1 => "only one"
    :untested => "too little data to compare"
  }
}

fn fit_table(assessments: [Assessment], room: Celsius) -> Text {
  var rows: List<List<Text>> = [
    ["attribute", "batch", "start", "per day", "Ea kJ/mol", "likeliest days", "cautious days"],
  ]

  for found in assessments {
    for life in found.lives {
      fit = life.group.fit
      rows.push([
        found.attribute.name,
        life.group.batch else "(all)",
        three_figures(life.scale.value(fit.line.at(0.0))),
        rate(fit.rate_at(room), life.scale),
        fit.energy.to_fixed(1),
        day_count(life.likeliest),
        day_count(life.cautious),
      ])
    }
  }

  unicode.format_table(rows, [:left, :left, :right, :right, :right, :right, :right])
}

fn rate_table(assessments: [Assessment]) -> Text {
  var rows: List<List<Text>> = [["attribute", "batch", "stored at", "measured", "Arrhenius"]]
  for found in assessments {
    for life in found.lives {
      fit = life.group.fit
      for temperature in arrhenius.storage_temperatures(fit.samples) {
        rows.push([
          found.attribute.name,
          life.group.batch else "(all)",
          degrees(temperature),
          rate(fit.measured_rate_at(temperature), life.scale),
          rate(fit.rate_at(temperature), life.scale),
        ])
      }
    }
  }

  unicode.format_table(rows, [:left, :left, :right, :right, :right])
}

fn degrees(temperature: Celsius) -> Text { "{temperature.text().without_trailing_zeros()} °C" }

fn day_count(days: Days) -> Text {
  if shelf_life.whole_days(days) is some(whole) { "{whole}" } else { "not reached" }
}

// Shows a rise in staleness per day as a change in the attribute itself.
fn rate(staling: F64, scale: Scale) -> Text {
  change = scale.direction() * staling
  sign = if change > 0.0 { "+" } else { "" }
  match scale.shape {
    :straight => "{sign}{three_figures(change)}"
    :exponential => "{sign}{three_figures(100.0 * change)}%"
  }
}

// Shows at least three significant figures, as far as the 100 places that `to_fixed` allows.
fn three_figures(number: F64) -> Text {
  if number == 0.0 { return "0" }
  number.to_fixed((2.0 - number.abs().log10().floor()).to_int_clamped(0, 100))
}

fn subject(attribute: Attribute, batch: Text?) -> Text {
  name = batch else return attribute.name
  "{attribute.name} in batch {printf.replace_control_chars(name)}"
}

pub fn explain(no_date: NoDate, ignored: Ignored? = none) -> Text {
  reasons = match no_date {
    :refused(refusals) => refusals
      .flat_map(refusal => reasons_in_words(refusal))
      .map(why => "No date: {why}.")
      .join("\n")
    :no_limit_reached =>
      "No date: nothing reaches its limit in 100 years, so check the limits and the measurements."
  }

  "{reasons}\n{ignored_line(ignored)}".trim_suffix("\n")
}

fn slip(row: Measurement) -> Text {
  "line {row.line}: {subject(row.attribute, row.batch)} looks like a slipped decimal point"
}

fn reasons_in_words(refusal: Refusal) -> List<Text> {
  problem = match refusal.reason {
    :too_few_temperatures(count) =>
      "was measured after day 0 at {count.with_noun("temperature", "temperatures")}, and needs 3"
    :no_batch_at_three_temperatures =>
      "has no batch that was measured after day 0 at 3 temperatures"
    :slipped(rows) => return rows.map(row => slip(row))
    :too_few_measurements => "needs at least 4 measurements"
    :slowed_by_heat => "stales more slowly when it's warmer, so heat doesn't predict it"
    :refuted_at(stored) =>
      "stales faster at {degrees(stored)} than the fit allows, so heat doesn't predict it"
    :never_as_warm(leg_number) => "was never stored as warm as leg {leg_number}"
  }

  pooling = if refusal.batch is none { "" } else { " (the batch isn't pooled with others)" }
  ["{subject(refusal.attribute, refusal.batch)} {problem}{pooling}"]
}
