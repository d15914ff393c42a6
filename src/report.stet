// Puts a shelf life, or the reasons that there is none, into words.

import printf
import ./assessment { Refusal }
import ./shelf_life { NoDate, ShelfLife }
import ./trial { Celsius }

fn degrees(temperature: Celsius) -> Text { "{temperature.text().without_trailing_zeros()} °C" }

pub fn describe(life: ShelfLife, room: Celsius) -> Text {
  cause = subject(life.limiting.scale.attribute, life.limiting.worst().group.batch)
  "Shelf life at {degrees(room)}: {life.days.with_noun("day", "days")}\nLimited by: {cause}\n"
}

fn subject(attribute: trial.Attribute, batch: Text?) -> Text {
  name = batch else return attribute.name
  "{attribute.name} in batch {printf.replace_control_chars(name)}"
}

pub fn explain(no_date: NoDate) -> Text {
  match no_date {
    :refused(refusals) => refusals.map(refusal => "No date: {objection(refusal)}.").join("\n")
    :no_limit_reached =>
      "No date: nothing reaches its limit in 100 years, so check the limits and the measurements."
  }
}

fn objection(refusal: Refusal) -> Text {
  problem = match refusal.reason {
    :too_few_temperatures(count) =>
      "was measured after day 0 at {count.with_noun("temperature", "temperatures")}, and needs 3"
    :too_few_measurements => "needs at least 4 measurements"
    :slowed_by_heat => "stales more slowly when it's warmer, so heat doesn't predict it"
  }

  pooling = if refusal.batch is none { "" } else { " (the batch isn't pooled with others)" }
  "{subject(refusal.attribute, refusal.batch)} {problem}{pooling}"
}
