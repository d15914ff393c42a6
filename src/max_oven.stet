// Sets aside the readings from ovens that were too hot to say anything about a shelf.

import ./trial { Celsius, Measurement }

pub data Ignored { count: Int, above: Celsius }

// All that's known of a trial from here on. It has nothing that an ignored reading measured.
pub data Selection {
  kept: List<Measurement>,
  ignored: Ignored?,  // none if no maximum was given
}

// A box that's measured on day 0 never went into the oven that it's listed under.
fn is_too_hot(row: Measurement, maximum: Celsius) -> Bool {
  row.day > 0.0 and row.temperature > maximum
}

pub fn select(take rows: List<Measurement>, maximum: Celsius?) -> Selection {
  above = maximum else return Selection { kept: rows, ignored: none }
  count = rows.count(row => is_too_hot(row, above))
  rows.retain(row => not is_too_hot(row, above))
  Selection { kept: rows, ignored: Ignored { count, above } }
}
