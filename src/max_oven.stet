// Sets aside the readings from ovens that were too hot to say anything about a shelf.

import ./trial { Celsius, Measurement }

pub data Ignored { count: Int, above: Celsius }

// All that's known of a trial from here on. It has nothing that an ignored reading measured.
pub data Selection {
  kept: List<Measurement>,
  batches: List<Text>,  // every batch in the file, even one with no reading that's kept
  ignored: Ignored?,    // none if no maximum was given
}

// A box that's measured on day 0 never went into the oven that it's listed under.
fn is_kept(row: Measurement, maximum: Celsius?) -> Bool {
  warmest = maximum else return true
  row.day == 0.0 or row.temperature <= warmest
}

// Orders the batches by their first row that's kept, or by their first of all if none is.
fn batch_names(rows: [Measurement], maximum: Celsius?) -> List<Text> {
  with_kept_rows = Set.of(rows.filter(row => is_kept(row, maximum)).map(row => row.batch))
  placing = rows.filter(row => is_kept(row, maximum) or not with_kept_rows.has(row.batch))
  Set.of(placing.map(row => row.batch)).keys()
}

pub fn select(take rows: List<Measurement>, maximum: Celsius?) -> Selection {
  batches = batch_names(rows, maximum)
  count = rows.count(row => not is_kept(row, maximum))
  rows.retain(row => is_kept(row, maximum))
  Selection { kept: rows, batches, ignored: maximum.map(above => Ignored { count, above }) }
}
