// Sets aside the readings from ovens that were too hot to say anything about a shelf.

part proofs/max_oven

import ./trial { Celsius, Measurement }

pub data Ignored { count: Int, above: Celsius }

// All that's known of a trial from here on. It has nothing that an ignored reading measured.
pub type Selection {
  pub readonly kept: List<Measurement>,
  // every batch in the file, even one with no reading that's kept
  pub readonly batches: List<Text>,
  pub readonly ignored: Ignored?,  // none if no maximum was given
}
  claim every row in @kept { @batches.has(row.batch) }

spec fn is_ignored(row: Measurement, maximum: Celsius?) -> Bool {
  maximum is some(above) and row.day > 0.0 and row.temperature > above
}

// A box that's measured on day 0 never went into the oven that it's listed under.
fn is_kept(row: Measurement, maximum: Celsius?) -> Bool {
  warmest = maximum else return true
  row.day == 0.0 or row.temperature <= warmest
}

// All that `batch_names` is shown of a row. Since it can't see the value, the proof that ignored
// values change nothing needn't look inside it.
data Verdict { batch: Text, is_kept: Bool }

fn verdicts(rows: [Measurement], maximum: Celsius?) -> List<Verdict> {
  rows.map(row => Verdict { batch: row.batch, is_kept: is_kept(row, maximum) })
}

// Orders the batches by their first row that's kept, or by their first of all if none is.
fn batch_names(rows: [Verdict]) -> List<Text> {
  claim every row in rows { result.has(row.batch) }
  claim every batch in result {
    any row in rows { row.batch == batch }
  }

  with_kept_rows = Set.of(rows.filter(row => row.is_kept).map(row => row.batch))
  placing = rows.filter(row => row.is_kept or not with_kept_rows.has(row.batch))
  prove every row in rows {
    any placed in placing { placed.batch == row.batch }
  }

  Set.of(placing.map(row => row.batch)).keys()
}

pub fn select(take rows: List<Measurement>, maximum: Celsius?) -> Selection {
  // Every other reading is kept as it was, in order.
  claim identical(result.kept, (old rows).filter(row => not is_ignored(row, maximum)))

  // Given a maximum, each reading that's left out is counted.
  claim (result.ignored is none) == (maximum is none)
  claim if result.ignored is some(hot) {
    maximum == hot.above and hot.count == (old rows).count(row => is_ignored(row, maximum))
  }

  // No batch is forgotten, and none is made up.
  claim every row in old rows { result.batches.has(row.batch) }
  claim every batch in result.batches {
    any row in old rows { row.batch == batch }
  }

  batches = batch_names(verdicts(rows, maximum))
  count = rows.count(row => not is_kept(row, maximum))
  rows.retain(row => is_kept(row, maximum))
  Selection { kept: rows, batches, ignored: maximum.map(above => Ignored { count, above }) }
}
