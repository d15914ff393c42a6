// Finds the batches and attributes that a date says nothing about.

import ./trial { Attribute, Measurement }

pub data Gap { attribute: Attribute, batch: Text }

spec fn is_covered(rows: [Measurement], attribute: Attribute, batch: Text) -> Bool {
  any row in rows {
    row.attribute == attribute and row.batch == batch and row.day > 0.0
  }
}

// Says that the gaps are each attribute of which a batch in the file has no reading after day 0,
// and no others.
pub spec fn are_gaps_of(found: [Gap], rows: [Measurement]) -> Bool {
  opaque
  are_real = every gap in found {
    not is_covered(rows, gap.attribute, gap.batch) and any row in rows { row.batch == gap.batch }
  }

  are_real and every row in rows {
    every attribute: Attribute {
      is_covered(rows, attribute, row.batch) or found.has(Gap { attribute, batch: row.batch })
    }
  }
}

// Returns the gaps by attribute, and then by each batch's first row.
pub fn gaps(measurements: [Measurement]) -> List<Gap> {
  claim are_gaps_of(result, measurements)

  Attribute.all.flat_map(attribute => gaps_in(measurements, attribute))
}

fn gaps_in(rows: [Measurement], attribute: Attribute) -> List<Gap> {
  claim every gap in result {
    not is_covered(rows, gap.attribute, gap.batch) and any row in rows { row.batch == gap.batch }
  }

  claim every row in rows {
    is_covered(rows, attribute, row.batch) or result.has(Gap { attribute, batch: row.batch })
  }

  stored = rows.filter(row => row.attribute == attribute and row.day > 0.0)
  covered = Set.of(stored.map(row => row.batch))
  batches = Set.of(rows.map(row => row.batch)).keys()
  batches.filter(batch => not covered.has(batch)).map(batch => Gap { attribute, batch })
}
