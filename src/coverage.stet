// Finds the batches and attributes that a date says nothing about.

import ./max_oven { Selection }
import ./trial { Attribute, Measurement }

pub data Gap { attribute: Attribute, batch: Text }

spec fn is_covered(rows: [Measurement], attribute: Attribute, batch: Text) -> Bool {
  any row in rows {
    row.attribute == attribute and row.batch == batch and row.day > 0.0
  }
}

spec fn is_in_trial(batch: Text, rows: [Measurement], listed: [Text]) -> Bool {
  listed.has(batch) or any row in rows { row.batch == batch }
}

// Says that the gaps are each attribute of which a batch in the trial has no reading after day 0,
// and no others.
pub spec fn are_gaps_of(found: [Gap], rows: [Measurement], listed: [Text]) -> Bool {
  opaque
  are_real = every gap in found {
    not is_covered(rows, gap.attribute, gap.batch) and is_in_trial(gap.batch, rows, listed)
  }

  are_real and every attribute: Attribute {
    every batch: Text {
      if is_in_trial(batch, rows, listed) {
        is_covered(rows, attribute, batch) or found.has(Gap { attribute, batch })
      }
    }
  }
}

// Returns the gaps by attribute, and then in the order of the selection's batches.
pub fn gaps(selection: Selection) -> List<Gap> {
  claim are_gaps_of(result, selection.kept, selection.batches)

  Attribute.all.flat_map(attribute => gaps_in(selection.kept, selection.batches, attribute))
}

fn gaps_in(rows: [Measurement], batches: [Text], attribute: Attribute) -> List<Gap> {
  claim every gap in result {
    not is_covered(rows, gap.attribute, gap.batch) and batches.has(gap.batch)
  }

  claim every batch in batches {
    is_covered(rows, attribute, batch) or result.has(Gap { attribute, batch })
  }

  stored = rows.filter(row => row.attribute == attribute and row.day > 0.0)
  covered = Set.of(stored.map(row => row.batch))
  batches.filter(batch => not covered.has(batch)).map(batch => Gap { attribute, batch })
}
