// Decides whether batches stale alike, so that they can be treated as one.

import ./arrhenius { Fit, Sample }
import ./leave_out
import ./significance { Scatter }
import ./trial { Celsius }

// ICH Q1E sets this high, since a small trial can easily miss a real difference.
const level = 0.25

// This is strict, since every batch is tested against it.
const outlier_level = 0.001

pub data Batch { name: Text, samples: List<Sample> }

// Measurements that are fitted together: one named batch, or else all of them.
pub data Group { batch: Text?, fit: Fit }

pub type Finding =
  | alike(p_value: F64)
  | different(p_value: F64)
  | untested  // there is one batch, or too little data to compare them

pub data Comparison {
  finding: Finding,
  groups: List<Group>,
  batch_fits: List<Fit>,  // each batch's own, whether or not it's pooled
  scatter: Scatter,       // what those leave unexplained
}

// Says that a pooled fit passed both tests, against the scatter of the batches' own fits.
pub spec fn Comparison.pools_only_if_alike(self) -> Bool {
  opaque
  if @finding is :alike(p_value) {
    @groups is [all]
      and identical(@scatter.squares, @batch_fits.sum(own => own.scatter.squares))
      and @scatter.freedom == @batch_fits.sum(own => own.scatter.freedom)
      and significance.p_value(all.fit.scatter, @scatter) returns _
      and 0.25 <= p_value
      and p_value == significance.p_value(all.fit.scatter, @scatter)
      and outlier_p_values(all.fit, @batch_fits, @scatter) returns _
      and every own in outlier_p_values(all.fit, @batch_fits, @scatter) { own >= 0.001 }
  } else {
    true
  }
}

fn judge(pooled: Fit, batch_fits: [Fit], apart: Scatter) -> Finding {
  if not (0 < apart.freedom < pooled.scatter.freedom) { return :untested }
  p_value = significance.p_value(pooled.scatter, apart)
  if not (p_value >= level) { return :different(p_value) }

  // That test averages over the batches, so enough good ones would hide a bad one from it.
  for own_p_value in outlier_p_values(pooled, batch_fits, apart) {
    if not (own_p_value >= outlier_level) { return :different(own_p_value) }
  }

  :alike(p_value)
}

// Returns, for each batch, the probability that noise alone would put it this far from the others.
// Its distance from the pooled fit wouldn't do, since that bends to meet a batch that had a
// temperature to itself.
fn outlier_p_values(pooled: Fit, batch_fits: [Fit], apart: Scatter) -> List<F64> {
  claim result.size == batch_fits.size

  others = leave_out.squares_without_each(batch_fits.map(own => own.samples), pooled.room)
  List.filled_by(batch_fits.size, at => {
    own = batch_fits[at]
    cost = pooled.scatter.squares - others[at] - own.scatter.squares
    parameters = own.samples.size - own.scatter.freedom
    joined = Scatter { squares: apart.squares + cost, freedom: apart.freedom + parameters }
    significance.p_value(joined, apart)
  })
}

// Tests one start, rate and energy for all batches against a set for each.
pub fn compare(batches: [Batch], room: Celsius) -> Comparison {
  claim every group in result.groups { group.fit.room == room }
  claim result.batch_fits.size == batches.size
    and every at, batch in batches { identical(result.batch_fits[at].samples, batch.samples) }

  // Every batch keeps a fit of its own, unless a test found no significant difference.
  claim if result.finding is :alike(p_value) {
    p_value >= 0.25
  } else {
    result.groups.size == batches.size and every at, batch in batches {
      result.groups[at].batch == batch.name
        and identical(result.groups[at].fit.samples, batch.samples)
    }
  }

  // A pooled fit has every sample.
  claim if result.finding is :alike(_) {
    batches.size != 1
      and result.groups is [all]
      and all.batch is none
      and identical(all.fit.samples, batches.flat_map(batch => batch.samples))
  }

  claim result.pools_only_if_alike()

  separate =
    batches.map(batch => Group { batch: batch.name, fit: arrhenius.fit(batch.samples, room) })
  batch_fits = separate.map(group => group.fit)
  scatter = Scatter {
    squares: batch_fits.sum(own => own.scatter.squares),
    freedom: batch_fits.sum(own => own.scatter.freedom),
  }

  // A lone batch's pooled fit would only be its own again.
  if batches.size == 1 {
    return Comparison { finding: :untested, groups: separate, batch_fits, scatter }
  }

  pooled = Group { batch: none, fit: arrhenius.fit(batches.flat_map(batch => batch.samples), room) }
  finding = judge(pooled.fit, batch_fits, scatter)
  Comparison {
    finding,
    groups: if finding is :alike(_) { [pooled] } else { separate },
    batch_fits,
    scatter,
  }
}
