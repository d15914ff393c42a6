// Decides whether batches stale alike, so that they can be treated as one.

import ./arrhenius { Fit, Sample }
import ./significance { Scatter }
import ./trial { Celsius }

// ICH Q1E sets this high, since a small trial can easily miss a real difference.
const level = 0.25

pub data Batch { name: Text, samples: List<Sample> }

// Measurements that are fitted together: one named batch, or else all of them.
pub data Group { batch: Text?, fit: Fit }

pub type Finding =
  | alike(p_value: F64)
  | different(p_value: F64)
  | untested  // there is one batch, or too little data to compare them

pub data Comparison {
  finding: Finding,
  groups: List<Group>,
  batch_fits: List<Fit>,  // each batch's own, whether or not it's pooled
  scatter: Scatter,       // what those leave unexplained
}

fn judge(together: Scatter, apart: Scatter) -> Finding {
  if not (0 < apart.freedom < together.freedom) { return :untested }
  p_value = significance.p_value(together, apart)
  if p_value >= level { :alike(p_value) } else { :different(p_value) }
}

// Tests one start, rate and energy for all batches against a set for each.
pub fn compare(batches: [Batch], room: Celsius) -> Comparison {
  // Every batch keeps a fit of its own, unless a test found no significant difference.
  claim if result.finding is :alike(p_value) {
    p_value >= 0.25
  } else {
    result.groups.size == batches.size and every at, batch in batches {
      result.groups[at].batch == batch.name
        and identical(result.groups[at].fit.samples, batch.samples)
    }
  }

  separate =
    batches.map(batch => Group { batch: batch.name, fit: arrhenius.fit(batch.samples, room) })
  scatter = Scatter {
    squares: separate.sum(group => group.fit.scatter.squares),
    freedom: separate.sum(group => group.fit.scatter.freedom),
  }

  pooled = Group { batch: none, fit: arrhenius.fit(batches.flat_map(batch => batch.samples), room) }
  finding = judge(pooled.fit.scatter, scatter)
  Comparison {
    finding,
    groups: if finding is :alike(_) { [pooled] } else { separate },
    batch_fits: separate.map(group => group.fit),
    scatter,
  }
}
