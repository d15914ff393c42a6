// The F test, which says whether one least-squares fit is better than another by more than chance.

import ./search

// What a fit leaves unexplained.
pub data Scatter {
  squares: F64,  // the sum of squared residuals
  freedom: Int,  // the number of measurements, less the number of parameters that were fitted
}

// Returns the probability that noise alone would let a richer model improve this much on a simpler
// one that it includes.
pub fn p_value(simpler: Scatter, richer: Scatter) -> F64 {
  require 0 < richer.freedom < simpler.freedom

  if simpler.squares <= richer.squares { return 1.0 }
  added_parameters = simpler.freedom - richer.freedom
  incomplete_beta(
    richer.squares / simpler.squares,
    F64(richer.freedom) / 2.0,
    F64(added_parameters) / 2.0,
  )
}

// Returns the sum of squares at which a model with one parameter held fixed is worse than `best`
// with the p-value `level`. The values that stay under it are that parameter's confidence interval.
pub fn tolerated_squares(best: Scatter, level: F64) -> F64 {
  require best.freedom > 0

  ratio = search.edge(0.0, 1.0, x => incomplete_beta(x, F64(best.freedom) / 2.0, 0.5) <= level)
  best.squares / ratio
}

// The regularized incomplete beta function.
fn incomplete_beta(x: F64, a: F64, b: F64) -> F64 {
  // The series converges quickly only on the near side of the distribution's peak.
  if x < (a + 1.0) / (a + b + 2.0) {
    beta_series(x, a, b)
  } else {
    1.0 - beta_series(1.0 - x, b, a)
  }
}

// Formula 8.17.8 of NIST's Digital Library of Mathematical Functions. Its terms are all positive.
fn beta_series(x: F64, a: F64, b: F64) -> F64 {
  var sum = 0.0, term = 1.0, n = 0.0
  while term > sum * F64.epsilon() {
    sum += term
    term *= x * (a + b + n) / (a + 1.0 + n)
    n += 1.0
  }

  ln_beta = a.ln_gamma() + b.ln_gamma() - (a + b).ln_gamma()
  (a * x.ln() + b * (-x).log1p() - ln_beta).exp() * sum / a
}
