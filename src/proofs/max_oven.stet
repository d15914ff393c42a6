// Shows that what an ignored reading measured changes nothing.

part of max_oven

spec fn differ_only_in_ignored_values(
  a: [Measurement],
  b: [Measurement],
  maximum: Celsius?,
) -> Bool {
  a.size == b.size and every at in 0..a.size {
    if is_ignored(a[at], maximum) {
      identical(b[at], Measurement { ..a[at], value: b[at].value })
    } else {
      identical(b[at], a[at])
    }
  }
}

// main's claims show that the selection is all that a report takes from the trial.
pub proof fn ignored_values_change_nothing(
  a: List<Measurement>,
  b: List<Measurement>,
  maximum: Celsius?,
) {
  require differ_only_in_ignored_values(a, b, maximum)
  claim identical(select(a, maximum), select(b, maximum))

  same_rows_are_kept(a, b, maximum)
  prove identical(verdicts(a, maximum), verdicts(b, maximum))
}

proof fn same_rows_are_kept(a: [Measurement], b: [Measurement], maximum: Celsius?) {
  require differ_only_in_ignored_values(a, b, maximum)
  claim identical(a.filter(row => is_kept(row, maximum)), b.filter(row => is_kept(row, maximum)))
  claim a.count(row => is_ignored(row, maximum)) == b.count(row => is_ignored(row, maximum))

  if a.size > 0 {
    same_rows_are_kept(a[..a.size - 1], b[..b.size - 1], maximum)
  }
}
