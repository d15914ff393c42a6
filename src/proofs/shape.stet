// Shows that sorting rows into batches loses no sample and repeats none, by counting each sample.

part of shape

spec fn copies_in(row: Measurement, scale: Scale, sample: Sample) -> Int {
  Int(row.attribute == scale.attribute and identical(sample_of(row, scale), sample))
}

proof fn count_by_rows(rows: [Measurement], scale: Scale, sample: Sample) {
  claim samples_of(rows, scale).count_of(sample) == rows.sum(row => copies_in(row, scale, sample))

  if rows.size > 0 { count_by_rows(rows[..rows.size - 1], scale, sample) }
}

proof fn count_by_batches(batches: [Batch], sample: Sample) {
  claim batches.flat_map(batch => batch.samples).count_of(sample)
    == batches.sum(batch => batch.samples.count_of(sample))
}

proof fn batches_add_up(
  rows: [Measurement],
  groups: Map<Text, List<Measurement>>,
  batches: [Batch],
  scale: Scale,
) {
  require every row in rows { groups.has(row.batch) }
  require every name, group in groups { identical(group, rows.filter(row => row.batch == name)) }
  require batches.size == groups.entry_list().size
  require every at, entry in groups.entry_list() {
    identical(batches[at].samples, samples_of(entry.value, scale))
  }

  claim is_permutation(batches.flat_map(batch => batch.samples), samples_of(rows, scale))

  spec joined = batches.flat_map(batch => batch.samples)
  prove every sample in joined + samples_of(rows, scale) {
    joined.count_of(sample) == samples_of(rows, scale).count_of(sample)
  } by {
    count_by_batches(batches, sample)
    count_by_rows(rows, scale, sample)
    sum_by_groups(rows, row => row.batch, groups, row => copies_in(row, scale, sample))
    prove every at, entry in groups.entry_list() {
      batches[at].samples.count_of(sample) == entry.value.sum(row => copies_in(row, scale, sample))
    }
  }
}
