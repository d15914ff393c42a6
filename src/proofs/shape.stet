// Shows that sorting rows into batches and fitting them loses no reading, and repeats none.

part of shape

spec fn copies_in(row: Measurement, attribute: Attribute, counted: Measurement) -> Int {
  Int(row.attribute == attribute and identical(row, counted))
}

proof fn count_by_rows(rows: [Measurement], attribute: Attribute, counted: Measurement) {
  claim rows.filter(row => row.attribute == attribute).count_of(counted)
    == rows.sum(row => copies_in(row, attribute, counted))

  if rows.size > 0 { count_by_rows(rows[..rows.size - 1], attribute, counted) }
}

proof fn count_by_batches(batches: [Series], counted: Measurement) {
  claim batches.flat_map(series => series.rows).count_of(counted)
    == batches.sum(series => series.rows.count_of(counted))
}

proof fn batches_add_up(
  rows: [Measurement],
  groups: Map<Text, List<Measurement>>,
  batches: [Series],
  attribute: Attribute,
) {
  require every row in rows { groups.has(row.batch) }
  require every name, group in groups { identical(group, rows.filter(row => row.batch == name)) }
  require batches.size == groups.entry_list().size
  require every at, entry in groups.entry_list() {
    identical(batches[at].rows, entry.value.filter(row => row.attribute == attribute))
  }

  claim is_permutation(
    batches.flat_map(series => series.rows),
    rows.filter(row => row.attribute == attribute),
  )

  spec joined = batches.flat_map(series => series.rows)
  spec wanted = rows.filter(row => row.attribute == attribute)
  prove every counted in joined + wanted {
    joined.count_of(counted) == wanted.count_of(counted)
  } by {
    count_by_batches(batches, counted)
    count_by_rows(rows, attribute, counted)
    sum_by_groups(rows, row => row.batch, groups, row => copies_in(row, attribute, counted))
    prove every at, entry in groups.entry_list() {
      batches[at].rows.count_of(counted)
        == entry.value.sum(row => copies_in(row, attribute, counted))
    }
  }
}

proof fn samples_join(batches: [Series], scale: Scale) {
  claim identical(
    batches.flat_map(series => samples_of(series.rows, scale)),
    samples_of(batches.flat_map(series => series.rows), scale),
  )

  if batches.size > 0 { samples_join(batches[..batches.size - 1], scale) }
}

proof fn filtering_first_changes_nothing(rows: [Measurement], scale: Scale) {
  claim identical(
    samples_of(rows.filter(row => row.attribute == scale.attribute), scale),
    samples_of(rows, scale),
  )
}

proof fn has_every_reading(model: Model, readings: Readings, rows: [Measurement], room: Celsius) {
  require readings.are_sorted_from(rows), readings.has_scale(model.scale)
  require model.has_series(readings.batches, room)
  claim model.is_of_trial(rows, readings.attribute, room)

  scale = model.scale
  spec joined = readings.batches.flat_map(series => series.rows)
  spec wanted = rows.filter(row => row.attribute == scale.attribute)
  samples_join(readings.batches, scale)
  filtering_first_changes_nothing(rows, scale)
  permutation_filter(joined, wanted, row => row.attribute == scale.attribute)
  permutation_map(
    joined.filter(row => row.attribute == scale.attribute),
    wanted.filter(row => row.attribute == scale.attribute),
    row => sample_of(row, scale),
  )

  prove every series in readings.batches {
    identical(samples_of(series.rows, scale), batch_samples(rows, series.batch, scale))
  }
}
