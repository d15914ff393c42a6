fn rows_of(lines: [Str]) -> List<Measurement> {
  trial.read("batch,temperature,day,attribute,value\n" + lines.join("\n"))
}

test "only readings after day 0 and above the maximum are ignored, and the rest keep their lines" {
  rows = rows_of([
    "A,55,0,crunch,9",
    "A,55,1e-30,crunch,9",
    "A,45,7,crunch,8",
    "B,45.01,7,vitamin,90",
    "B,45.004,7,vitamin,90",
    "B,-5,7,rancidity,1",
  ])

  selection = select(rows, 45)
  expect selection.kept == [rows[0], rows[2], rows[4], rows[5]]
  expect selection.ignored == Ignored { count: 2, above: 45 }
}

test "every batch is listed, by its first kept row if it has one" {
  rows = rows_of([
    "A,55,7,crunch,8",
    "B,35,7,crunch,8",
    "C,55,7,crunch,8",
    "A,35,7,crunch,8",
    "C,55,14,crunch,7",
  ])

  expect select(rows, 45).batches == ["B", "C", "A"]
  expect select(rows, none).batches == ["A", "B", "C"]
}

expect select([], 45).ignored == Ignored { count: 0, above: 45 }

test "with no maximum, every reading is kept" (rows: List<Measurement>) {
  selection = select(rows, none)
  expect selection.kept == rows and selection.ignored is none
}
