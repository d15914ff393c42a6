import server/scenarios { CommandResult, run_command }

const example: Str = embed "../examples/oat-flakes.csv"
const example_report: Str = embed "../examples/oat-flakes.txt"
const usual_limits = "--min-crunch 6 --max-rancidity 4 --min-vitamin 75"

fn with_tool(scene: fn()) {
  files: [(Str, [u8])] = [("trial.csv", example), ("binary", [255])]
  scenarios.run(main, autostart: false, files: files, scene)
}

fn example_without(is_dropped: fn(Str) -> Bool) -> Text {
  example.lines().filter(row => not is_dropped(row)).join("\n")
}

fn headline(arguments: Str, input: Str = example) -> Text {
  outcome = run_command(arguments, input: input)
  expect outcome.exit_code == 0 and outcome.stderr == ""
  outcome.stdout.lines().first_items(2).join("; ")
}

fn rejected(message: Str) -> CommandResult {
  CommandResult { exit_code: 2, stderr: "shelf-life: {message}\n" }
}

test "the example gets its report from a file or from standard input" with scenarios {
  with_tool(() => {
    expect run_command("trial.csv {usual_limits}") == CommandResult { stdout: example_report }
    expect run_command(usual_limits, input: example) == CommandResult { stdout: example_report }
  })
}

test "each option reaches its own limit or the room" with scenarios {
  with_tool(() => {
    expect headline("--min-crunch 8 --max-rancidity 4 --min-vitamin 75").ends_with("by: crunch")
    expect headline("--min-crunch 6 --max-rancidity 4 --min-vitamin 101")
      == "Shelf life at 25 °C: 0 days; Limited by: vitamin"
    expect headline("{usual_limits} --room 22.5").starts_with("Shelf life at 22.5 °C: 297 days")
  })
}

test "with too few temperatures there's no date, and every reason is given" with scenarios {
  with_tool(() => {
    input = example_without(row => {
      row.contains("vitamin") or (row.starts_with("C,40") and row.contains("rancidity"))
    })

    expect run_command(usual_limits, input: input) == CommandResult {
      exit_code: 1,
      stderr: "No date: rancidity in batch C was measured after day 0 at 2 temperatures, "
        + "and needs 3 (the batch isn't pooled with others).\n"
        + "No date: vitamin was measured after day 0 at 0 temperatures, and needs 3.\n",
    }
  })
}

test "ovens whose labels were swapped give no date" with scenarios {
  with_tool(() => {
    input = example.lines().map(row => {
      if row.contains(",35,") { row.replace(",35,", ",45,") } else { row.replace(",45,", ",35,") }
    })

    reason = "stales more slowly when it's warmer, so heat doesn't predict it"
    expect run_command(usual_limits, input: input.join("\n")) == CommandResult {
      exit_code: 1,
      stderr: "No date: crunch {reason}.\nNo date: rancidity {reason}.\nNo date: vitamin {reason}.\n",
    }
  })
}

test "one bad row stops the run" with scenarios {
  with_tool(() => {
    expect run_command(usual_limits, input: example + "A,45,90,crunch,\n")
      == rejected(`line 119: value must be 0 or a positive number (1e-30 to 1e30), but it is ""`)
    expect run_command(usual_limits, input: example + "A,45,90\n")
      == rejected("a row has a different number of cells than the header, on line 119")
  })
}

test "bad files and options are refused" with scenarios {
  with_tool(() => {
    expect run_command("binary {usual_limits}") == rejected("the input isn't UTF-8 text")
    expect run_command("lost {usual_limits}") == rejected(`"lost": no such file or folder`)
    expect run_command("trial.csv") == rejected("--min-crunch is needed (see --help)")
    expect run_command("--min-crunch 0 --max-rancidity 4 --min-vitamin 75")
      == rejected("--min-crunch: must be a positive number (1e-30 to 1e30) (see --help)")
    expect run_command("{usual_limits} --room 298")
      == rejected("--room: must be from -100 to 200 degrees Celsius (see --help)")
  })
}

test "two ditto marks in a column of notes don't hide the worst batch" with scenarios {
  with_tool(() => {
    var rows = example.lines().map(row => "{row},")
    rows[0] += "note"
    for at in [78, 117] { rows[at] += `"` }
    outcome = run_command(usual_limits, input: rows.join("\n"))
    expect outcome.stdout == "" and outcome.exit_code == 2
    expect outcome.stderr.starts_with("shelf-life: line 79: ")
  })
}

test "boxes that go rancid in the room before the date withhold it" with scenarios {
  with_tool(() => {
    expect run_command(usual_limits, input: example + "C,25,42,rancidity,1.9\n") == CommandResult {
      exit_code: 1,
      stderr: "No date: rancidity in batch C stales faster at 25 °C than the fit allows, "
        + "so heat doesn't predict it (the batch isn't pooled with others).\n",
    }

    expect headline(usual_limits, example + "C,25,42,rancidity,1.02\n").ends_with("batch C")
  })
}

test "a slipped decimal point withholds the date, and its line is named" with scenarios {
  with_tool(() => {
    expect run_command(usual_limits, input: example.replace(",2.84", ",0.284")) == CommandResult {
      exit_code: 1,
      stderr: "No date: line 93: rancidity in batch C looks like a slipped decimal point.\n",
    }

    // A blank line counts.
    input = example.replace("value\n", "value\n\n").replace(",8.66", ",86.6")
    expect run_command(usual_limits, input: input) == CommandResult {
      exit_code: 1,
      stderr: "No date: line 6: crunch in batch A looks like a slipped decimal point.\n",
    }
  })
}

test "a smaller typo is used as it stands" with scenarios {
  with_tool(() => {
    expect headline(usual_limits, example.replace(",2.84", ",2.48"))
      == "Shelf life at 25 °C: 253 days; Limited by: rancidity in batch C"
  })
}

test "every slip is named, by attribute and then by line" with scenarios {
  with_tool(() => {
    input = example.replace(",2.84", ",0.284").replace(",5.99", ",59.9") + "A,40,84,rancidity,40.1"
    reason = "looks like a slipped decimal point"
    expect run_command(usual_limits, input: input) == CommandResult {
      exit_code: 1,
      stderr: "No date: line 116: crunch in batch C {reason}.\n"
        + "No date: line 93: rancidity in batch C {reason}.\n"
        + "No date: line 119: rancidity in batch A {reason}.\n",
    }
  })
}

test "a batch to each oven gives no date" with scenarios {
  // The batches last 469, 375 and 300 days. Each was measured on day 0, and then every 21 days.
  series = [
    ("A", 35, "crunch", [9.02, 8.83, 8.7, 8.58, 8.42]),
    ("A", 35, "rancidity", [0.8, 0.99, 1.19, 1.44, 1.83]),
    ("A", 35, "vitamin", [100.2, 98.73, 97.67, 96.93, 95.41]),
    ("B", 40, "crunch", [8.99, 8.81, 8.51, 8.32, 8.06]),
    ("B", 40, "rancidity", [0.79, 1.26, 1.91, 2.79, 4.3]),
    ("B", 40, "vitamin", [100.02, 97.88, 96.4, 94.91, 92.47]),
    ("C", 45, "crunch", [8.96, 8.62, 8.25, 7.94, 7.57]),
    ("C", 45, "rancidity", [0.8, 1.88, 4.35, 10.59, 23.97]),
    ("C", 45, "vitamin", [100.23, 96.99, 94.15, 91.12, 88.31]),
  ]

  var input = "batch,temperature,day,attribute,value\n"
  for (batch, oven, attribute, values) in series {
    for at, value in values {
      input.add("{batch},{if at == 0 { 25 } else { oven }},{21 * at},{attribute},{value}\n")
    }
  }

  with_tool(() => {
    reason = "has no batch that was measured after day 0 at 3 temperatures"
    expect run_command(usual_limits, input: input) == CommandResult {
      exit_code: 1,
      stderr: "No date: crunch {reason}.\nNo date: rancidity {reason}.\nNo date: vitamin {reason}.\n",
    }
  })
}

// Returns the report's lines, as far as the first blank one.
fn opening(input: Str) -> List<Text> {
  outcome = run_command(usual_limits, input: input)
  expect outcome.exit_code == 0 and outcome.stderr == ""
  outcome.stdout.cut_text("\n\n").0.lines().map(line => "{line}")
}

test "a date says which batches it doesn't cover" with scenarios {
  with_tool(() => {
    expect opening(example_without(row => row.starts_with("C") and row.contains("rancidity"))) == [
      "Shelf life at 25 °C: 298 days",
      "Limited by: rancidity in batch B",
      "Not covered: rancidity in batch C",
    ]

    // Batch B keeps its vitamin reading from day 0.
    input = example_without(row => {
      (row.starts_with("C") and not row.contains("rancidity"))
        or (row.starts_with("B") and row.contains("vitamin") and not row.contains(",0,"))
    })

    expect opening(input) == [
      "Shelf life at 25 °C: 238 days",
      "Limited by: rancidity in batch C",
      "Not covered: crunch in batch C",
      "Not covered: vitamin in batch B",
      "Not covered: vitamin in batch C",
    ]
  })
}

test "pooled batches with two ovens are covered, beside one with three" with scenarios {
  with_tool(() => {
    input = example_without(row => {
      row.contains(",40,") and row.contains("vitamin") and not row.starts_with("A")
    })

    expect opening(input) == ["Shelf life at 25 °C: 238 days", "Limited by: rancidity in batch C"]
    expect run_command(usual_limits, input: input).stdout.contains("at least 75   393")
  })
}

test "a batch that was only measured fresh withholds the date if it isn't pooled" with scenarios {
  with_tool(() => {
    expect run_command(usual_limits, input: example + "D,25,0,rancidity,0.8\n") == CommandResult {
      exit_code: 1,
      stderr: "No date: rancidity in batch D was measured after day 0 at 0 temperatures, "
        + "and needs 3 (the batch isn't pooled with others).\n",
    }
  })
}
