import random
import server/scenarios { CommandResult, run_command }
import ./testing/command {
  example, example_report, example_without, in_every_attribute, is_rejected_for, journey_report,
  never_reached, no_date, rejected, report_for, unpooled, usual_limits,
}
import ./testing/recipes { Recipe, two_reactions }
import ./testing/sheets { Values, one_box, series, shown, thermometer, to_csv }

const hot_example: Str = embed "../examples/oat-flakes-hot-oven.csv"

fn with_tool(scene: fn()) {
  files: [(Str, [u8])] = [("trial.csv", example), ("binary", [255])]
  scenarios.run(main, autostart: false, files: files, scene)
}

test "the example gets its report from a file or from standard input" with scenarios {
  with_tool(() => {
    expect run_command("trial.csv {usual_limits}") == CommandResult { stdout: example_report }
    expect run_command(usual_limits, input: example) == CommandResult { stdout: example_report }
  })
}

test "each option reaches its own limit or the room" with scenarios {
  with_tool(() => {
    expect report_for("--min-crunch 8 --max-rancidity 4 --min-vitamin 75").opening[1]
      == "Limited by: crunch"
    expect report_for("--min-crunch 6 --max-rancidity 4 --min-vitamin 101").opening
      == ["Shelf life at 25 °C: 0 days", "Limited by: vitamin"]
    expect report_for("{usual_limits} --room 22.5").opening[0] == "Shelf life at 22.5 °C: 297 days"
  })
}

test "with too few temperatures there's no date, and every reason is given" with scenarios {
  with_tool(() => {
    input = example_without(row => {
      row.contains("vitamin") or (row.starts_with("C,40") and row.contains("rancidity"))
    })

    expect run_command(usual_limits, input: input) == no_date([
      "rancidity in batch C was measured after day 0 at 2 temperatures, and needs 3 {unpooled}",
      "vitamin was measured after day 0 at 0 temperatures, and needs 3",
    ])
  })
}

test "ovens whose labels were swapped give no date" with scenarios {
  with_tool(() => {
    input = example.lines().map(row => {
      if row.contains(",35,") { row.replace(",35,", ",45,") } else { row.replace(",45,", ",35,") }
    })

    reason = "stales more slowly when it's warmer, so heat doesn't predict it"
    expect run_command(usual_limits, input: input.join("\n")) == no_date(in_every_attribute(reason))
  })
}

test "one bad row stops the run" with scenarios {
  with_tool(() => {
    expect run_command(usual_limits, input: example + "A,45,90,crunch,\n")
      == rejected(`line 119: value must be 0 or a positive number (1e-30 to 1e30), but it is ""`)
    expect run_command(usual_limits, input: example + "A,45,90\n")
      == rejected("a row has a different number of cells than the header, on line 119")
  })
}

test "bad files and options are refused" with scenarios {
  with_tool(() => {
    expect run_command("binary {usual_limits}") == rejected("the input isn't UTF-8 text")
    expect run_command("lost {usual_limits}") == rejected(`"lost": no such file or folder`)
    expect run_command("trial.csv") == rejected("--min-crunch is needed (see --help)")
    expect run_command("--min-crunch 0 --max-rancidity 4 --min-vitamin 75")
      == rejected("--min-crunch: must be a positive number (1e-30 to 1e30) (see --help)")
    expect run_command("{usual_limits} --room 298")
      == rejected("--room: must be from -100 to 200 degrees Celsius (see --help)")
  })
}

test "two ditto marks in a column of notes don't hide the worst batch" with scenarios {
  with_tool(() => {
    var rows = example.lines().map(row => "{row},")
    rows[0] += "note"
    for at in [78, 117] { rows[at] += `"` }
    expect run_command(usual_limits, input: rows.join("\n"))
      == rejected("line 79: a quote takes in what looks like another row, so check for a stray one")
  })
}

test "boxes that go rancid in the room before the date withhold it" with scenarios {
  with_tool(() => {
    expect run_command(usual_limits, input: example + "C,25,42,rancidity,1.9\n")
      == unpredicted("rancidity in batch C", "stales faster at 25 °C than the fit allows")

    expect report_for(usual_limits, example + "C,25,42,rancidity,1.02\n").opening[1]
      == "Limited by: rancidity in batch C"
  })
}

test "a slipped decimal point withholds the date, and its line is named" with scenarios {
  with_tool(() => {
    expect run_command(usual_limits, input: example.replace(",2.84", ",0.284"))
      == no_date(["line 93: rancidity in batch C looks like a slipped decimal point"])

    // A blank line counts.
    input = example.replace("value\n", "value\n\n").replace(",8.66", ",86.6")
    expect run_command(usual_limits, input: input)
      == no_date(["line 6: crunch in batch A looks like a slipped decimal point"])
  })
}

test "a smaller typo is used as it stands" with scenarios {
  with_tool(() => {
    expect report_for(usual_limits, example.replace(",2.84", ",2.48")).opening
      == ["Shelf life at 25 °C: 253 days", "Limited by: rancidity in batch C"]
  })
}

test "every slip is named, by attribute and then by line" with scenarios {
  with_tool(() => {
    input = example.replace(",2.84", ",0.284").replace(",5.99", ",59.9") + "A,40,84,rancidity,40.1"
    reason = "looks like a slipped decimal point"
    expect run_command(usual_limits, input: input) == no_date([
      "line 116: crunch in batch C {reason}",
      "line 93: rancidity in batch C {reason}",
      "line 119: rancidity in batch A {reason}",
    ])
  })
}

test "a batch to each oven gives no date" with scenarios {
  // The batches last 469, 375 and 300 days. Each was measured on day 0, and then every 21 days.
  rows = series("A", :crunch, 9.02, 21.0, [(35, [8.83, 8.7, 8.58, 8.42])])
    + series("A", :rancidity, 0.8, 21.0, [(35, [0.99, 1.19, 1.44, 1.83])])
    + series("A", :vitamin, 100.2, 21.0, [(35, [98.73, 97.67, 96.93, 95.41])])
    + series("B", :crunch, 8.99, 21.0, [(40, [8.81, 8.51, 8.32, 8.06])])
    + series("B", :rancidity, 0.79, 21.0, [(40, [1.26, 1.91, 2.79, 4.3])])
    + series("B", :vitamin, 100.02, 21.0, [(40, [97.88, 96.4, 94.91, 92.47])])
    + series("C", :crunch, 8.96, 21.0, [(45, [8.62, 8.25, 7.94, 7.57])])
    + series("C", :rancidity, 0.8, 21.0, [(45, [1.88, 4.35, 10.59, 23.97])])
    + series("C", :vitamin, 100.23, 21.0, [(45, [96.99, 94.15, 91.12, 88.31])])

  with_tool(() => {
    reason = "has no batch that was measured after day 0 at 3 temperatures"
    expect run_command(usual_limits, input: to_csv(rows)) == no_date(in_every_attribute(reason))
  })
}

test "a date says which batches it doesn't cover" with scenarios {
  with_tool(() => {
    partial = example_without(row => row.starts_with("C") and row.contains("rancidity"))
    expect report_for(usual_limits, partial).opening == [
      "Shelf life at 25 °C: 298 days",
      "Limited by: rancidity in batch B",
      "Not covered: rancidity in batch C",
    ]

    // Batch B keeps its vitamin reading from day 0.
    input = example_without(row => {
      (row.starts_with("C") and not row.contains("rancidity"))
        or (row.starts_with("B") and row.contains("vitamin") and not row.contains(",0,"))
    })

    expect report_for(usual_limits, input).opening == [
      "Shelf life at 25 °C: 238 days",
      "Limited by: rancidity in batch C",
      "Not covered: crunch in batch C",
      "Not covered: vitamin in batch B",
      "Not covered: vitamin in batch C",
    ]
  })
}

test "pooled batches with two ovens are covered, beside one with three" with scenarios {
  with_tool(() => {
    input = example_without(row => {
      row.contains(",40,") and row.contains("vitamin") and not row.starts_with("A")
    })

    expect report_for(usual_limits, input).opening
      == ["Shelf life at 25 °C: 238 days", "Limited by: rancidity in batch C"]
    expect run_command(usual_limits, input: input).stdout.contains("at least 75   393")
  })
}

test "a batch that was only measured fresh withholds the date if it isn't pooled" with scenarios {
  with_tool(() => {
    expect run_command(usual_limits, input: example + "D,25,0,rancidity,0.8\n") == no_date([
      "rancidity in batch D was measured after day 0 at 0 temperatures, and needs 3 {unpooled}",
    ])
  })
}

// Returns what a journey's report has above the usual tables, and checks that those are unchanged.
fn journey_part(legs: Str, options: Str = usual_limits, input: Str = example) -> Text {
  shipped = report_for("{options} --journey {legs}", input)
  usual = report_for(options, input).tables
  expect shipped.tables[1..]
    == usual.map(text => text.replace("each limit,", "each limit without the journey,"))
  "{shipped.opening.join("\n")}\n\n{shipped.tables[0]}"
}

test "the example gets its report for a journey" with scenarios {
  with_tool(() => {
    expect run_command("trial.csv {usual_limits} --journey 14@20,30@38,7@30")
      == CommandResult { stdout: journey_report }
  })
}

test "a hot journey can change the limiting attribute" with scenarios {
  with_tool(() => {
    expect journey_part("35@45") == """
      Shelf life with the journey, then at 25 °C: 71 days
      Limited by: vitamin
      Left on arrival: 36 days

      Days to each limit, if the journey ended after each leg
      leg  days  counted at  crunch  rancidity  vitamin
        1    35       45 °C     240         90       71
      """
  })
}

test "a life that runs out on the way still gets a date" with scenarios {
  with_tool(() => {
    expect journey_part("10@30,60@45,5@30") == """
      Shelf life with the journey, then at 25 °C: 46 days
      Limited by: vitamin
      Left on arrival: none, it runs out in leg 2

      Days to each limit, if the journey ended after each leg
      leg  days  counted at  crunch  rancidity  vitamin
        1    10       30 °C     351        232      398
        2    60       45 °C     152         51       46
        3     5       30 °C     150         51       46
      """
  })
}

test "cool legs are counted at the room's temperature" with scenarios {
  with_tool(() => {
    expect journey_part("200@10,38@-5") == """
      Shelf life with the journey, then at 25 °C: 238 days
      Limited by: rancidity in batch C
      Left on arrival: 0 days

      Days to each limit, if the journey ended after each leg
      leg  days  counted at  crunch  rancidity  vitamin
        1   200       25 °C     356        238      407
        2    38       25 °C     356        238      407
      """
  })
}

test "a journey's date says which batches it doesn't cover" with scenarios {
  with_tool(() => {
    input = example_without(row => row.starts_with("C") and row.contains("rancidity"))
    expect journey_part("90@5,20@32.5", "{usual_limits} --room 22.5", input) == """
      Shelf life with the journey, then at 22.5 °C: 346 days
      Limited by: rancidity in batch B
      Not covered: rancidity in batch C
      Left on arrival: 236 days

      Days to each limit, if the journey ended after each leg
      leg  days  counted at  crunch  rancidity  vitamin
        1    90     22.5 °C     433        376      558
        2    20     32.5 °C     410        346      509
      """
  })
}

test "a journey's report says 1 day, and not 1 days" with scenarios {
  with_tool(() => {
    expect journey_part("237@25").lines()[2] == "Left on arrival: 1 day"
    expect journey_part("2@45", "--min-crunch 6 --max-rancidity 4 --min-vitamin 98.5").lines()[0]
      == "Shelf life with the journey, then at 25 °C: 1 day"
  })
}

test "a leg's row says if a limit isn't reached" with scenarios {
  with_tool(() => {
    text = journey_part("1@-30,100@45", "{usual_limits} --room -20")
    expect text.lines()[6..].map(row => row.contains("not reached")) == [true, false]
  })
}

test "a leg that's warmer than the ovens withholds the date" with scenarios {
  with_tool(() => {
    reason = "was never stored as warm as leg 2"
    expect run_command("trial.csv {usual_limits} --journey 10@30,3@45.5,1@50") == no_date([
      "crunch {reason}",
      "rancidity in batch A {reason} {unpooled}",
      "vitamin {reason}",
    ])
  })
}

test "a trial with no date gets the same refusal with a journey" with scenarios {
  crunch = series("A", :crunch, 9.03, 15.0, [
    (25, [8.81, 8.55, 8.31]),
    (35, [8.68, 8.42, 8.1]),
    (45, [7.64, 6.35, 5.02]),
  ])

  others = trial.read(example).filter(row => row.batch == "A" and row.attribute != :crunch)
  refuted = to_csv(others + crunch)
  legs = each("80@45", "80@50")
  contradicted = "crunch in batch A stales faster at 25 °C than the fit allows, "
    + "so heat doesn't predict it {unpooled}"
  (room, input, reason) = each((25, refuted[..], contradicted[..]), (-60, example, never_reached))
  with_tool(() => {
    options = "{usual_limits} --room {room}"
    expect run_command(options, input: input) == no_date([reason])
    expect run_command("{options} --journey {legs}", input: input) == no_date([reason])
  })
}

test "a bad journey is refused by its option's name" with scenarios {
  with_tool(() => {
    for option in ["--journey 30@38,0@30", "--journey -5@30", "--journey=", "--journey"] {
      expect is_rejected_for(run_command("trial.csv {usual_limits} {option}"), "--journey")
    }
  })
}

test "a leg's temperature is read as the room's is" with scenarios {
  with_tool(() => {
    for text in ["22.555", "22.550", "+25", "1e1", ".5", "5.", "-0", "025", "2_5", "298", "1e-3"] {
      outcome = run_command("trial.csv {usual_limits} --room {text}")
      if Journey.read("1@{text}") is some(route) {
        expect outcome == run_command("trial.csv {usual_limits} --room {route.legs[0].temperature}")
      } else {
        expect is_rejected_for(outcome, "--room")
      }
    }
  })
}

// Returns a report with one more line at the end of its opening lines.
fn with_line(text: Str, line: Str) -> Text {
  (top, some(tables)) = text.cut_text("\n\n") else panic("a report has tables")
  "{top}\n{line}\n\n{tables}"
}

test "an oven that was too hot is ignored on request, and the report says so" with scenarios {
  with_tool(() => {
    expect report_for(usual_limits, hot_example).opening[0] == "Shelf life at 25 °C: 362 days"
    expect run_command("{usual_limits} --max-oven 45", input: hot_example) == CommandResult {
      stdout: with_line(example_report, "Ignored: 27 readings stored above 45 °C"),
    }

    options = "{usual_limits} --max-oven 50 --journey 14@20,30@38,7@30"
    expect run_command(options, input: hot_example) == CommandResult {
      stdout: with_line(journey_report, "Ignored: 27 readings stored above 50 °C"),
    }
  })
}

test "readings from day 0, or at exactly the maximum, stay" with scenarios {
  with_tool(() => {
    input = example.replace(",25,0,", ",55,0,") + "B,47.51,21,vitamin,60.0\n"
    expect run_command("{usual_limits} --max-oven 47.5", input: input) == CommandResult {
      stdout: with_line(example_report, "Ignored: 1 reading stored above 47.5 °C"),
    }

    expect run_command("trial.csv {usual_limits} --max-oven 45") == CommandResult {
      stdout: with_line(example_report, "Ignored: 0 readings stored above 45 °C"),
    }
  })
}

test "the count of ignored readings follows the reasons for no date" with scenarios {
  with_tool(() => {
    reason = "was measured after day 0 at 2 temperatures, and needs 3"
    expect run_command("{usual_limits} --max-oven 44.99", input: hot_example)
      == no_date(in_every_attribute(reason), "Ignored: 63 readings stored above 44.99 °C")

    expect run_command("trial.csv {usual_limits} --room -60 --max-oven 45")
      == no_date([never_reached], "Ignored: 0 readings stored above 45 °C")
  })
}

test "an ignored oven doesn't vouch for a warm leg" with scenarios {
  with_tool(() => {
    options = "{usual_limits} --max-oven 50 --journey 10@30,2@48"
    reason = "was never stored as warm as leg 2"
    reasons: List<Text> = [
      "crunch {reason}",
      "rancidity in batch A {reason} {unpooled}",
      "vitamin {reason}",
    ]
    expect run_command(options, input: hot_example)
      == no_date(reasons, "Ignored: 27 readings stored above 50 °C")
  })
}

test "ignored readings still count as lines" with scenarios {
  with_tool(() => {
    input = hot_example.replace(",2.84", ",0.284")
    expect run_command("{usual_limits} --max-oven 45", input: input) == no_date(
      ["line 111: rancidity in batch C looks like a slipped decimal point"],
      "Ignored: 27 readings stored above 45 °C",
    )
  })
}

test "a row that can't be read stops the run, even from an ignored oven" with scenarios {
  with_tool(() => {
    expect run_command("{usual_limits} --max-oven 45", input: example + "A,55,7,crunch,\n")
      == rejected(`line 119: value must be 0 or a positive number (1e-30 to 1e30), but it is ""`)
    expect run_command("{usual_limits} --max-oven 45", input: example + "A,55,7,rancidity,<0.1\n")
      == rejected(
        `line 119: value must be 0 or a positive number (1e-30 to 1e30), but it is "<0.1"`
      )
  })
}

test "a batch whose rows are all ignored is named as not covered" with scenarios {
  with_tool(() => {
    input = example + "D,55,7,rancidity,3.5\n"
    expect report_for("{usual_limits} --max-oven 45 --journey 14@20,30@38,7@30", input).opening == [
      "Shelf life with the journey, then at 25 °C: 174 days",
      "Limited by: rancidity in batch C",
      "Not covered: crunch in batch D",
      "Not covered: rancidity in batch D",
      "Not covered: vitamin in batch D",
      "Left on arrival: 123 days",
      "Ignored: 1 reading stored above 45 °C",
    ]
  })
}

test "an attribute whose readings in a batch are all ignored isn't covered there" with scenarios {
  with_tool(() => {
    input = example_without(row => row.starts_with("C") and row.contains("rancidity"))
    expect report_for("{usual_limits} --max-oven 45", input + "\nC,55,7,rancidity,2.24").opening
      == [
        "Shelf life at 25 °C: 298 days",
        "Limited by: rancidity in batch B",
        "Not covered: rancidity in batch C",
        "Ignored: 1 reading stored above 45 °C",
      ]
  })
}

test "the maximum is read as the room is, and a bad one is refused by name" with scenarios {
  with_tool(() => {
    for text in ["45C", "45.555", "45.550", "+45", "1e2", "-5", "200", "200.01", "318", "NaN", ""] {
      as_room = run_command("trial.csv {usual_limits} --room={text}")
      outcome = run_command("trial.csv {usual_limits} --max-oven={text}")
      if as_room.exit_code == 2 {
        message = as_room.stderr.replace("--room", "--max-oven")
        expect outcome == CommandResult { exit_code: 2, stderr: message }
        expect message.contains("--max-oven")
      } else {
        expect outcome.exit_code != 2
      }
    }

    for option in ["--max-oven 45C", "--max-oven"] {
      expect is_rejected_for(run_command("trial.csv {usual_limits} {option}"), "--max-oven")
    }

    expect run_command("--help").stdout.contains("--max-oven CELSIUS")
  })
}

// A slow model of which readings are ignored, which goes by the text of a line in the file.
fn is_stored_above(line: Str, maximum: F64) -> Bool {
  cells = line.split(',').list()
  cells[1].to_float() is some(celsius) and celsius > maximum and cells[2] != "0"
}

// The hot example, shuffled, with wild values above 50 °C and some assays missing or only fresh.
fn untidy_trial(seed: u64) -> List<Text> {
  var rng = random.new(seed), rows = List<Text>()
  for row in hot_example.lines()[1..] {
    wild = ["0", "1e-30", "0.5", "900", "1e30"][rng.below(5)]
    is_hot = is_stored_above(row, 50.0)
    is_skipped = match row[0] {
      'B' => seed % 2 == 0 and row.contains("vitamin")
      'C' => seed % 3 == 0 and row.contains("vitamin") and not row.contains(",0,")
      else => false
    }

    if is_hot {
      rows.push("{row.cut_last(',').0},{wild}")
    } else if not is_skipped {
      rows.push(row.replace(",25,0,", if rng.below(2) == 0 { ",25,0," } else { ",60,0," }))
    }
  }

  rng.shuffle(edit rows)
  rows.insert(0, hot_example.lines()[0])
  rows
}

test "the answer is the one for blank lines in place of the ignored readings" with scenarios {
  lines = untidy_trial(u64(each(0..8)))
  maximum = each(40.0, 45.0, 54.99, 55.0)
  options = usual_limits + each("", " --journey 10@30,20@44")
  blanked = lines.map(line => if is_stored_above(line, maximum) { "" } else { line[..] })
  count = blanked.count(line => line.is_empty())
  notice = "Ignored: {count} readings stored above {maximum} °C"
  with_tool(() => {
    var expected = run_command(options, input: blanked.join("\n"))
    if expected.exit_code == 0 {
      expected.stdout = with_line(expected.stdout, notice)
    } else {
      expect expected.exit_code == 1 and maximum != 45.0
      expected.stderr += "{notice}\n"
    }

    expect run_command("{options} --max-oven {maximum}", input: lines.join("\n")) == expected
  })
}

// Batches A and B go rancid in a straight line, on day 450. Batch C does so exponentially, on 300.
fn mixed_shapes() -> Text {
  var rows = List<Measurement>()
  for batch in ["A", "B", "C"] {
    for oven in [35, 40, 45] {
      for day in (if oven == 35 { 0 } else { 7 })..=28 by 7 {
        age = F64(day) * (8400.0 * (1.0 / 298.15 - 1.0 / (F64(oven) + 273.15))).exp()
        rancidity = if batch == "C" { 0.8 * 5.0.pow(age / 300.0) } else { 0.8 + 3.2 * age / 450.0 }
        rows += one_box(batch, thermometer(F64(oven)), F64(day), Values {
          crunch: shown(9.0 - age / 300.0, 2),
          rancidity: shown(rancidity, 2),
          vitamin: shown(100.0 - age / 40.0, 1),
        })
      }
    }
  }

  to_csv(rows)
}

test "good batches don't hide a worse one whose change has another shape" with scenarios {
  report = """
    Shelf life at 25 °C: 291 days
    Limited by: rancidity in batch C

    Days to each limit, with 95% confidence
    attribute  limit        days  change                              batches
    crunch     at least 6    902  straight                            pooled (p = 1.000)
    rancidity  at most 4     291  exponential                         differ (p < 0.001)
    vitamin    at least 75  1006  straight (both fit; this is safer)  pooled (p = 1.000)

    Fits at 25 °C
    attribute  batch  start   per day  Ea kJ/mol  likeliest days  cautious days
    crunch     (all)   9.00  -0.00327       70.5             918            902
    rancidity  A      0.798  +0.00719       69.6             445            437
    rancidity  B      0.798  +0.00719       69.6             445            437
    rancidity  C      0.799   +0.538%       69.7             299            291
    vitamin    (all)  100.0   -0.0242       71.2            1034           1006

    Rates per day in storage
    attribute  batch  stored at  measured  Arrhenius
    crunch     (all)      35 °C  -0.00819   -0.00822
    crunch     (all)      40 °C   -0.0128    -0.0128
    crunch     (all)      45 °C   -0.0195    -0.0195
    rancidity  A          35 °C   +0.0179    +0.0179
    rancidity  A          40 °C   +0.0276    +0.0276
    rancidity  A          45 °C   +0.0420    +0.0420
    rancidity  B          35 °C   +0.0179    +0.0179
    rancidity  B          40 °C   +0.0276    +0.0276
    rancidity  B          45 °C   +0.0420    +0.0420
    rancidity  C          35 °C    +1.33%     +1.34%
    rancidity  C          40 °C    +2.08%     +2.07%
    rancidity  C          45 °C    +3.15%     +3.15%
    vitamin    (all)      35 °C   -0.0614    -0.0614
    vitamin    (all)      40 °C   -0.0957    -0.0957
    vitamin    (all)      45 °C    -0.147     -0.147

    """

  with_tool(() => {
    expect run_command(usual_limits, input: mixed_shapes()) == CommandResult { stdout: report }
    expect journey_part("30@38", input: mixed_shapes()) == """
      Shelf life with the journey, then at 25 °C: 226 days
      Limited by: rancidity in batch C
      Left on arrival: 196 days

      Days to each limit, if the journey ended after each leg
      leg  days  counted at  crunch  rancidity  vitamin
        1    30       38 °C     834        226      938
      """
  })
}

// The cereal with two reactions, whose readings are high and low by turns, by the share `error`. A
// box is listed under its oven's temperature, less `drift` for each of its days.
fn rancid_trial(coolest: Celsius = 25, error: F64 = 0.0, drift: F64 = 0.0) -> Text {
  // These energies are 2,400 and 20,400 kelvins, times the gas constant.
  cereal = Recipe {
    ..two_reactions,
    energy: 19.954710,
    hot_energy: 169.615037,
    temperatures: [coolest, 35, 45, 55],
  }

  boxes = cereal.samples().filter(box => box.day > 0.0 or box.temperature == coolest)
  to_csv(boxes.flat_map(box => {
    listed = thermometer(F64(box.temperature) - drift * box.day)
    share = if box.day % 60.0 == 0.0 { 1.0 + error } else { 1.0 - error }
    one_box("A", listed, box.day, Values { rancidity: shown(box.staleness * share, 2) })
  }))
}

fn unpredicted(subject: Str, problem: Str) -> CommandResult {
  no_date(["{subject} {problem}, so heat doesn't predict it {unpooled}"])
}

fn rancid_at(celsius: Str) -> CommandResult {
  unpredicted("rancidity in batch A", "stales faster at {celsius} °C than the fit allows")
}

test "boxes that go rancid in the room withhold the date, with readings 5% off" with scenarios {
  input = rancid_trial(error: 0.05)
  expect input.contains("A,25.00,180,rancidity,4.92\n")
  with_tool(() => {
    expect run_command(usual_limits, input: input) == rancid_at("25")
  })
}

test "boxes that go rancid up to 5 °C above the room withhold the date" with scenarios {
  (celsius, is_covered) = each((25.1, true), (30.0, true), (30.01, false))
  input = rancid_trial(coolest: thermometer(celsius))
  with_tool(() => {
    outcome = run_command(usual_limits, input: input)
    expect if is_covered { outcome == rancid_at("{celsius}") } else { outcome.exit_code == 0 }
  })
}

test "boxes a little above the room may pass the limit before the date, as the fit says"
    with scenarios {
  // Each was measured every 50 days. At 30 °C, rancidity is past its limit on day 200.
  crunch = series("A", :crunch, 9.0, 50.0, [
    (30, [8.83, 8.53, 8.38, 8.12]),
    (35, [8.71, 8.5, 8.16, 7.87]),
    (40, [8.66, 8.32, 7.92, 7.57]),
  ])

  rancidity = series("A", :rancidity, 0.8, 50.0, [
    (30, [1.68, 2.55, 3.42, 4.29]),
    (35, [2.21, 3.64, 5.07, 6.49]),
    (40, [3.07, 5.32, 7.61, 9.9]),
  ])

  vitamin = series("A", :vitamin, 100.3, 50.0, [
    (30, [97.46, 95.49, 92.78, 91.29]),
    (35, [96.12, 93.5, 91.59, 87.65]),
    (40, [96.19, 92.06, 88.05, 84.69]),
  ])

  input = to_csv(crunch + rancidity + vitamin)
  report = """
    Shelf life at 25 °C: 300 days
    Limited by: rancidity in batch A

    Days to each limit, with 95% confidence
    attribute  limit        days  change                              batches
    crunch     at least 6    812  straight (both fit; this is safer)  only one
    rancidity  at most 4     300  straight                            only one
    vitamin    at least 75   667  straight (both fit; this is safer)  only one

    Fits at 25 °C
    attribute  batch  start   per day  Ea kJ/mol  likeliest days  cautious days
    crunch     A       9.02  -0.00346       38.3             873            812
    rancidity  A      0.794   +0.0106       75.2             301            300
    vitamin    A       99.8   -0.0333       43.1             743            667

    Rates per day in storage
    attribute  batch  stored at  measured  Arrhenius
    crunch     A          30 °C  -0.00447   -0.00446
    crunch     A          35 °C  -0.00569   -0.00571
    crunch     A          40 °C  -0.00725   -0.00724
    rancidity  A          30 °C   +0.0175    +0.0175
    rancidity  A          35 °C   +0.0285    +0.0285
    rancidity  A          40 °C   +0.0455    +0.0455
    vitamin    A          30 °C   -0.0438    -0.0444
    vitamin    A          35 °C   -0.0595    -0.0586
    vitamin    A          40 °C   -0.0763    -0.0766

    """

  with_tool(() => {
    expect run_command(usual_limits, input: input) == CommandResult { stdout: report }
  })
}

test "boxes that go rancid in the room withhold the date, each at its own temperature"
    with scenarios {
  input = rancid_trial(drift: 1.0 / 3000.0)
  with_tool(() => {
    expect run_command(usual_limits, input: input) == rancid_at("24.99")
  })
}

test "crunch that heat slows gets no date, with each box at its own temperature" with scenarios {
  var rows = one_box("A", 35, 0.0, Values {})
  for (setting, loss) in [(35.0, 0.02), (45.0, 0.004), (55.0, 0.03)] {
    for day in 30..=180 by 30 {
      listed = thermometer(setting - F64(day) / 300.0)
      rows += one_box("A", listed, F64(day), Values { crunch: shown(9.0 - loss * F64(day), 2) })
    }
  }

  with_tool(() => {
    expect run_command(usual_limits, input: to_csv(rows))
      == unpredicted("crunch in batch A", "stales more slowly when it's warmer")
  })
}

// A trial that follows the Arrhenius equation, in which each box is listed at a temperature of its
// own. `values_at` takes a box's age, in days in the room.
fn sound_trial(values_at: fn(F64) -> Values) -> Text {
  var rows = List<Measurement>()
  for setting in [35.0, 40.0, 45.0] {
    for day in (if setting == 45.0 { 21 } else { 0 })..=84 by 21 {
      celsius = setting - F64(day) / 2100.0
      age = F64(day) * (7200.0 * (1.0 / 298.15 - 1.0 / (celsius + 273.15))).exp()
      rows += one_box("A", thermometer(celsius), F64(day), values_at(age))
    }
  }

  to_csv(rows)
}

test "a sound trial keeps its date and its tables, with each box at its own temperature"
    with scenarios {
  // Crunch lasts 300 days.
  input = sound_trial(age => Values { crunch: shown(9.0 - age / 100.0, 1) })
  with_tool(() => {
    expect report_for(usual_limits, input).opening
      == ["Shelf life at 25 °C: 290 days", "Limited by: crunch in batch A"]
    expect run_command(usual_limits, input: input).stdout.count("34.96 °C") == 3

    // The limit on a leg is the warmest box, and not the ovens' setting.
    expect run_command("{usual_limits} --journey 1@44.99", input: input).exit_code == 0
    expect run_command("{usual_limits} --journey 1@45", input: input)
      == no_date(in_every_attribute("in batch A was never stored as warm as leg 1 {unpooled}"))
  })
}

test "a second journey doesn't replace the first" with scenarios {
  with_tool(() => {
    expect run_command("trial.csv {usual_limits} --journey 30@38 --journey 7@30")
      == rejected("--journey was given twice (see --help)")
  })
}

test "any option with a value is refused by name if it's given twice" with scenarios {
  options = "{usual_limits} --room 25 --journey 30@38 --max-oven 45"
  with_tool(() => {
    // This keeps an option that's added later from being left out.
    help = run_command("--help").stdout
    names = help.words().filter(word => word.starts_with("--") and word != "--help")
    expect names.size >= 6 and names.all(name => options.contains(name))

    for pair in options.words().list().chunks(2) {
      for again in ["{pair[0]} {pair[1]}", "{pair[0]}={pair[1]}1"] {
        expect run_command("{again} trial.csv {options}")
          == rejected("{pair[0]} was given twice (see --help)")
      }
    }
  })
}

test "the columns' order and case, other columns and blanks change nothing" with scenarios {
  rows = example.lines()[1..].map(row => {
    [batch, celsius, day, attribute, value] = row.split(',').list() else panic("a row has 5 cells")
    note = if row == "A,35,21,vitamin,95.8" { `"resealed, dented"` } else { "" }
    "{value},{note}, {attribute[..1].upper_ascii()}{attribute[1..]} ,{day}, {batch},{celsius}\n"
  })

  input = "Value,Note, Attribute ,DAY,Batch,Temperature\n"
    + rows.chunks(39).map(batch => batch.join("")).join(",,,,,\n")
  with_tool(() => {
    expect run_command(usual_limits, input: input) == CommandResult { stdout: example_report }
  })
}

// Three batches whose crunch and vitamin are alike, and last over 700 days.
fn with_rancidity(rows: [Measurement]) -> Text {
  others = ["A", "B", "C"].flat_map(batch => {
    crunch = series(batch, :crunch, 9.0, 14.0, [
      (35, [8.85, 8.7, 8.55, 8.4]),
      (40, [8.76, 8.52, 8.28, 8.05]),
      (45, [8.62, 8.25, 7.87, 7.5]),
    ])

    crunch + series(batch, :vitamin, 100.0, 14.0, [
      (35, [99.1, 98.1, 97.2, 96.3]),
      (40, [98.5, 97.0, 95.5, 94.0]),
      (45, [97.7, 95.3, 93.0, 90.6]),
    ])
  })

  to_csv(rows + others)
}

test "a batch with its own shapes may start at 0, and is straight if it stays there"
    with scenarios {
  straight = series("A", :rancidity, 0.12, 14.0, [
    (35, [0.31, 0.49, 0.68, 0.87]),
    (40, [0.42, 0.72, 1.01, 1.31]),
    (45, [0.59, 1.06, 1.53, 2.0]),
  ])

  growing = series("B", :rancidity, 0.0, 14.0, [
    (35, [0.09, 0.14, 0.21, 0.32]),
    (40, [0.12, 0.23, 0.44, 0.85]),
    (45, [0.17, 0.48, 1.37, 3.88]),
  ])

  blank = straight.map(row => Measurement { ..row, batch: "C", value: 0.0 })
  report = """
    Shelf life at 25 °C: 301 days
    Limited by: rancidity in batch B

    Days to each limit, with 95% confidence
    attribute  limit        days  change       batches
    crunch     at least 6    748  straight     pooled (p = 1.000)
    rancidity  at most 4     301  exponential  differ (p < 0.001)
    vitamin    at least 75   978  straight     pooled (p = 1.000)

    Fits at 25 °C
    attribute  batch   start   per day  Ea kJ/mol  likeliest days  cautious days
    crunch     (all)    9.00  -0.00398       75.2             753            748
    rancidity  A       0.121  +0.00496       75.4             782            773
    rancidity  B      0.0549    +1.26%       71.3             341            301
    rancidity  C           0         0        0.0     not reached    not reached
    vitamin    (all)     100   -0.0253       74.7             990            978

    Rates per day in storage
    attribute  batch  stored at  measured  Arrhenius
    crunch     (all)      35 °C   -0.0107    -0.0106
    crunch     (all)      40 °C   -0.0170    -0.0170
    crunch     (all)      45 °C   -0.0268    -0.0268
    rancidity  A          35 °C   +0.0133    +0.0133
    rancidity  A          40 °C   +0.0212    +0.0213
    rancidity  A          45 °C   +0.0335    +0.0335
    rancidity  B          35 °C    +3.20%     +3.19%
    rancidity  B          40 °C    +4.96%     +4.98%
    rancidity  B          45 °C    +7.66%     +7.65%
    rancidity  C          35 °C         0          0
    rancidity  C          40 °C         0          0
    rancidity  C          45 °C         0          0
    vitamin    (all)      35 °C   -0.0668    -0.0672
    vitamin    (all)      40 °C    -0.107     -0.107
    vitamin    (all)      45 °C    -0.168     -0.168

    """

  with_tool(() => {
    expect run_command(usual_limits, input: with_rancidity(straight + growing + blank))
      == CommandResult { stdout: report }
  })
}

test "of two batches with their own shapes and too few temperatures, the first is named"
    with scenarios {
  growing = series("A", :rancidity, 0.8, 14.0, [
    (35, [0.97, 1.19, 1.44, 1.76]),
    (45, [1.31, 2.15, 3.52, 5.76]),
  ])

  straight = series("B", :rancidity, 0.8, 14.0, [
    (35, [1.05, 1.3, 1.55, 1.8]),
    (45, [1.43, 2.05, 2.68, 3.3]),
  ])

  complete = series("C", :rancidity, 0.8, 14.0, [
    (35, [1.42, 2.05, 2.67, 3.29]),
    (40, [1.79, 2.79, 3.78, 4.78]),
    (45, [2.36, 3.93, 5.49, 7.05]),
  ])

  with_tool(() => {
    expect run_command(usual_limits, input: with_rancidity(growing + straight + complete))
      == no_date([
        "rancidity in batch A was measured after day 0 at 2 temperatures, and needs 3 {unpooled}",
      ])
  })
}

test "batches that aren't covered go by their first row that's kept, if any is" with scenarios {
  input = example_without(row => row[0] is 'B' | 'C' and row.contains("vitamin"))
    .replace("value\n", "value\nC,55,7,vitamin,71.0\nD,55,7,rancidity,3.5\n")
  report = """
    Shelf life at 25 °C: 238 days
    Limited by: rancidity in batch C
    Not covered: crunch in batch D
    Not covered: rancidity in batch D
    Not covered: vitamin in batch D
    Not covered: vitamin in batch B
    Not covered: vitamin in batch C
    Ignored: 2 readings stored above 45 °C

    Days to each limit, with 95% confidence
    attribute  limit        days  change                              batches
    crunch     at least 6    356  straight (both fit; this is safer)  pooled (p = 0.391)
    rancidity  at most 4     238  exponential                         differ (p < 0.001)
    vitamin    at least 75   381  exponential                         only one

    Fits at 25 °C
    attribute  batch  start   per day  Ea kJ/mol  likeliest days  cautious days
    crunch     (all)   8.99  -0.00772       60.9             387            356
    rancidity  A      0.812   +0.485%       70.4             328            308
    rancidity  B      0.779   +0.519%       71.2             314            298
    rancidity  C      0.788   +0.623%       68.9             260            238
    vitamin    A       99.8  -0.0653%       96.0             437            381

    Rates per day in storage
    attribute  batch  stored at  measured  Arrhenius
    crunch     (all)      35 °C   -0.0173    -0.0171
    crunch     (all)      40 °C   -0.0247    -0.0250
    crunch     (all)      45 °C   -0.0363    -0.0362
    rancidity  A          35 °C    +1.22%     +1.22%
    rancidity  A          40 °C    +1.90%     +1.89%
    rancidity  A          45 °C    +2.89%     +2.89%
    rancidity  B          35 °C    +1.31%     +1.32%
    rancidity  B          40 °C    +2.06%     +2.05%
    rancidity  B          45 °C    +3.15%     +3.16%
    rancidity  C          35 °C    +1.55%     +1.54%
    rancidity  C          40 °C    +2.34%     +2.36%
    rancidity  C          45 °C    +3.58%     +3.58%
    vitamin    A          35 °C   -0.216%    -0.229%
    vitamin    A          40 °C   -0.432%    -0.417%
    vitamin    A          45 °C   -0.741%    -0.745%

    """

  with_tool(() => {
    expect run_command("{usual_limits} --max-oven 45", input: input)
      == CommandResult { stdout: report }
  })
}

test "the tables have a row for each listed temperature, though an oven has several"
    with scenarios {
  input = sound_trial(age => Values {
    crunch: shown(9.0 - age / 100.0, 1),
    rancidity: shown(0.8 + age / 200.0, 2),
    vitamin: shown(100.0 - age / 30.0, 1),
  })

  report = """
    Shelf life at 25 °C: 290 days
    Limited by: crunch in batch A

    Days to each limit, with 95% confidence
    attribute  limit        days  change    batches
    crunch     at least 6    290  straight  only one
    rancidity  at most 4     632  straight  only one
    vitamin    at least 75   735  straight  only one

    Fits at 25 °C
    attribute  batch  start   per day  Ea kJ/mol  likeliest days  cautious days
    crunch     A       8.99  -0.00983       60.4             303            290
    rancidity  A      0.800  +0.00503       59.6             636            632
    vitamin    A        100   -0.0335       59.7             746            735

    Rates per day in storage
    attribute  batch  stored at  measured  Arrhenius
    crunch     A       34.96 °C   -0.0213    -0.0216
    crunch     A       34.97 °C   -0.0220    -0.0216
    crunch     A       34.98 °C   -0.0211    -0.0216
    crunch     A       34.99 °C   -0.0231    -0.0217
    crunch     A       39.96 °C   -0.0320    -0.0315
    crunch     A       39.97 °C   -0.0315    -0.0315
    crunch     A       39.98 °C   -0.0306    -0.0315
    crunch     A       39.99 °C   -0.0326    -0.0316
    crunch     A       44.96 °C   -0.0451    -0.0454
    crunch     A       44.97 °C   -0.0458    -0.0454
    crunch     A       44.98 °C   -0.0449    -0.0454
    crunch     A       44.99 °C   -0.0469    -0.0455
    rancidity  A       34.96 °C   +0.0109    +0.0109
    rancidity  A       34.97 °C   +0.0109    +0.0109
    rancidity  A       34.98 °C   +0.0109    +0.0110
    rancidity  A       34.99 °C   +0.0109    +0.0110
    rancidity  A       39.96 °C   +0.0158    +0.0159
    rancidity  A       39.97 °C   +0.0159    +0.0159
    rancidity  A       39.98 °C   +0.0159    +0.0159
    rancidity  A       39.99 °C   +0.0157    +0.0159
    rancidity  A       44.96 °C   +0.0227    +0.0227
    rancidity  A       44.97 °C   +0.0227    +0.0227
    rancidity  A       44.98 °C   +0.0229    +0.0228
    rancidity  A       44.99 °C   +0.0228    +0.0228
    vitamin    A       34.96 °C   -0.0727    -0.0729
    vitamin    A       34.97 °C   -0.0731    -0.0730
    vitamin    A       34.98 °C   -0.0739    -0.0730
    vitamin    A       34.99 °C   -0.0716    -0.0731
    vitamin    A       39.96 °C    -0.106     -0.106
    vitamin    A       39.97 °C    -0.106     -0.106
    vitamin    A       39.98 °C    -0.105     -0.106
    vitamin    A       39.99 °C    -0.105     -0.106
    vitamin    A       44.96 °C    -0.151     -0.152
    vitamin    A       44.97 °C    -0.152     -0.152
    vitamin    A       44.98 °C    -0.152     -0.152
    vitamin    A       44.99 °C    -0.153     -0.152

    """

  with_tool(() => {
    expect run_command(usual_limits, input: input) == CommandResult { stdout: report }
  })
}

test "a cereal that starts past two limits gets 0 days, by the first attribute and batch"
    with scenarios {
  report = """
    Shelf life at 25 °C: 0 days
    Limited by: rancidity in batch A

    Days to each limit, with 95% confidence
    attribute  limit         days  change                              batches
    crunch     at least 6     356  straight (both fit; this is safer)  pooled (p = 0.391)
    rancidity  at most 0.5      0  exponential                         differ (p < 0.001)
    vitamin    at least 101     0  exponential                         pooled (p = 0.593)

    Fits at 25 °C
    attribute  batch  start   per day  Ea kJ/mol  likeliest days  cautious days
    crunch     (all)   8.99  -0.00772       60.9             387            356
    rancidity  A      0.812   +0.485%       70.4               0              0
    rancidity  B      0.779   +0.519%       71.2               0              0
    rancidity  C      0.788   +0.623%       68.9               0              0
    vitamin    (all)    100  -0.0662%       95.7               0              0

    Rates per day in storage
    attribute  batch  stored at  measured  Arrhenius
    crunch     (all)      35 °C   -0.0173    -0.0171
    crunch     (all)      40 °C   -0.0247    -0.0250
    crunch     (all)      45 °C   -0.0363    -0.0362
    rancidity  A          35 °C    +1.22%     +1.22%
    rancidity  A          40 °C    +1.90%     +1.89%
    rancidity  A          45 °C    +2.89%     +2.89%
    rancidity  B          35 °C    +1.31%     +1.32%
    rancidity  B          40 °C    +2.06%     +2.05%
    rancidity  B          45 °C    +3.15%     +3.16%
    rancidity  C          35 °C    +1.55%     +1.54%
    rancidity  C          40 °C    +2.34%     +2.36%
    rancidity  C          45 °C    +3.58%     +3.58%
    vitamin    (all)      35 °C   -0.228%    -0.232%
    vitamin    (all)      40 °C   -0.425%    -0.420%
    vitamin    (all)      45 °C   -0.748%    -0.749%

    """

  with_tool(() => {
    expect run_command("trial.csv --min-crunch 6 --max-rancidity 0.5 --min-vitamin 101")
      == CommandResult { stdout: report }
  })
}

test "there's no date if nothing reaches its limit in 100 years" with scenarios {
  with_tool(() => {
    expect run_command("trial.csv {usual_limits} --room -60") == no_date([never_reached])
  })
}
