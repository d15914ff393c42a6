// The option --max-oven.

import random
import server/scenarios { CommandResult, run_command }
import ../main { with_tool }
import ../testing/command {
  example, example_report, in_every_attribute, is_rejected_for, journey_report, never_reached,
  no_date, rejected, report_for, unpooled, usual_limits,
}

const hot_example: Str = embed "../../examples/oat-flakes-hot-oven.csv"

// Returns a report with one more line at the end of its opening lines.
fn with_line(text: Str, line: Str) -> Text {
  (top, some(tables)) = text.cut_text("\n\n") else panic("a report has tables")
  "{top}\n{line}\n\n{tables}"
}

test "an oven that was too hot is ignored on request, and the report says so" with scenarios {
  with_tool(() => {
    expect report_for(usual_limits, hot_example).opening[0] == "Shelf life at 25 °C: 362 days"
    expect run_command("{usual_limits} --max-oven 45", input: hot_example) == CommandResult {
      stdout: with_line(example_report, "Ignored: 27 readings stored above 45 °C"),
    }

    options = "{usual_limits} --max-oven 50 --journey 14@20,30@38,7@30"
    expect run_command(options, input: hot_example) == CommandResult {
      stdout: with_line(journey_report, "Ignored: 27 readings stored above 50 °C"),
    }
  })
}

test "readings from day 0, or at exactly the maximum, stay" with scenarios {
  with_tool(() => {
    input = example.replace(",25,0,", ",55,0,") + "B,47.51,21,vitamin,60.0\n"
    expect run_command("{usual_limits} --max-oven 47.5", input: input) == CommandResult {
      stdout: with_line(example_report, "Ignored: 1 reading stored above 47.5 °C"),
    }

    expect run_command("trial.csv {usual_limits} --max-oven 45") == CommandResult {
      stdout: with_line(example_report, "Ignored: 0 readings stored above 45 °C"),
    }
  })
}

test "the count of ignored readings follows the reasons for no date" with scenarios {
  with_tool(() => {
    reason = "was measured after day 0 at 2 temperatures, and needs 3"
    expect run_command("{usual_limits} --max-oven 44.99", input: hot_example)
      == no_date(in_every_attribute(reason), "Ignored: 63 readings stored above 44.99 °C")

    expect run_command("trial.csv {usual_limits} --room -60 --max-oven 45")
      == no_date([never_reached], "Ignored: 0 readings stored above 45 °C")
  })
}

test "an ignored oven doesn't vouch for a warm leg" with scenarios {
  with_tool(() => {
    options = "{usual_limits} --max-oven 50 --journey 10@30,2@48"
    reason = "was never stored as warm as leg 2"
    reasons: List<Text> = [
      "crunch {reason}",
      "rancidity in batch A {reason} {unpooled}",
      "vitamin {reason}",
    ]
    expect run_command(options, input: hot_example)
      == no_date(reasons, "Ignored: 27 readings stored above 50 °C")
  })
}

test "ignored readings still count as lines" with scenarios {
  with_tool(() => {
    input = hot_example.replace(",2.84", ",0.284")
    expect run_command("{usual_limits} --max-oven 45", input: input) == no_date(
      ["line 111: rancidity in batch C looks like a slipped decimal point"],
      "Ignored: 27 readings stored above 45 °C",
    )
  })
}

test "a row that can't be read stops the run, even from an ignored oven" with scenarios {
  with_tool(() => {
    expect run_command("{usual_limits} --max-oven 45", input: example + "A,55,7,crunch,\n")
      == rejected(`line 119: value must be 0 or a positive number (1e-30 to 1e30), but it is ""`)
    expect run_command("{usual_limits} --max-oven 45", input: example + "A,55,7,rancidity,<0.1\n")
      == rejected(
        `line 119: value must be 0 or a positive number (1e-30 to 1e30), but it is "<0.1"`
      )
  })
}

test "the maximum is read as the room is, and a bad one is refused by name" with scenarios {
  with_tool(() => {
    for text in ["45C", "45.555", "45.550", "+45", "1e2", "-5", "200", "200.01", "318", "NaN", ""] {
      as_room = run_command("trial.csv {usual_limits} --room={text}")
      outcome = run_command("trial.csv {usual_limits} --max-oven={text}")
      if as_room.exit_code == 2 {
        message = as_room.stderr.replace("--room", "--max-oven")
        expect outcome == CommandResult { exit_code: 2, stderr: message }
        expect message.contains("--max-oven")
      } else {
        expect outcome.exit_code != 2
      }
    }

    for option in ["--max-oven 45C", "--max-oven"] {
      expect is_rejected_for(run_command("trial.csv {usual_limits} {option}"), "--max-oven")
    }

    expect run_command("--help").stdout.contains("--max-oven CELSIUS")
  })
}

// A slow model of which readings are ignored, which goes by the text of a line in the file.
fn is_stored_above(line: Str, maximum: F64) -> Bool {
  cells = line.split(',').list()
  cells[1].to_float() is some(celsius) and celsius > maximum and cells[2] != "0"
}

// The hot example, shuffled, with wild values above 50 °C and some assays missing or only fresh.
fn untidy_trial(seed: u64) -> List<Text> {
  var rng = random.new(seed), rows = List<Text>()
  for row in hot_example.lines()[1..] {
    wild = ["0", "1e-30", "0.5", "900", "1e30"][rng.below(5)]
    is_hot = is_stored_above(row, 50.0)
    is_skipped = match row[0] {
      'B' => seed % 2 == 0 and row.contains("vitamin")
      'C' => seed % 3 == 0 and row.contains("vitamin") and not row.contains(",0,")
      else => false
    }

    if is_hot {
      rows.push("{row.cut_last(',').0},{wild}")
    } else if not is_skipped {
      rows.push(row.replace(",25,0,", if rng.below(2) == 0 { ",25,0," } else { ",60,0," }))
    }
  }

  rng.shuffle(edit rows)
  rows.insert(0, hot_example.lines()[0])
  rows
}

test "the answer is the one for blank lines in place of the ignored readings" with scenarios {
  lines = untidy_trial(u64(each(0..8)))
  maximum = each(40.0, 45.0, 54.99, 55.0)
  options = usual_limits + each("", " --journey 10@30,20@44")
  blanked = lines.map(line => if is_stored_above(line, maximum) { "" } else { line[..] })
  count = blanked.count(line => line.is_empty())
  notice = "Ignored: {count} readings stored above {maximum} °C"
  with_tool(() => {
    var expected = run_command(options, input: blanked.join("\n"))
    if expected.exit_code == 0 {
      expected.stdout = with_line(expected.stdout, notice)
    } else {
      expect expected.exit_code == 1 and maximum != 45.0
      expected.stderr += "{notice}\n"
    }

    expect run_command("{options} --max-oven {maximum}", input: lines.join("\n")) == expected
  })
}
