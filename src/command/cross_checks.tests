// Staling that heat slows, boxes near the room's temperature, and ovens with several temperatures.

import server/scenarios { CommandResult, run_command }
import ../main { with_tool }
import ../testing/command {
  example, in_every_attribute, no_date, report_for, unpooled, usual_limits,
}
import ../testing/recipes { Recipe, two_reactions }
import ../testing/sheets { Values, one_box, series, shown, thermometer, to_csv }
import ../trial { Celsius, Measurement }

fn unpredicted(subject: Str, problem: Str) -> CommandResult {
  no_date(["{subject} {problem}, so heat doesn't predict it {unpooled}"])
}

test "ovens whose labels were swapped give no date" with scenarios {
  with_tool(() => {
    input = example.lines().map(row => {
      if row.contains(",35,") { row.replace(",35,", ",45,") } else { row.replace(",45,", ",35,") }
    })

    reason = "stales more slowly when it's warmer, so heat doesn't predict it"
    expect run_command(usual_limits, input: input.join("\n")) == no_date(in_every_attribute(reason))
  })
}

test "crunch that heat slows gets no date, with each box at its own temperature" with scenarios {
  var rows = one_box("A", 35, 0.0, Values {})
  for (setting, loss) in [(35.0, 0.02), (45.0, 0.004), (55.0, 0.03)] {
    for day in 30..=180 by 30 {
      listed = thermometer(setting - F64(day) / 300.0)
      rows += one_box("A", listed, F64(day), Values { crunch: shown(9.0 - loss * F64(day), 2) })
    }
  }

  with_tool(() => {
    expect run_command(usual_limits, input: to_csv(rows))
      == unpredicted("crunch in batch A", "stales more slowly when it's warmer")
  })
}

// The cereal with two reactions, whose readings are high and low by turns, by the share `error`. A
// box is listed under its oven's temperature, less `drift` for each of its days.
fn rancid_trial(coolest: Celsius = 25, error: F64 = 0.0, drift: F64 = 0.0) -> Text {
  // These energies are 2,400 and 20,400 kelvins, times the gas constant.
  cereal = Recipe {
    ..two_reactions,
    energy: 19.954710,
    hot_energy: 169.615037,
    temperatures: [coolest, 35, 45, 55],
  }

  boxes = cereal.samples().filter(box => box.day > 0.0 or box.temperature == coolest)
  to_csv(boxes.flat_map(box => {
    listed = thermometer(F64(box.temperature) - drift * box.day)
    share = if box.day % 60.0 == 0.0 { 1.0 + error } else { 1.0 - error }
    one_box("A", listed, box.day, Values { rancidity: shown(box.staleness * share, 2) })
  }))
}

fn rancid_at(celsius: Str) -> CommandResult {
  unpredicted("rancidity in batch A", "stales faster at {celsius} °C than the fit allows")
}

test "boxes that go rancid in the room before the date withhold it" with scenarios {
  with_tool(() => {
    expect run_command(usual_limits, input: example + "C,25,42,rancidity,1.9\n")
      == unpredicted("rancidity in batch C", "stales faster at 25 °C than the fit allows")

    expect report_for(usual_limits, example + "C,25,42,rancidity,1.02\n").opening[1]
      == "Limited by: rancidity in batch C"
  })
}

test "boxes that go rancid in the room withhold the date, with readings 5% off" with scenarios {
  input = rancid_trial(error: 0.05)
  expect input.contains("A,25.00,180,rancidity,4.92\n")
  with_tool(() => {
    expect run_command(usual_limits, input: input) == rancid_at("25")
  })
}

test "boxes that go rancid up to 5 °C above the room withhold the date" with scenarios {
  (celsius, is_covered) = each((25.1, true), (30.0, true), (30.01, false))
  input = rancid_trial(coolest: thermometer(celsius))
  with_tool(() => {
    outcome = run_command(usual_limits, input: input)
    expect if is_covered { outcome == rancid_at("{celsius}") } else { outcome.exit_code == 0 }
  })
}

test "boxes that go rancid in the room withhold the date, each at its own temperature"
    with scenarios {
  input = rancid_trial(drift: 1.0 / 3000.0)
  with_tool(() => {
    expect run_command(usual_limits, input: input) == rancid_at("24.99")
  })
}

test "boxes a little above the room may pass the limit before the date, as the fit says"
    with scenarios {
  // Each was measured every 50 days. At 30 °C, rancidity is past its limit on day 200.
  crunch = series("A", :crunch, 9.0, 50.0, [
    (30, [8.83, 8.53, 8.38, 8.12]),
    (35, [8.71, 8.5, 8.16, 7.87]),
    (40, [8.66, 8.32, 7.92, 7.57]),
  ])

  rancidity = series("A", :rancidity, 0.8, 50.0, [
    (30, [1.68, 2.55, 3.42, 4.29]),
    (35, [2.21, 3.64, 5.07, 6.49]),
    (40, [3.07, 5.32, 7.61, 9.9]),
  ])

  vitamin = series("A", :vitamin, 100.3, 50.0, [
    (30, [97.46, 95.49, 92.78, 91.29]),
    (35, [96.12, 93.5, 91.59, 87.65]),
    (40, [96.19, 92.06, 88.05, 84.69]),
  ])

  input = to_csv(crunch + rancidity + vitamin)
  report = """
    Shelf life at 25 °C: 300 days
    Limited by: rancidity in batch A

    Days to each limit, with 95% confidence
    attribute  limit        days  change                              batches
    crunch     at least 6    812  straight (both fit; this is safer)  only one
    rancidity  at most 4     300  straight                            only one
    vitamin    at least 75   667  straight (both fit; this is safer)  only one

    Fits at 25 °C
    attribute  batch  start   per day  Ea kJ/mol  likeliest days  cautious days
    crunch     A       9.02  -0.00346       38.3             873            812
    rancidity  A      0.794   +0.0106       75.2             301            300
    vitamin    A       99.8   -0.0333       43.1             743            667

    Rates per day in storage
    attribute  batch  stored at  measured  Arrhenius
    crunch     A          30 °C  -0.00447   -0.00446
    crunch     A          35 °C  -0.00569   -0.00571
    crunch     A          40 °C  -0.00725   -0.00724
    rancidity  A          30 °C   +0.0175    +0.0175
    rancidity  A          35 °C   +0.0285    +0.0285
    rancidity  A          40 °C   +0.0455    +0.0455
    vitamin    A          30 °C   -0.0438    -0.0444
    vitamin    A          35 °C   -0.0595    -0.0586
    vitamin    A          40 °C   -0.0763    -0.0766

    """

  with_tool(() => {
    expect run_command(usual_limits, input: input) == CommandResult { stdout: report }
  })
}

// A trial that follows the Arrhenius equation, in which each box is listed at a temperature of its
// own. `values_at` takes a box's age, in days in the room.
fn sound_trial(values_at: fn(F64) -> Values) -> Text {
  var rows = List<Measurement>()
  for setting in [35.0, 40.0, 45.0] {
    for day in (if setting == 45.0 { 21 } else { 0 })..=84 by 21 {
      celsius = setting - F64(day) / 2100.0
      age = F64(day) * (7200.0 * (1.0 / 298.15 - 1.0 / (celsius + 273.15))).exp()
      rows += one_box("A", thermometer(celsius), F64(day), values_at(age))
    }
  }

  to_csv(rows)
}

test "a sound trial keeps its date and its tables, with each box at its own temperature"
    with scenarios {
  // Crunch lasts 300 days.
  input = sound_trial(age => Values { crunch: shown(9.0 - age / 100.0, 1) })
  with_tool(() => {
    expect report_for(usual_limits, input).opening
      == ["Shelf life at 25 °C: 290 days", "Limited by: crunch in batch A"]
    expect run_command(usual_limits, input: input).stdout.count("34.96 °C") == 3

    // The limit on a leg is the warmest box, and not the ovens' setting.
    expect run_command("{usual_limits} --journey 1@44.99", input: input).exit_code == 0
    expect run_command("{usual_limits} --journey 1@45", input: input)
      == no_date(in_every_attribute("in batch A was never stored as warm as leg 1 {unpooled}"))
  })
}

test "the tables have a row for each listed temperature, though an oven has several"
    with scenarios {
  input = sound_trial(age => Values {
    crunch: shown(9.0 - age / 100.0, 1),
    rancidity: shown(0.8 + age / 200.0, 2),
    vitamin: shown(100.0 - age / 30.0, 1),
  })

  report = """
    Shelf life at 25 °C: 290 days
    Limited by: crunch in batch A

    Days to each limit, with 95% confidence
    attribute  limit        days  change    batches
    crunch     at least 6    290  straight  only one
    rancidity  at most 4     632  straight  only one
    vitamin    at least 75   735  straight  only one

    Fits at 25 °C
    attribute  batch  start   per day  Ea kJ/mol  likeliest days  cautious days
    crunch     A       8.99  -0.00983       60.4             303            290
    rancidity  A      0.800  +0.00503       59.6             636            632
    vitamin    A        100   -0.0335       59.7             746            735

    Rates per day in storage
    attribute  batch  stored at  measured  Arrhenius
    crunch     A       34.96 °C   -0.0213    -0.0216
    crunch     A       34.97 °C   -0.0220    -0.0216
    crunch     A       34.98 °C   -0.0211    -0.0216
    crunch     A       34.99 °C   -0.0231    -0.0217
    crunch     A       39.96 °C   -0.0320    -0.0315
    crunch     A       39.97 °C   -0.0315    -0.0315
    crunch     A       39.98 °C   -0.0306    -0.0315
    crunch     A       39.99 °C   -0.0326    -0.0316
    crunch     A       44.96 °C   -0.0451    -0.0454
    crunch     A       44.97 °C   -0.0458    -0.0454
    crunch     A       44.98 °C   -0.0449    -0.0454
    crunch     A       44.99 °C   -0.0469    -0.0455
    rancidity  A       34.96 °C   +0.0109    +0.0109
    rancidity  A       34.97 °C   +0.0109    +0.0109
    rancidity  A       34.98 °C   +0.0109    +0.0110
    rancidity  A       34.99 °C   +0.0109    +0.0110
    rancidity  A       39.96 °C   +0.0158    +0.0159
    rancidity  A       39.97 °C   +0.0159    +0.0159
    rancidity  A       39.98 °C   +0.0159    +0.0159
    rancidity  A       39.99 °C   +0.0157    +0.0159
    rancidity  A       44.96 °C   +0.0227    +0.0227
    rancidity  A       44.97 °C   +0.0227    +0.0227
    rancidity  A       44.98 °C   +0.0229    +0.0228
    rancidity  A       44.99 °C   +0.0228    +0.0228
    vitamin    A       34.96 °C   -0.0727    -0.0729
    vitamin    A       34.97 °C   -0.0731    -0.0730
    vitamin    A       34.98 °C   -0.0739    -0.0730
    vitamin    A       34.99 °C   -0.0716    -0.0731
    vitamin    A       39.96 °C    -0.106     -0.106
    vitamin    A       39.97 °C    -0.106     -0.106
    vitamin    A       39.98 °C    -0.105     -0.106
    vitamin    A       39.99 °C    -0.105     -0.106
    vitamin    A       44.96 °C    -0.151     -0.152
    vitamin    A       44.97 °C    -0.152     -0.152
    vitamin    A       44.98 °C    -0.152     -0.152
    vitamin    A       44.99 °C    -0.153     -0.152

    """

  with_tool(() => {
    expect run_command(usual_limits, input: input) == CommandResult { stdout: report }
  })
}
