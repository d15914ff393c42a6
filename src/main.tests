// The command's main job. Each of its other features has a file in src/command/.

import server/scenarios { CommandResult, run_command }
import ./testing/command {
  example, example_report, never_reached, no_date, report_for, usual_limits,
}

// Installs the command beside trial.csv, which is the example, and a file that isn't text.
pub fn with_tool(scene: fn()) {
  files: [(Str, [u8])] = [("trial.csv", example), ("binary", [255])]
  scenarios.run(main, autostart: false, files: files, scene)
}

test "the example gets its report from a file or from standard input" with scenarios {
  with_tool(() => {
    expect run_command("trial.csv {usual_limits}") == CommandResult { stdout: example_report }
    expect run_command(usual_limits, input: example) == CommandResult { stdout: example_report }
  })
}

test "each option reaches its own limit or the room" with scenarios {
  with_tool(() => {
    expect report_for("--min-crunch 8 --max-rancidity 4 --min-vitamin 75").opening[1]
      == "Limited by: crunch"
    expect report_for("--min-crunch 6 --max-rancidity 4 --min-vitamin 101").opening
      == ["Shelf life at 25 °C: 0 days", "Limited by: vitamin"]
    expect report_for("{usual_limits} --room 22.5").opening[0] == "Shelf life at 22.5 °C: 297 days"
  })
}

test "a cereal that starts past two limits gets 0 days, by the first attribute and batch"
    with scenarios {
  report = """
    Shelf life at 25 °C: 0 days
    Limited by: rancidity in batch A

    Days to each limit, with 95% confidence
    attribute  limit         days  change                              batches
    crunch     at least 6     356  straight (both fit; this is safer)  pooled (p = 0.391)
    rancidity  at most 0.5      0  exponential                         differ (p < 0.001)
    vitamin    at least 101     0  exponential                         pooled (p = 0.593)

    Fits at 25 °C
    attribute  batch  start   per day  Ea kJ/mol  likeliest days  cautious days
    crunch     (all)   8.99  -0.00772       60.9             387            356
    rancidity  A      0.812   +0.485%       70.4               0              0
    rancidity  B      0.779   +0.519%       71.2               0              0
    rancidity  C      0.788   +0.623%       68.9               0              0
    vitamin    (all)    100  -0.0662%       95.7               0              0

    Rates per day in storage
    attribute  batch  stored at  measured  Arrhenius
    crunch     (all)      35 °C   -0.0173    -0.0171
    crunch     (all)      40 °C   -0.0247    -0.0250
    crunch     (all)      45 °C   -0.0363    -0.0362
    rancidity  A          35 °C    +1.22%     +1.22%
    rancidity  A          40 °C    +1.90%     +1.89%
    rancidity  A          45 °C    +2.89%     +2.89%
    rancidity  B          35 °C    +1.31%     +1.32%
    rancidity  B          40 °C    +2.06%     +2.05%
    rancidity  B          45 °C    +3.15%     +3.16%
    rancidity  C          35 °C    +1.55%     +1.54%
    rancidity  C          40 °C    +2.34%     +2.36%
    rancidity  C          45 °C    +3.58%     +3.58%
    vitamin    (all)      35 °C   -0.228%    -0.232%
    vitamin    (all)      40 °C   -0.425%    -0.420%
    vitamin    (all)      45 °C   -0.748%    -0.749%

    """

  with_tool(() => {
    expect run_command("trial.csv --min-crunch 6 --max-rancidity 0.5 --min-vitamin 101")
      == CommandResult { stdout: report }
  })
}

test "there's no date if nothing reaches its limit in 100 years" with scenarios {
  with_tool(() => {
    expect run_command("trial.csv {usual_limits} --room -60") == no_date([never_reached])
  })
}
