// The "Not covered" lines.

import server/scenarios { CommandResult, run_command }
import ../main { with_tool }
import ../testing/command { example, example_without, report_for, usual_limits }
import ./journey { journey_part }

test "a date says which batches it doesn't cover" with scenarios {
  with_tool(() => {
    partial = example_without(row => row.starts_with("C") and row.contains("rancidity"))
    expect report_for(usual_limits, partial).opening == [
      "Shelf life at 25 °C: 298 days",
      "Limited by: rancidity in batch B",
      "Not covered: rancidity in batch C",
    ]

    // Batch B keeps its vitamin reading from day 0.
    input = example_without(row => {
      (row.starts_with("C") and not row.contains("rancidity"))
        or (row.starts_with("B") and row.contains("vitamin") and not row.contains(",0,"))
    })

    expect report_for(usual_limits, input).opening == [
      "Shelf life at 25 °C: 238 days",
      "Limited by: rancidity in batch C",
      "Not covered: crunch in batch C",
      "Not covered: vitamin in batch B",
      "Not covered: vitamin in batch C",
    ]
  })
}

test "a journey's date says which batches it doesn't cover" with scenarios {
  with_tool(() => {
    input = example_without(row => row.starts_with("C") and row.contains("rancidity"))
    expect journey_part("90@5,20@32.5", "{usual_limits} --room 22.5", input) == """
      Shelf life with the journey, then at 22.5 °C: 346 days
      Limited by: rancidity in batch B
      Not covered: rancidity in batch C
      Left on arrival: 236 days

      Days to each limit, if the journey ended after each leg
      leg  days  counted at  crunch  rancidity  vitamin
        1    90     22.5 °C     433        376      558
        2    20     32.5 °C     410        346      509
      """
  })
}

test "a batch whose rows are all ignored is named as not covered" with scenarios {
  with_tool(() => {
    input = example + "D,55,7,rancidity,3.5\n"
    expect report_for("{usual_limits} --max-oven 45 --journey 14@20,30@38,7@30", input).opening == [
      "Shelf life with the journey, then at 25 °C: 174 days",
      "Limited by: rancidity in batch C",
      "Not covered: crunch in batch D",
      "Not covered: rancidity in batch D",
      "Not covered: vitamin in batch D",
      "Left on arrival: 123 days",
      "Ignored: 1 reading stored above 45 °C",
    ]
  })
}

test "an attribute whose readings in a batch are all ignored isn't covered there" with scenarios {
  with_tool(() => {
    input = example_without(row => row.starts_with("C") and row.contains("rancidity"))
    expect report_for("{usual_limits} --max-oven 45", input + "\nC,55,7,rancidity,2.24").opening
      == [
        "Shelf life at 25 °C: 298 days",
        "Limited by: rancidity in batch B",
        "Not covered: rancidity in batch C",
        "Ignored: 1 reading stored above 45 °C",
      ]
  })
}

test "batches that aren't covered go by their first row that's kept, if any is" with scenarios {
  input = example_without(row => row[0] is 'B' | 'C' and row.contains("vitamin"))
    .replace("value\n", "value\nC,55,7,vitamin,71.0\nD,55,7,rancidity,3.5\n")
  report = """
    Shelf life at 25 °C: 238 days
    Limited by: rancidity in batch C
    Not covered: crunch in batch D
    Not covered: rancidity in batch D
    Not covered: vitamin in batch D
    Not covered: vitamin in batch B
    Not covered: vitamin in batch C
    Ignored: 2 readings stored above 45 °C

    Days to each limit, with 95% confidence
    attribute  limit        days  change                              batches
    crunch     at least 6    356  straight (both fit; this is safer)  pooled (p = 0.391)
    rancidity  at most 4     238  exponential                         differ (p < 0.001)
    vitamin    at least 75   381  exponential                         only one

    Fits at 25 °C
    attribute  batch  start   per day  Ea kJ/mol  likeliest days  cautious days
    crunch     (all)   8.99  -0.00772       60.9             387            356
    rancidity  A      0.812   +0.485%       70.4             328            308
    rancidity  B      0.779   +0.519%       71.2             314            298
    rancidity  C      0.788   +0.623%       68.9             260            238
    vitamin    A       99.8  -0.0653%       96.0             437            381

    Rates per day in storage
    attribute  batch  stored at  measured  Arrhenius
    crunch     (all)      35 °C   -0.0173    -0.0171
    crunch     (all)      40 °C   -0.0247    -0.0250
    crunch     (all)      45 °C   -0.0363    -0.0362
    rancidity  A          35 °C    +1.22%     +1.22%
    rancidity  A          40 °C    +1.90%     +1.89%
    rancidity  A          45 °C    +2.89%     +2.89%
    rancidity  B          35 °C    +1.31%     +1.32%
    rancidity  B          40 °C    +2.06%     +2.05%
    rancidity  B          45 °C    +3.15%     +3.16%
    rancidity  C          35 °C    +1.55%     +1.54%
    rancidity  C          40 °C    +2.34%     +2.36%
    rancidity  C          45 °C    +3.58%     +3.58%
    vitamin    A          35 °C   -0.216%    -0.229%
    vitamin    A          40 °C   -0.432%    -0.417%
    vitamin    A          45 °C   -0.741%    -0.745%

    """

  with_tool(() => {
    expect run_command("{usual_limits} --max-oven 45", input: input)
      == CommandResult { stdout: report }
  })
}
