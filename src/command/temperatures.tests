// Each attribute needs a batch that was stored at three temperatures.

import server/scenarios { run_command }
import ../main { with_tool }
import ../testing/command {
  example, example_without, in_every_attribute, no_date, report_for, unpooled, usual_limits,
}
import ../testing/sheets { series, to_csv }

test "with too few temperatures there's no date, and every reason is given" with scenarios {
  with_tool(() => {
    input = example_without(row => {
      row.contains("vitamin") or (row.starts_with("C,40") and row.contains("rancidity"))
    })

    expect run_command(usual_limits, input: input) == no_date([
      "rancidity in batch C was measured after day 0 at 2 temperatures, and needs 3 {unpooled}",
      "vitamin was measured after day 0 at 0 temperatures, and needs 3",
    ])
  })
}

test "a batch to each oven gives no date" with scenarios {
  // The batches last 469, 375 and 300 days. Each was measured on day 0, and then every 21 days.
  rows = series("A", :crunch, 9.02, 21.0, [(35, [8.83, 8.7, 8.58, 8.42])])
    + series("A", :rancidity, 0.8, 21.0, [(35, [0.99, 1.19, 1.44, 1.83])])
    + series("A", :vitamin, 100.2, 21.0, [(35, [98.73, 97.67, 96.93, 95.41])])
    + series("B", :crunch, 8.99, 21.0, [(40, [8.81, 8.51, 8.32, 8.06])])
    + series("B", :rancidity, 0.79, 21.0, [(40, [1.26, 1.91, 2.79, 4.3])])
    + series("B", :vitamin, 100.02, 21.0, [(40, [97.88, 96.4, 94.91, 92.47])])
    + series("C", :crunch, 8.96, 21.0, [(45, [8.62, 8.25, 7.94, 7.57])])
    + series("C", :rancidity, 0.8, 21.0, [(45, [1.88, 4.35, 10.59, 23.97])])
    + series("C", :vitamin, 100.23, 21.0, [(45, [96.99, 94.15, 91.12, 88.31])])

  with_tool(() => {
    reason = "has no batch that was measured after day 0 at 3 temperatures"
    expect run_command(usual_limits, input: to_csv(rows)) == no_date(in_every_attribute(reason))
  })
}

test "pooled batches with two ovens are covered, beside one with three" with scenarios {
  with_tool(() => {
    input = example_without(row => {
      row.contains(",40,") and row.contains("vitamin") and not row.starts_with("A")
    })

    expect report_for(usual_limits, input).opening
      == ["Shelf life at 25 °C: 238 days", "Limited by: rancidity in batch C"]
    expect run_command(usual_limits, input: input).stdout.contains("at least 75   393")
  })
}

test "a batch that was only measured fresh withholds the date if it isn't pooled" with scenarios {
  with_tool(() => {
    expect run_command(usual_limits, input: example + "D,25,0,rancidity,0.8\n") == no_date([
      "rancidity in batch D was measured after day 0 at 0 temperatures, and needs 3 {unpooled}",
    ])
  })
}
