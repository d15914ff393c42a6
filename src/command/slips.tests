// Decimal points that slipped.

import server/scenarios { run_command }
import ../main { with_tool }
import ../testing/command { example, no_date, report_for, usual_limits }

test "a slipped decimal point withholds the date, and its line is named" with scenarios {
  with_tool(() => {
    expect run_command(usual_limits, input: example.replace(",2.84", ",0.284"))
      == no_date(["line 93: rancidity in batch C looks like a slipped decimal point"])

    // A blank line counts.
    input = example.replace("value\n", "value\n\n").replace(",8.66", ",86.6")
    expect run_command(usual_limits, input: input)
      == no_date(["line 6: crunch in batch A looks like a slipped decimal point"])
  })
}

test "every slip is named, by attribute and then by line" with scenarios {
  with_tool(() => {
    input = example.replace(",2.84", ",0.284").replace(",5.99", ",59.9") + "A,40,84,rancidity,40.1"
    reason = "looks like a slipped decimal point"
    expect run_command(usual_limits, input: input) == no_date([
      "line 116: crunch in batch C {reason}",
      "line 93: rancidity in batch C {reason}",
      "line 119: rancidity in batch A {reason}",
    ])
  })
}

test "a smaller typo is used as it stands" with scenarios {
  with_tool(() => {
    expect report_for(usual_limits, example.replace(",2.84", ",2.48")).opening
      == ["Shelf life at 25 °C: 253 days", "Limited by: rancidity in batch C"]
  })
}
