// The option --journey.

import server/scenarios { CommandResult, run_command }
import ../journey { Journey }
import ../main { with_tool }
import ../testing/command {
  example, is_rejected_for, journey_report, never_reached, no_date, report_for, unpooled,
  usual_limits,
}
import ../testing/sheets { series, to_csv }
import ../trial

// Returns what a journey's report has above the usual tables, and checks that those are unchanged.
pub fn journey_part(legs: Str, options: Str = usual_limits, input: Str = example) -> Text {
  shipped = report_for("{options} --journey {legs}", input)
  usual = report_for(options, input).tables
  expect shipped.tables[1..]
    == usual.map(text => text.replace("each limit,", "each limit without the journey,"))
  "{shipped.opening.join("\n")}\n\n{shipped.tables[0]}"
}

test "the example gets its report for a journey" with scenarios {
  with_tool(() => {
    expect run_command("trial.csv {usual_limits} --journey 14@20,30@38,7@30")
      == CommandResult { stdout: journey_report }
  })
}

test "a hot journey can change the limiting attribute" with scenarios {
  with_tool(() => {
    expect journey_part("35@45") == """
      Shelf life with the journey, then at 25 °C: 71 days
      Limited by: vitamin
      Left on arrival: 36 days

      Days to each limit, if the journey ended after each leg
      leg  days  counted at  crunch  rancidity  vitamin
        1    35       45 °C     240         90       71
      """
  })
}

test "a life that runs out on the way still gets a date" with scenarios {
  with_tool(() => {
    expect journey_part("10@30,60@45,5@30") == """
      Shelf life with the journey, then at 25 °C: 46 days
      Limited by: vitamin
      Left on arrival: none, it runs out in leg 2

      Days to each limit, if the journey ended after each leg
      leg  days  counted at  crunch  rancidity  vitamin
        1    10       30 °C     351        232      398
        2    60       45 °C     152         51       46
        3     5       30 °C     150         51       46
      """
  })
}

test "cool legs are counted at the room's temperature" with scenarios {
  with_tool(() => {
    expect journey_part("200@10,38@-5") == """
      Shelf life with the journey, then at 25 °C: 238 days
      Limited by: rancidity in batch C
      Left on arrival: 0 days

      Days to each limit, if the journey ended after each leg
      leg  days  counted at  crunch  rancidity  vitamin
        1   200       25 °C     356        238      407
        2    38       25 °C     356        238      407
      """
  })
}

test "a journey's report says 1 day, and not 1 days" with scenarios {
  with_tool(() => {
    expect journey_part("237@25").lines()[2] == "Left on arrival: 1 day"
    expect journey_part("2@45", "--min-crunch 6 --max-rancidity 4 --min-vitamin 98.5").lines()[0]
      == "Shelf life with the journey, then at 25 °C: 1 day"
  })
}

test "a leg's row says if a limit isn't reached" with scenarios {
  with_tool(() => {
    text = journey_part("1@-30,100@45", "{usual_limits} --room -20")
    expect text.lines()[6..].map(row => row.contains("not reached")) == [true, false]
  })
}

test "a leg that's warmer than the ovens withholds the date" with scenarios {
  with_tool(() => {
    reason = "was never stored as warm as leg 2"
    expect run_command("trial.csv {usual_limits} --journey 10@30,3@45.5,1@50") == no_date([
      "crunch {reason}",
      "rancidity in batch A {reason} {unpooled}",
      "vitamin {reason}",
    ])
  })
}

test "a trial with no date gets the same refusal with a journey" with scenarios {
  crunch = series("A", :crunch, 9.03, 15.0, [
    (25, [8.81, 8.55, 8.31]),
    (35, [8.68, 8.42, 8.1]),
    (45, [7.64, 6.35, 5.02]),
  ])

  others = trial.read(example).filter(row => row.batch == "A" and row.attribute != :crunch)
  refuted = to_csv(others + crunch)
  legs = each("80@45", "80@50")
  contradicted = "crunch in batch A stales faster at 25 °C than the fit allows, "
    + "so heat doesn't predict it {unpooled}"
  (room, input, reason) = each((25, refuted[..], contradicted[..]), (-60, example, never_reached))
  with_tool(() => {
    options = "{usual_limits} --room {room}"
    expect run_command(options, input: input) == no_date([reason])
    expect run_command("{options} --journey {legs}", input: input) == no_date([reason])
  })
}

test "a bad journey is refused by its option's name" with scenarios {
  with_tool(() => {
    for option in ["--journey 30@38,0@30", "--journey -5@30", "--journey=", "--journey"] {
      expect is_rejected_for(run_command("trial.csv {usual_limits} {option}"), "--journey")
    }
  })
}

test "a leg's temperature is read as the room's is" with scenarios {
  with_tool(() => {
    for text in ["22.555", "22.550", "+25", "1e1", ".5", "5.", "-0", "025", "2_5", "298", "1e-3"] {
      outcome = run_command("trial.csv {usual_limits} --room {text}")
      if Journey.read("1@{text}") is some(route) {
        expect outcome == run_command("trial.csv {usual_limits} --room {route.legs[0].temperature}")
      } else {
        expect is_rejected_for(outcome, "--room")
      }
    }
  })
}
