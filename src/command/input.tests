// Files and options that are read, and those that are refused.

import server/scenarios { CommandResult, run_command }
import ../main { with_tool }
import ../testing/command { example, example_report, rejected, usual_limits }
import ../trial { Celsius }

test "the columns' order and case, other columns and blanks change nothing" with scenarios {
  rows = example.lines()[1..].map(row => {
    [batch, celsius, day, attribute, value] = row.split(',').list() else panic("a row has 5 cells")
    note = if row == "A,35,21,vitamin,95.8" { `"resealed, dented"` } else { "" }
    "{value},{note}, {attribute[..1].upper_ascii()}{attribute[1..]} ,{day}, {batch},{celsius}\n"
  })

  input = "Value,Note, Attribute ,DAY,Batch,Temperature\n"
    + rows.chunks(39).map(batch => batch.join("")).join(",,,,,\n")
  with_tool(() => {
    expect run_command(usual_limits, input: input) == CommandResult { stdout: example_report }
  })
}

test "one bad row stops the run" with scenarios {
  with_tool(() => {
    expect run_command(usual_limits, input: example + "A,45,90,crunch,\n")
      == rejected(`line 119: value must be 0 or a positive number (1e-30 to 1e30), but it is ""`)
    expect run_command(usual_limits, input: example + "A,45,90\n")
      == rejected("a row has a different number of cells than the header, on line 119")
  })
}

test "two ditto marks in a column of notes don't hide the worst batch" with scenarios {
  with_tool(() => {
    var rows = example.lines().map(row => "{row},")
    rows[0] += "note"
    for at in [78, 117] { rows[at] += `"` }
    expect run_command(usual_limits, input: rows.join("\n"))
      == rejected("line 79: a quote takes in what looks like another row, so check for a stray one")
  })
}

test "bad files and options are refused" with scenarios {
  with_tool(() => {
    expect run_command("binary {usual_limits}") == rejected("the input isn't UTF-8 text")
    expect run_command("lost {usual_limits}") == rejected(`"lost": no such file or folder`)
    expect run_command("trial.csv") == rejected("--min-crunch is needed (see --help)")
    expect run_command("--min-crunch 0 --max-rancidity 4 --min-vitamin 75")
      == rejected("--min-crunch: must be a positive number (1e-30 to 1e30) (see --help)")
    expect run_command("{usual_limits} --room 298")
      == rejected("--room: must be from -100 to 200 degrees Celsius (see --help)")
  })
}

test "a second journey doesn't replace the first" with scenarios {
  with_tool(() => {
    expect run_command("trial.csv {usual_limits} --journey 30@38 --journey 7@30")
      == rejected("--journey was given twice (see --help)")
  })
}

test "any option with a value is refused by name if it's given twice" with scenarios {
  options = "{usual_limits} --room 25 --journey 30@38 --max-oven 45"
  with_tool(() => {
    // This keeps an option that's added later from being left out.
    help = run_command("--help").stdout
    names = help.words().filter(word => word.starts_with("--") and word != "--help")
    expect names.size >= 6 and names.all(name => options.contains(name))

    for pair in options.words().list().chunks(2) {
      for again in ["{pair[0]} {pair[1]}", "{pair[0]}={pair[1]}1"] {
        expect run_command("{again} trial.csv {options}")
          == rejected("{pair[0]} was given twice (see --help)")
      }
    }
  })
}
