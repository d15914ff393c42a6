import cli
import io
import ./assessment { Limit }
import ./journey { Journey }
import ./max_oven { Ignored }
import ./report
import ./shelf_life { Limits, NoDate }
import ./shipping
import ./trial { Celsius, Measurement }

const no_date_code: u8 = 1
const bad_input_code: u8 = 2
const lost_output_code: u8 = 3

// Estimates a cereal's shelf life from warm storage trials.
// FILE, or else standard input, is CSV with the columns batch, temperature (Celsius), day,
// attribute (crunch, rancidity or vitamin) and value. Each limit is in its attribute's own unit.
// A journey has 1 to 20 legs, of 1 to 3650 days each. A leg's temperature is taken as steady and
// exact, and one that's cooler than the room is counted at the room's.
// Readings from day 0 are never ignored, whatever temperature they're listed under.
data Options {
  file: cli.File?,
  min_crunch: Limit,     // the least crunch that's acceptable
  max_rancidity: Limit,  // the most rancidity that's acceptable
  min_vitamin: Limit,    // the least vitamin content that's acceptable
  room: Celsius = 25,    // the temperature on the shelf
  journey: Journey?,     // the legs before the shelf, as days@Celsius: 14@20,30@38,7@30
  max_oven: Celsius?,    // ignore readings that were stored above this temperature
}

Options is cli.Cli {
  file as "FILE",
  min_crunch as "--min-crunch VALUE",
  max_rancidity as "--max-rancidity VALUE",
  min_vitamin as "--min-vitamin VALUE",
  room as "--room CELSIUS",
  journey as "--journey LEGS",
  max_oven as "--max-oven CELSIUS"
}

fn read_trial(file: cli.File?) -> List<Measurement> {
  bytes = io.reader_or_stdin(file?.path()).read_all()
  trial.read(bytes.utf8() else fail trial.ReadError.not_utf8)
}

fn refuse(no_date: NoDate, ignored: Ignored?) -> u8 {
  io.print_error(report.explain(no_date, ignored))
  no_date_code
}

fn main() -> u8 {
  // Readings are selected from every row that was read, by the maximum that was asked for.
  claim before max_oven.select(rows, maximum) {
    last read_trial returned all_rows
      and identical(rows, all_rows)
      and last cli.read<Options> returned asked
      and maximum == asked.max_oven
  }

  // The estimate gets just that selection, and each limit and the room from its own option.
  claim before shelf_life.estimate(readings, given, room) {
    last max_oven.select returned selected
      and identical(readings, selected)
      and last cli.read<Options> returned asked
      and given.crunch == asked.min_crunch
      and given.rancidity == asked.max_rancidity
      and given.vitamin == asked.min_vitamin
      and room == asked.room
  }

  // Only that estimate's report is written, so a bad row or a refusal never comes with a date.
  claim before report.describe(described, room, ignored) {
    last shelf_life.estimate(_, _, estimated_for) returned estimated
      and identical(described, estimated)
      and room == estimated_for
      and last max_oven.select returned selected
      and ignored == selected.ignored
  }

  // The journey that was asked for starts from that estimate, so a refusal stays a refusal.
  claim before shipping.estimate(in_room, traveled) {
    last shelf_life.estimate returned estimated
      and identical(in_room, estimated)
      and last cli.read<Options> returned asked
      and asked.journey == traveled
  }

  claim before report.describe_journey(described, in_room, room, ignored) {
    last shipping.estimate returned with_journey
      and identical(described, with_journey)
      and last shelf_life.estimate(_, _, estimated_for) returned estimated
      and identical(in_room, estimated)
      and room == estimated_for
      and last max_oven.select returned selected
      and ignored == selected.ignored
  }

  claim before report.explain(_, ignored) {
    last max_oven.select returned selected and ignored == selected.ignored
  }

  claim before io.write_stdout(bytes) {
    last cli.read<Options> returned asked
      and if asked.journey is none {
        last report.describe returned text and bytes == text.bytes
      } else {
        last report.describe_journey returned text and bytes == text.bytes
      }
  }

  claim never uses Stdout except [io.write_stdout, cli.read, cli.report]

  options = cli.read<Options>("shelf-life", reject_repeats: true) catch e { return cli.report(e) }
  measurements = read_trial(options.file) catch e {
    io.print_error("shelf-life: {e}")
    return bad_input_code
  }

  limits = Limits {
    crunch: options.min_crunch,
    rancidity: options.max_rancidity,
    vitamin: options.min_vitamin,
  }

  selection = max_oven.select(measurements, options.max_oven)
  life = shelf_life.estimate(selection, limits, options.room) catch e {
    return refuse(e, selection.ignored)
  }

  output = if options.journey is some(route) {
    shipped = shipping.estimate(life, route) catch e { return refuse(e, selection.ignored) }
    report.describe_journey(shipped, life, options.room, selection.ignored)
  } else {
    report.describe(life, options.room, selection.ignored)
  }

  io.write_stdout(output) catch e {
    return io.report(lost_output_code, "shelf-life: the report was lost: {e}")
  }

  0
}
