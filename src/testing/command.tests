// Runs the whole command, and says what it's expected to answer. Its tests are in src/command/.

import server/scenarios { CommandResult, run_command }

pub const example: Str = embed "../../examples/oat-flakes.csv"
pub const example_report: Str = embed "../../examples/oat-flakes.txt"
pub const journey_report: Str = embed "../../examples/oat-flakes-journey.txt"
pub const usual_limits = "--min-crunch 6 --max-rancidity 4 --min-vitamin 75"

pub fn example_without(is_dropped: fn(Str) -> Bool) -> Text {
  example.lines().filter(row => not is_dropped(row)).join("\n")
}

// A report, cut at its blank lines.
pub data Report { opening: List<Text>, tables: List<Text> }

// Runs the command, which has to give a date.
pub fn report_for(options: Str, input: Str = example) -> Report {
  outcome = run_command(options, input: input)
  expect outcome.exit_code == 0 and outcome.stderr == ""
  sections = outcome.stdout.split_text("\n\n").map(section => "{section}")
  Report { opening: sections[0].lines().map(line => "{line}"), tables: sections[1..] }
}

pub const never_reached =
  "nothing reaches its limit in 100 years, so check the limits and the measurements"

// What a batch's refusal ends with.
pub const unpooled = "(the batch isn't pooled with others)"

// The answer to a trial that can't support a date. `notice` is a line that follows the reasons.
pub fn no_date(reasons: [Text], notice: Str? = none) -> CommandResult {
  var stderr = reasons.map(reason => "No date: {reason}.\n").join("")
  if notice is some(line) { stderr.add("{line}\n") }
  CommandResult { exit_code: 1, stderr }
}

pub fn in_every_attribute(problem: Str) -> List<Text> {
  ["crunch {problem}", "rancidity {problem}", "vitamin {problem}"]
}

// The answer to a bad file or option.
pub fn rejected(message: Str) -> CommandResult {
  CommandResult { exit_code: 2, stderr: "shelf-life: {message}\n" }
}

// The same, where std/cli chooses the words around the option's name.
pub fn is_rejected_for(outcome: CommandResult, option: Str) -> Bool {
  outcome.exit_code == 2 and outcome.stdout == "" and outcome.stderr.contains(option)
}
