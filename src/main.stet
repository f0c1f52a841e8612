// The command: reads a scenario, and prints the answer. Only this module uses files and streams.
import cli
import io
import system
import ./fire
import ./report
import ./scenario_file
import ./search
import ./spread { Spread }

// Finds a fire line that crews could finish in time.
data Options {
  scenario: cli.FileOrDash,  // a JSON file, or - for standard input
  steps: Bool,               // also print every step that each crew takes
  arrivals: Bool,            // also print the fire's arrival time at each cell
}

Options is cli.Cli { scenario as "SCENARIO" }

const exit_no_line: u8 = 1
const exit_bad_input: u8 = 2
const exit_output_lost: u8 = 3

fn report_error(exit_code: u8, message: Str) -> u8 {
  io.report(exit_code, "fireline: {system.unquoted_line(message)}")
}

fn main() -> u8 {
  options = cli.read<Options>("fireline") catch e { return cli.report(e) }
  source = io.reader_or_stdin(options.scenario.path()).read_all() catch e {
    return report_error(exit_bad_input, "{e}")
  }

  scenario = scenario_file.parse(source) catch e { return report_error(exit_bad_input, e.message) }

  arrivals = fire.arrival_times(scenario, Spread(scenario))
  answer = search.solve(scenario, arrivals)
  var output = report.describe(scenario, arrivals, answer)
  if options.steps and answer is :found(plan) {
    output.add("\n{report.step_table(scenario, arrivals, plan)}")
  }

  if options.arrivals { output.add("\n{report.arrival_table(scenario, arrivals)}") }
  io.with_stdout(add => add(output)) catch e {
    return report_error(exit_output_lost, "the output is incomplete: {e}")
  }

  if answer is :found(_) { 0 } else { exit_no_line }
}
