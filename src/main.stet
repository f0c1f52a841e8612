// The command: reads a scenario, and prints the answer. Only this module uses files and streams.
import cli
import io
import system
import ./report
import ./scenario { Scenario }
import ./scenario_file
import ./solution { Solution }

// Finds a fire line that crews could finish in time.
data Options {
  scenario: cli.FileOrDash,  // a JSON file, or - for standard input
  steps: Bool,               // also print every step that each crew takes
  arrivals: Bool,            // also print the fire's arrival time at each cell
}

Options is cli.Cli { scenario as "SCENARIO" }

const exit_no_line: u8 = 1
const exit_bad_input: u8 = 2
const exit_output_lost: u8 = 3

// Apart from the help, nothing else is printed.
claim never uses Stdout except [print_answer, cli.read, cli.report]

fn report_error(exit_code: u8, message: Str) -> u8 {
  io.report(exit_code, "fireline: {system.unquoted_line(message)}")
}

fn main() -> u8 {
  claim before print_answer(answered, _) {
    any scenario_file.parse(_) returned parsed { identical(parsed, answered) }
  }

  claim every print_answer(_, _) returned exit_code { result == exit_code }

  options = cli.read<Options>("fireline") catch e { return cli.report(e) }
  source = io.reader_or_stdin(options.scenario.path()).read_all() catch e {
    return report_error(exit_bad_input, "{e}")
  }

  scenario = scenario_file.parse(source) catch e { return report_error(exit_bad_input, e.message) }

  print_answer(scenario, options)
}

fn print_answer(scenario: Scenario, options: Options) -> u8 {
  // Unless output is lost, it prints the report on this scenario's solution and nothing else, and
  // the exit code says whether a line qualifies.
  claim result == exit_output_lost or any report.write(solution, _, _) returned text {
    identical(solution.scenario, scenario)
      and io.printed() == text.bytes
      and result == if solution.answer is :found(_) { 0 } else { exit_no_line }
  }

  // Output is only called lost when writing it has failed.
  claim if result == exit_output_lost { io.with_stdout called and io.with_stdout never returned _ }

  solution = Solution(scenario)
  output = report.write(solution, options.steps, options.arrivals)
  io.with_stdout(add => add(output)) catch e {
    return report_error(exit_output_lost, "the output is incomplete: {e}")
  }

  if solution.answer is :found(_) { 0 } else { exit_no_line }
}
