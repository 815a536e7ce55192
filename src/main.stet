// leakplan [FILE] [--runs N] [--seed N]
//
// Reads a plant from the named file, or from standard input if there's none, and prints its plan.
import cli
import io
import system
import ./plan
import ./plant
import ./report
import ./simulation

// Plans where to mount gas detectors, for the plant that a JSON file describes.
data Options {
  file: cli.File?,  // the plant, which is read from standard input if there's no FILE
  runs: simulation.RunCount = 100,  // how many winds to simulate each leak in
  seed: u64 = 1,  // the same seed gives the same winds, and so the same plan
}

Options is cli.Cli { file as "FILE" }

const all_covered: u8 = 0
const some_uncatchable: u8 = 1
const bad_input: u8 = 2
const output_lost: u8 = 3

fn read_plant(file: cli.File?) -> plant.Plant {
  input = io.reader_or_stdin(file?.path())
  plant.parse(input.read_all())
}

// Prints the message on standard error, with any control characters escaped, and returns the code.
fn report_error(exit_code: u8, message: Str) -> u8 {
  io.report(exit_code, "leakplan: {system.unquoted_line(message)}")
}

fn main() -> u8 {
  options = cli.read<Options>("leakplan") catch e { return cli.report(e) }
  described = read_plant(options.file) catch e {
    return match e {
      io.Error(problem) => report_error(bad_input, "{problem}")
      plant.Invalid(problem) => report_error(bad_input, problem.message)
    }
  }

  runs = simulation.simulate_runs(described, described.wind, options.runs, options.seed)
  chosen = plan.make_plan(described, runs)
  io.write_stdout(report.render(described, runs, options.seed, chosen)) catch e {
    return report_error(output_lost, "the output is incomplete: {e}")
  }

  if chosen.uncatchable.is_empty() { all_covered } else { some_uncatchable }
}
