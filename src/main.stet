// leakplan [FILE] [--runs N] [--seed N]
//
// Reads a plant from the named file, or from standard input if there's none, and prints its plan.
import cli
import io
import system
import ./plan
import ./plant { Description, Invalid, Plant, Rose, Wind, parse }
import ./positions { positions }
import ./report
import ./rose_plan
import ./rose_report
import ./simulation
import ./year

// Plans where to mount gas detectors, for the plant that a JSON file describes.
data Options {
  file: cli.File?,  // the plant, which is read from standard input if there's no FILE
  runs: simulation.RunCount = 100,  // how many times to simulate each leak in each wind
  seed: u64 = 1,  // the same seed gives the same winds, and so the same plan
}

Options is cli.Cli { file as "FILE" }

const all_covered: u8 = 0
const some_uncatchable: u8 = 1
const bad_input: u8 = 2
const output_lost: u8 = 3

fn read_plant(file: cli.File?) -> Description {
  input = io.reader_or_stdin(file?.path())
  parse(input.read_all())
}

// Prints the message on standard error, with any control characters escaped, and returns the code.
fn report_error(exit_code: u8, message: Str) -> u8 {
  io.report(exit_code, "leakplan: {system.unquoted_line(message)}")
}

data Outcome { report: Text, covers_all: Bool }

fn plan_for_wind(plant: Plant, wind: Wind, options: Options) -> Outcome {
  runs = simulation.simulate_runs(plant, wind, options.runs, options.seed)
  chosen = plan.make_plan(plant, runs)
  Outcome {
    report: report.render(plant, runs, options.seed, chosen),
    covers_all: chosen.uncatchable.is_empty(),
  }
}

fn plan_for_rose(plant: Plant, rose: Rose, options: Options) -> Outcome {
  simulated = year.simulate_year(plant, rose, options.runs, options.seed)
  chosen = rose_plan.make_rose_plan(plant, simulated)
  Outcome {
    report: rose_report.render(plant, simulated, options.seed, chosen),
    covers_all: positions(plant.leaks).all(leak => chosen.covers(leak)),
  }
}

fn main() -> u8 {
  options = cli.read<Options>("leakplan") catch e { return cli.report(e) }
  described = read_plant(options.file) catch e {
    return match e {
      io.Error(problem) => report_error(bad_input, "{problem}")
      Invalid(problem) => report_error(bad_input, problem.message)
    }
  }

  outcome = match described.climate {
    :one_wind(wind) => plan_for_wind(described.plant, wind, options)
    :rose(rose) => plan_for_rose(described.plant, rose, options)
  }

  io.write_stdout(outcome.report) catch e {
    return report_error(output_lost, "the output is incomplete: {e}")
  }

  if outcome.covers_all { all_covered } else { some_uncatchable }
}
