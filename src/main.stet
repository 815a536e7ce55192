// leakplan [FILE]
//
// Reads a plant from the named file, or from standard input if there's none.
import cli
import io
import system
import ./plant

// Plans where to mount gas detectors, for the plant that a JSON file describes.
data Options { file: cli.File? }

Options is cli.Cli { file as "FILE" }

const bad_input: u8 = 2
const output_lost: u8 = 3

fn read_plant(file: cli.File?) -> plant.Plant {
  input = io.reader_or_stdin(file?.path())
  plant.parse(input.read_all())
}

// Prints the message on standard error, with any control characters escaped, and returns the code.
fn report_error(exit_code: u8, message: Str) -> u8 {
  io.report(exit_code, "leakplan: {system.unquoted_line(message)}")
}

fn main() -> u8 {
  options = cli.read<Options>("leakplan") catch e { return cli.report(e) }
  described = read_plant(options.file) catch e {
    return match e {
      io.Error(problem) => report_error(bad_input, "{problem}")
      plant.Invalid(problem) => report_error(bad_input, problem.message)
    }
  }

  io.write_stdout("leaks: {described.leaks.size}, sites: {described.sites.size}\n") catch e {
    return report_error(output_lost, "the output is incomplete: {e}")
  }

  0
}
