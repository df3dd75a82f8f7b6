// The command: it reads the packhouse's files and prints the report.
import cli
import io
import system
import ./sample
import ./sheet
import ./sizes

// Sets a kiwifruit grader's weight boundaries.
data Options {
  sample: cli.File,  // a CSV file of sampled fruit, with the column weight_g
  // a CSV file with the columns size, count, promised_g, from_g, below_g and price
  sizes: cli.File,
}

Options is cli.Cli { sample as "--sample FILE", sizes as "--sizes FILE" }

const bad_input: u8 = 2
const output_lost: u8 = 3

type Failure { exit_code: u8, message: Text }

fn load<T: Owned>(file: cli.File, parse: fn(Str) -> T fails sheet.Invalid) -> T {
  text = io.read_text(file.path()) catch e {
    fail Failure { exit_code: bad_input, message: "{e.unquoted()}" }
  }

  parse(text) catch e {
    fail Failure { exit_code: bad_input, message: "{file.text()}: {e.message}" }
  }
}

fn run(options: Options) {
  fruit = load(options.sample, sample.parse)
  tray_sizes = load(options.sizes, sizes.parse)
  lines = tray_sizes.map(size => "{size.name}: {fruit.count_in(size.permitted)} sampled\n")
  io.write_stdout(lines.join("")) catch e {
    fail Failure { exit_code: output_lost, message: "the report is incomplete: {e}" }
  }
}

fn main() -> u8 {
  options = cli.read<Options>("kiwisize") catch e { return cli.report(e) }
  run(options) catch failure {
    return io.report(failure.exit_code, "kiwisize: {system.unquoted_line(failure.message)}")
  }

  0
}
