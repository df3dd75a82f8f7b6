// The command: it reads the packhouse's files and prints the report.
import cli
import io
import system
import ./advice { LotFruit, Policy, RiskLimit }
import ./crop { ScaleError }
import ./report
import ./sample
import ./sheet
import ./sizes

// Sets a kiwifruit grader's weight boundaries, so that trays are rarely light.
data Options {
  sample: cli.File,           // CSV with the column weight_g
  sizes: cli.File,            // CSV with size, count, promised_g, from_g, below_g and price
  scale_error: ScaleError,    // the standard deviation of the grader's scale
  max_risk: RiskLimit = 1,    // how many of a size's trays may be light
  min_sampled: Size = 30,     // a size with fewer sampled fruit is uncertain
  fruit: LotFruit = 100_000,  // how many fruit will be graded
}

Options is cli.Cli {
  sample as "--sample FILE",
  sizes as "--sizes FILE",
  scale_error as "--scale-error GRAMS",
  max_risk as "--max-risk PERCENT"
}

const nothing_to_pack: u8 = 1
const bad_input: u8 = 2
const output_lost: u8 = 3

type Failure { exit_code: u8, message: Text }

fn load<T: Owned>(file: cli.File, parse: fn(Str) -> T fails sheet.Invalid) -> T {
  text = io.read_text(file.path()) catch e {
    fail Failure { exit_code: bad_input, message: "{e.unquoted()}" }
  }

  parse(text) catch e {
    fail Failure { exit_code: bad_input, message: "{file.text()}: {e.message}" }
  }
}

fn run(options: Options) {
  // The advice is for the sample and the sizes as they were parsed, and the options as given.
  claim before advice.advise(sampled, scale_error, tray_sizes, policy, lot) {
    (any sample.parse returned parsed { identical(parsed, sampled) })
      and (any sizes.parse returned parsed { parsed == tray_sizes })
      and identical(scale_error, options.scale_error)
      and policy.max_risk == options.max_risk
      and policy.min_sampled == options.min_sampled
      and lot == options.fruit
  }

  // A run that succeeds has printed that advice's report, and nothing else.
  claim if succeeds {
    any advice.advise returned advised { io.printed() == report.write(advised).bytes }
  }

  sampled = load(options.sample, sample.parse)
  tray_sizes = load(options.sizes, sizes.parse)
  policy = Policy { max_risk: options.max_risk, min_sampled: options.min_sampled }
  advised = advice.advise(sampled, options.scale_error, tray_sizes, policy, options.fruit)
  io.write_stdout(report.write(advised)) catch e {
    fail Failure { exit_code: output_lost, message: "the report is incomplete: {e}" }
  }

  if advised.bands().all(band => band is none) {
    fail Failure { exit_code: nothing_to_pack, message: "no size can be recommended" }
  }
}

fn main() -> u8 {
  options = cli.read<Options>("kiwisize") catch e { return cli.report(e) }
  run(options) catch failure {
    return io.report(failure.exit_code, "kiwisize: {system.unquoted_line(failure.message)}")
  }

  0
}
