// The command: it reads the packhouse's files and prints the report.
import cli
import io
import system
import ./advice
import ./contracts
import ./crop { ScaleError }
import ./policy { Policy, RiskLimit }
import ./pricing { LotFruit }
import ./report
import ./sample
import ./sheet
import ./sizes
import ./weights { Step }

// Sets a kiwifruit grader's weight boundaries, so that trays are rarely light.
data Options {
  sample: cli.File,           // CSV with the column weight_g
  sizes: cli.File,            // CSV with size, count, promised_g, from_g, below_g and price
  scale_error: ScaleError,    // the standard deviation of the grader's scale
  max_risk: RiskLimit = 1,    // how many of a size's trays may be light
  min_sampled: Size = 30,     // a size with fewer sampled fruit is uncertain
  fruit: LotFruit = 100_000,  // how many fruit will be graded
  contracts: cli.File?,       // CSV with size, min_trays, max_trays and extra_price
  step: Step = 1,             // every boundary is a multiple of this
}

Options is cli.Cli {
  sample as "--sample FILE",
  sizes as "--sizes FILE",
  scale_error as "--scale-error GRAMS",
  max_risk as "--max-risk PERCENT",
  contracts as "--contracts FILE",
  step as "--step GRAMS"
}

const nothing_to_pack: u8 = 1
const bad_input: u8 = 2
const output_lost: u8 = 3
const trays_short: u8 = 4

type Failure { exit_code: u8, message: Text }

fn load<T: Owned>(file: cli.File, parse: fn(Str) -> T fails sheet.Invalid) -> T {
  text = io.read_text(file.path()) catch e {
    fail Failure { exit_code: bad_input, message: "{e.unquoted()}" }
  }

  parse(text) catch e {
    fail Failure { exit_code: bad_input, message: "{file.text()}: {e.message}" }
  }
}

fn run(options: Options) {
  // The advice is for the files as they were parsed, and the options as given.
  claim before advice.advise(sampled, scale_error, _, policy, lot) {
    (any sample.parse returned parsed { identical(parsed, sampled) })
      and identical(scale_error, options.scale_error)
      and policy.max_risk == options.max_risk
      and policy.min_sampled == options.min_sampled
      and policy.step == options.step
      and lot == options.fruit
  }

  claim before advice.advise(sizes: tray_sizes) {
    any sizes.parse returned parsed {
      if options.contracts is none {
        parsed == tray_sizes
      } else {
        any contracts.parse(_, given) returned contracted {
          given == parsed and contracted == tray_sizes
        }
      }
    }
  }

  // A run that succeeds leaves no tray short, and has printed that advice's report and no more.
  claim if succeeds {
    any advice.advise returned advised {
      advised.shortfall() == 0 and io.printed() == report.write(advised).bytes
    }
  }

  sampled = load(options.sample, sample.parse)
  var tray_sizes = load(options.sizes, sizes.parse)
  if options.contracts is some(file) {
    tray_sizes = load(file, text => contracts.parse(text, tray_sizes))
  }

  policy = Policy {
    max_risk: options.max_risk,
    min_sampled: options.min_sampled,
    step: options.step,
  }

  advised = advice.advise(sampled, options.scale_error, tray_sizes, policy, options.fruit)
  io.write_stdout(report.write(advised)) catch e {
    fail Failure { exit_code: output_lost, message: "the report is incomplete: {e}" }
  }

  if advised.bands().all(band => band is none) {
    fail Failure { exit_code: nothing_to_pack, message: "no size can be recommended" }
  }

  short = advised.shortfall()
  if short > 0 {
    fail Failure { exit_code: trays_short, message: "trays short of the contracts: {short}" }
  }
}

fn main() -> u8 {
  options = cli.read<Options>("kiwisize", reject_repeats: true) catch e { return cli.report(e) }
  run(options) catch failure {
    return io.report(failure.exit_code, "kiwisize: {system.unquoted_line(failure.message)}")
  }

  0
}
