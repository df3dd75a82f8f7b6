// Made-up jobs for the tests: all that a packhouse gives the command.
import random
import ./advice { Advice }
import ./contracts
import ./crop { ScaleError }
import ./orchard { Orchard }
import ./policy { Policy, RiskLimit }
import ./sample { Sample }
import ./sizes { Contract, ExtraPrice, Price, TraySize }
import ./weights { Band, FruitGrams, Step }

pub const sizes_heading = "size,count,promised_g,from_g,below_g,price"
pub const contracts_heading = "size,min_trays,max_trays,extra_price"

// The weights are separated by spaces.
pub fn sample_file(weighed: Str) -> Text { "weight_g\n{weighed.words().list().join("\n")}\n" }

pub fn sizes_file(rows: Str) -> Text { "{sizes_heading}\n{rows}" }

pub fn contracts_file(rows: Str) -> Text { "{contracts_heading}\n{rows}" }

// The names in these rows of a sizes file, in their order on the line.
pub fn line_names(rows: Str) -> Text {
  sizes.parse(sizes_file(rows)).map(size => size.name).join(" ")
}

pub fn sizes_refusal(rows: Str) -> Text {
  _ = sizes.parse(sizes_file(rows)) catch e { return e.message }
  "accepted"
}

pub data Job {
  sample: Sample,
  scale_error: ScaleError,
  sizes: List<TraySize>,  // in no order
  policy: Policy,
  lot_fruit: Int,
}

pub fn one_of<T: Copy>(edit rng: random.Rng, choices: [T]) -> T { choices[rng.below(choices.size)] }

pub fn Job.draw(seed: u64) -> Job {
  var rng = random.new(seed), weights = List<FruitGrams>(), drawn = List<TraySize>()
  source = one_of(edit rng, Orchard.all)

  // In whole grams, many fruit lie on a boundary.
  steps_per_gram = one_of(edit rng, [1.0, 10.0])
  for _ in 0..one_of(edit rng, [2, 12, 60, 300]) {
    weights.push((source.pick(edit rng) * steps_per_gram).round() / steps_per_gram)
  }

  for i in 0..=rng.below(8) { drawn.push(draw_size(edit rng, "{i}")) }
  Job {
    sample: Sample { weights },
    scale_error: one_of(edit rng, [0.0, 0.5, 1.5, 6.0]),
    sizes: drawn,
    policy: Policy {
      max_risk: one_of(edit rng, [RiskLimit(0.01), 1, 2.5, 40]),
      min_sampled: one_of(edit rng, [0, 1, 2, 5, 30]),
    },
    lot_fruit: one_of(edit rng, [1, 7200, 100_000, 50_000_000]),
  }
}

// Ranges overlap, nest, leave gaps and miss the crop. A fruit's price is one of a few whole
// numbers of cents, so that sizes often tie.
fn draw_size(edit rng: random.Rng, name: Str) -> TraySize {
  from = if rng.below(10) == 0 { 400 } else { 60 + rng.below(90) }
  width = 1 + rng.below(40)
  count = one_of(edit rng, [1, 4, 9, 10, 18, 25, 33, 42])
  TraySize {
    name,
    count,
    promised_grams: count * (from - 5 + rng.below(width + 8)) + rng.below(count),
    permitted: Band { from, below: from + width },
    price: Price.units(count * one_of(edit rng, [20, 21, 35])),
  }
}

// The first size always has a contract, and most of the others do.
pub fn Job.draw_with_contracts(seed: u64) -> Job {
  var job = Job.draw(seed), rng = random.new(~seed)
  for i in 0..job.sizes.size {
    if i == 0 or rng.below(3) > 0 {
      job.sizes[i].contract = draw_contract(edit rng, job.sizes[i].count, job.lot_fruit)
    }
  }

  job
}

// Minimums run from none to more than a size could fill. An extra price may tie with a full one.
fn draw_contract(edit rng: random.Rng, count: Int, lot_fruit: Int) -> Contract {
  min_trays = (lot_fruit * one_of(edit rng, [0, 0, 1, 10, 30, 100])).ceil_div(100 * count)
  if rng.below(3) == 0 { return Contract { min_trays } }
  Contract {
    min_trays,
    max_trays: min_trays + lot_fruit * one_of(edit rng, [0, 1, 10]) / (100 * count),
    extra_price: ExtraPrice.units(count * one_of(edit rng, [0, 0, 7, 20])),
  }
}

// Half of these jobs have contracts. The wider steps leave many sizes with no band.
pub fn Job.draw_with_step(seed: u64) -> Job {
  var rng = random.new(seed +% 1)
  var job = if rng.below(2) == 0 { Job.draw(seed) } else { Job.draw_with_contracts(seed) }
  job.policy.step = one_of(edit rng, [Step(2), 2, 3, 5, 5, 7, 10, 100])
  job
}

pub fn Job.has_contracts(self) -> Bool { @sizes.any(size => size.contract is not none) }

// The sizes in their order on the line, as they're read from the job's files.
pub fn Job.line(self) -> List<TraySize> {
  listed = sizes.parse(@sizes_csv())
  if @has_contracts() { contracts.parse(@contracts_csv(), listed) } else { listed }
}

pub fn Job.advice(self) -> Advice { @advice_for(@line()) }

// Sets every minimum to 0, and leaves the sizes in the order that the minimums gave them.
pub fn Job.advice_without_minimums(self) -> Advice {
  @advice_for(@line().map(size => {
    TraySize { ..size, contract: size.contract.map(terms => Contract { ..terms, min_trays: 0 }) }
  }))
}

fn Job.advice_for(self, line: [TraySize]) -> Advice {
  advice.advise(@sample, @scale_error, line, @policy, @lot_fruit)
}

pub fn Job.sample_csv(self) -> Text {
  sample_file(@sample.weights.map(grams => "{grams}").join(" "))
}

pub fn Job.sizes_csv(self) -> Text {
  var rows = ""
  for size in @sizes {
    rows += "\"{size.name}\",{size.count},{size.promised_grams},"
    rows += "{size.permitted.from},{size.permitted.below},{size.price}\n"
  }

  sizes_file(rows)
}

pub fn Job.contracts_csv(self) -> Text {
  var rows = ""
  for size in @sizes {
    contract = size.contract else continue
    rows += "\"{size.name}\",{contract.min_trays},"
    rows += if contract.max_trays is some(most) { "{most},{contract.extra_price}\n" } else { ",\n" }
  }

  contracts_file(rows)
}
