// The packhouse acts on the printed text, so these tests run main and read its report back.
import server/scenarios { CommandResult }
import ./advice { Advice }
import ./command { Files }
import ./crop { Crop }
import ./packhouse { Job }
import ./policy { Policy }
import ./sample { Sample }
import ./sizes { Contract, TraySize }
import ./weights { Band }

type Row = List<Text>

// Cells are two or more spaces apart.
fn cells(line: Str) -> Row {
  line.split_text("  ").filter(cell => not cell.is_blank()).map(cell => Text(cell.trim()))
}

// The rows under a title, up to the next blank line.
fn section(report: Str, title: Str) -> List<Row> {
  found =
    report.split_text("\n\n").first_where(part => part.starts_with("{title}\n")) else return []
  found.lines()[1..].map(line => cells(line))
}

fn grams(text: Str) -> Int { text.to_int() else panic("{text} isn't a whole number") }

// A printed figure is right to its last digit. The billionth allows for float rounding.
fn shows(cell: Str, exact: F64, places: Int) -> Bool {
  figure = cell.to_float() else return false
  (cell.cut('.').1 else "").size == places
    and (figure - exact).abs() <= 0.5 / F64(10.pow(places)) + 1e-9 * (1.0 + exact)
}

fn shows_percent(cell: Str, fraction: F64) -> Bool {
  cell.strip_suffix("%") is some(figure) and shows(figure, 100.0 * fraction, 1)
}

fn sampled_in(job: Job, band: Band) -> Int {
  job.sample.weights.count(weight => F64(band.from) <= weight and weight < F64(band.below))
}

fn mark_for(job: Job, band: Band) -> Row {
  if sampled_in(job, band) < job.policy.min_sampled { ["uncertain"] } else { [] }
}

data Packed { size: TraySize, band: Band }

// Checks that the settings are on the step and give each reading one outlet, and returns the sizes
// that they pack.
fn read_settings(report: Str, job: Job) -> List<Packed> {
  rows = section(report, "GRADER SETTINGS")
  expect rows[0] == ["Scale reading", "Goes to"]
  if rows[1..] == [["any weight", "rejects"]] { return [] }

  var reached = grams(rows[1][0].trim_prefix("under ").trim_suffix(" g")), packed = List<Packed>()
  expect rows[1] == ["under {reached} g", "rejects"] and reached % job.policy.step == 0
  for row in rows[2..rows.size - 1] {
    below = grams(row[0].trim_prefix("{reached} to under ").trim_suffix(" g"))
    expect row[0] == "{reached} to under {below} g" and reached < below
    expect below % job.policy.step == 0
    band = Band { from: reached, below }
    reached = below
    if row[1..] == ["rejects"] { continue }

    [size] = job.sizes.filter(each => row[1] == "size {each.name}") else panic("{row} has no size")
    expect size.permitted.from <= band.from and band.below <= size.permitted.below
    expect row[2..] == mark_for(job, band)
    packed.push(Packed { size, band })
  }

  expect rows[rows.size - 1] == ["{reached} g and over", "rejects"]
  packed
}

fn expect_figures(row: Row, share: F64, trays: F64, value: F64, surplus_kg: F64) {
  expect shows_percent(row[1], share)
  expect shows(row[2], trays, 1)
  expect shows(row[3], value, 2)
  expect shows(row[4], surplus_kg, 1)
}

fn worth(size: TraySize, trays: F64) -> F64 {
  terms = size.contract else Contract {}
  wanted = if terms.max_trays is some(most) { min(trays, F64(most)) } else { trays }
  (wanted * F64(size.price.units) + (trays - wanted) * F64(terms.extra_price.units)) / 100.0
}

// Asks Python afresh about the printed boundaries, and works each figure out from its answers.
fn expect_packout(report: Str, job: Job, crop: Crop, packed: [Packed]) {
  rows = section(report, "EXPECTED FROM {job.lot_fruit.with_commas()} FRUIT")
  expect rows.size == packed.size + 3
  expect rows[0] == ["Size", "Fruit", "Trays", "Value", "Surplus kg", "g/tray", "Light", "Sampled"]

  var all_share = 0.0, all_trays = 0.0, all_value = 0.0, all_kg = 0.0
  for i, Packed { size, band } in packed {
    estimate = crop.estimate(band, size.count, size.promised_grams) else panic("it has no fruit")
    expect estimate.light_risk() <= job.policy.max_risk

    (share, tray_surplus) = (F64(estimate.share) / 1e9, F64(estimate.surplus_mg) / 1000.0)
    trays = share * F64(job.lot_fruit) / F64(size.count)
    (value, kg) = (worth(size, trays), trays * tray_surplus / 1000.0)
    row = rows[i + 1]
    expect row[0] == size.name and shows(row[5], tray_surplus, 0)
    expect_figures(row, share, trays, value, kg)
    expect row[6..8] == ["{estimate.light_risk()}%", "{sampled_in(job, band)}"]
    expect row[8..] == mark_for(job, band)

    all_share += share
    all_trays += trays
    all_value += value
    all_kg += kg
  }

  (total, rejects) = (rows[rows.size - 2], rows[rows.size - 1])
  expect total.size == 5 and total[0] == "Packed"
  expect_figures(total, all_share, all_trays, all_value, all_kg)
  expect rejects.size == 2
    and rejects[0] == "Rejects"
    and shows_percent(rejects[1], 1.0 - all_share)
}

// The printed bands and reasons are the ones that the claims on `advise` are about.
fn expect_verdicts(report: Str, job: Job, advice: Advice, packed: [Packed]) {
  var to_pack = List<Packed>(), left_out = List<Row>()
  for advised in advice.sizes {
    why: Text = match advised.verdict {
      :pack(band, _) => {
        to_pack.push(Packed { size: advised.size, band })
        continue
      }
      :skip(:no_fruit) => "no fruit is expected in its range"
      :skip(:no_fruit_on_step) => "the grader's steps leave it no band with fruit"
      :skip(:too_risky(least)) => "at best, {least}% of its trays would be light"
      :skip(:others_earn_more) => "it would add no earnings in its place in the order"
      :skip(:gives_way) => "it gives way to the contracts"
    }

    row: Row = ["size {advised.size.name}", why]
    left_out.push(row + mark_for(job, advised.size.permitted))
  }

  expect packed == to_pack
  expect section(report, "NOT RECOMMENDED") == left_out
}

// Is 0 unless the band is safe.
fn safe_trays(crop: Crop, job: Job, size: TraySize, band: Band) -> Int {
  estimate = crop.estimate(band, size.count, size.promised_grams) else return 0
  if estimate.light_risk() > job.policy.max_risk { return 0 }
  estimate.share * job.lot_fruit / 1_000_000_000 / size.count
}

fn possible_trays(crop: Crop, job: Job, size: TraySize) -> Int {
  var most = 0
  for from in size.permitted.from..size.permitted.below {
    for below in from + 1..=size.permitted.below {
      if from % job.policy.step != 0 or below % job.policy.step != 0 { continue }
      most = max(most, safe_trays(crop, job, size, Band { from, below }))
    }
  }

  most
}

fn total_worth(job: Job, advice: Advice) -> F64 {
  advice.sizes.sum(each => {
    :pack(_, estimate) = each.verdict else return 0.0
    worth(each.size, F64(estimate.share) / 1e9 * F64(job.lot_fruit) / F64(each.size.count))
  })
}

// Checks each contract's row, the minimums' cost and the warnings, and returns the total shortfall.
fn read_contracts(report: Str, job: Job, crop: Crop, advice: Advice, packed: [Packed]) -> Int {
  rows = section(report, "CONTRACTS")
  expect rows.is_empty() != job.has_contracts()
  if rows.is_empty() { return 0 }

  var all_short = 0, warnings = List<Row>()
  var expected: List<Row> = [["Size", "Min", "Max", "Whole trays", "Short", "Extra", "Possible"]]
  for size in job.line() {
    terms = size.contract else continue
    band = packed.first_where(each => each.size == size)?.band
    whole = if band is some(chosen) { safe_trays(crop, job, size, chosen) } else { 0 }
    (short, extra) = (max(terms.min_trays - whole, 0), max(whole - (terms.max_trays else whole), 0))
    most = terms.max_trays.map(trays => "{trays}") else "-"
    figures = [whole, short, extra, possible_trays(crop, job, size)].map(trays => "{trays}")
    row: Row = [size.name, "{terms.min_trays}", most]
    expected.push(row + figures + mark_for(job, band else size.permitted))
    all_short += short

    sampled = sampled_in(job, band else size.permitted)
    suggested = sampled * job.lot_fruit / job.sample.weights.size / size.count
    if short == 0 and suggested < terms.min_trays {
      trays = "{suggested} of the {terms.min_trays} trays owed"
      warnings.push(["Size {size.name} may fall short: its sampled fruit suggest {trays}."])
    }
  }

  expect rows[..expected.size] == expected
  expect rows[expected.size + 1..] == warnings
  cost = total_worth(job, job.advice_without_minimums()) - total_worth(job, advice)
  shown = rows[expected.size][0].trim_prefix("The minimums cost ").trim_suffix(" in value.")
  expect shows(shown, cost, 2) and not shown.starts_with("-")
  all_short
}

fn expect_footnotes(report: Str, job: Job) {
  var notes =
    "\n\nLight is the estimated share of light trays. The limit is {job.policy.max_risk}%.\n"
  if report.contains("  uncertain\n") {
    notes += "An uncertain size has fewer than {job.policy.min_sampled} sampled fruit. "
    notes += "Weigh more before relying on it.\n"
  }

  // What's proved of earnings holds for one order, so a report that pleads them has to give it.
  if section(report, "NOT RECOMMENDED").any(row => row[1].contains("earn")) {
    order = job.line().map(size => size.name).join(", ")
    notes += "From light to heavy, the sizes are kept in this order: {order}.\n"
  }

  small = job.line().filter(size => size.count <= 9).map(size => size.name)
  if not small.is_empty() {
    notes += "The risk is only rough for packs of fewer than 10 fruit, "
    notes += "so check-weigh these: {small.join(", ")}.\n"
  }

  expect report.ends_with(notes)
}

fn run_job(job: Job) -> CommandResult {
  var files = Files { sample: job.sample_csv(), sizes: job.sizes_csv() }
  if job.has_contracts() { files.contracts = job.contracts_csv() }

  var options = "--scale-error {job.scale_error} --fruit {job.lot_fruit}"
  if job.policy.step != 1 { options += " --step {job.policy.step}" }
  files.run("{options} --max-risk {job.policy.max_risk} --min-sampled {job.policy.min_sampled}")
}

// Runs `typed`, and expects the report for `job`.
fn expect_true_report(typed: Job, job: Job) {
  outcome = run_job(typed)
  (crop, advice) = (Crop.fit(job.sample.weights, job.scale_error), job.advice())
  packed = read_settings(outcome.stdout, job)
  expect_packout(outcome.stdout, job, crop, packed)
  expect_verdicts(outcome.stdout, job, advice, packed)
  expect_footnotes(outcome.stdout, job)
  short = read_contracts(outcome.stdout, job, crop, advice, packed)
  expect outcome.exit_code == if packed.is_empty() { 1 } else if short > 0 { 4 } else { 0 }
  if outcome.exit_code == 4 {
    expect outcome.stderr == "kiwisize: trays short of the contracts: {short}\n"
  }
}

test "every boundary, name, mark and figure reads back from the report" (seed: u64) with scenarios {
  set_time_limit(120s)
  job = Job.draw(seed)
  expect_true_report(job, job)
}

test "with contracts, so do their rows, their cost and the shortfall" (seed: u64) with scenarios {
  set_time_limit(120s)
  job = Job.draw_with_contracts(seed)
  expect_true_report(job, job)
}

test "with a step, so do boundaries that are multiples of it" (seed: u64) with scenarios {
  set_time_limit(120s)
  job = Job.draw_with_step(seed)
  expect_true_report(job, job)
}

// Drawn minimums seldom lie between the trays that are expected and those that the sample suggests.
test "with minimums that are only just filled, so do the warnings" (seed: u64) with scenarios {
  set_time_limit(120s)
  var job = Job.draw(seed)
  job.sizes = job.advice().sizes.map(each => {
    TraySize { ..each.size, contract: Contract { min_trays: each.whole_trays } }
  })

  expect_true_report(job, job)
}

// A spreadsheet's cell may hold a line break or a no-break space, and a pasted one unseen marks.
test "an oddly typed name can't fake a mark or a row" with scenarios {
  (typed, printed) = each(
    ("39  uncertain", "39 uncertain"),
    ("39\u{a0}\u{a0}uncertain", "39 uncertain"),
    ("39 \u{200b} uncertain", "39 uncertain"),
    ("large\n\n1 to under 9 g  size b", "large 1 to under 9 g size b"),
    ("gold\t36\u{200e}", "gold 36"),
    ("größe 果", "größe 果"),
    ("Packed", "Packed"),
    ("rejects", "rejects"),
  )

  expect_true_report(job_with_name(typed), job_with_name(printed))
}

fn job_with_name(name: Str) -> Job {
  permitted = Band { from: 90, below: 110 }
  Job {
    sample: Sample { weights: [100.0, 101.0] },
    scale_error: 1.0,
    sizes: [TraySize { name, count: 30, promised_grams: 2900, permitted, price: 9 }],
    policy: Policy { max_risk: 1, min_sampled: 2 },
    lot_fruit: 1000,
  }
}
