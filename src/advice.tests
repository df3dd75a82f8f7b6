import ./contracts
import ./crop { Risk }
import ./packhouse { Job, contracts_file, sizes_file }
import ./sizes { Contract }

const usual = Policy { max_risk: 1, min_sampled: 30 }

// Has three fruit in each gram from 70 up to 150.
fn flat_sample() -> Sample {
  Sample { weights: List.filled_by(240, i => 70.0 + (F64(i) + 0.5) / 3.0) }
}

fn read_sizes(rows: Str) -> List<TraySize> { sizes.parse(sizes_file(rows)) }

fn advice_for(rows: Str, policy: Policy = usual) -> List<SizeAdvice> {
  advise(flat_sample(), 1.0, read_sizes(rows), policy, 100_000).sizes
}

fn bands(rows: Str, policy: Policy = usual) -> Text { show_bands(advice_for(rows, policy)) }

fn show_bands(advised: [SizeAdvice]) -> Text {
  advised
    .map(each => if each.verdict is :pack(band, _) { "{band.from}..{band.below}" } else { "none" })
    .join(" ")
}

// From 94 g, a tray averages 3,672 g with a deviation of 28.4 g, so 0.6% are light. From 93 g, it
// averages 3,654 g with a deviation of 30.1 g, so 3.6% are.
test "a size reaches down as far as the permitted risk lets it" {
  expect bands("a,36,3600,80,110,10") == "94..110"
  expect bands("a,36,3600,80,110,10", Policy { ..usual, max_risk: 5 }) == "93..110"
}

test "by any estimate, a risk on the limit is permitted, and one just above it isn't" {
  (risk, expected) = each((Risk(1), "100..101"), (1.01, "none"))
  alone = Estimate { share: 5, smoothed_risk: risk, as_weighed_risk: none, surplus_mg: 0 }
  crop.Crops.estimate.answer_next(
    each(
      alone,
      Estimate { ..alone, as_weighed_risk: 0 },
      Estimate { ..alone, smoothed_risk: 0, as_weighed_risk: risk },
      Estimate { ..alone, runt_risk: 0 },
      Estimate { ..alone, smoothed_risk: 0, as_weighed_risk: 0, runt_risk: risk },
    )
  )

  expect bands("a,36,3600,100,101,10") == expected
}

test "contested fruit goes to the size that pays more for each fruit" {
  expect bands("a,36,3000,90,115,10\nb,30,3000,105,130,10") == "90..105 105..130"
  expect bands("a,36,3000,90,115,13\nb,30,3000,105,130,10") == "90..115 115..130"
}

test "where a fruit earns the same in either size, it goes where less is given away" {
  expect bands("a,36,3000,90,115,12\nb,30,3000,105,130,10") == "90..105 105..130"
}

test "a cheap size takes the fruit above a dear one's range, whatever it's called" {
  cheap = each("a", "c")
  expect bands("{cheap},36,3550,95,150,8\nb,36,3550,95,110,10") == "95..110 110..150"
}

test "a size that isn't packed has a reason" {
  expect advice_for("a,10,3000,300,400,10")[0].verdict == :skip(:no_fruit)
  expect advice_for("a,36,3600,80,95,10")[0].verdict == :skip(:too_risky(100))
  expect advice_for("a,36,3000,90,130,20\nb,30,3000,105,130,10")[1].verdict
    == :skip(:others_earn_more)
}

test "uncertainty goes by the fruit in the chosen band, and not in the permitted range" {
  (min_sampled, expected) = each((48, false), (49, true))
  found = advice_for("a,36,3600,80,110,10", Policy { ..usual, min_sampled })[0]
  expect found.sampled == 48 and found.is_uncertain == expected
}

test "a size that's left out is uncertain by the fruit in its permitted range" {
  (min_sampled, expected) = each((45, false), (46, true))
  found = advice_for("a,36,3600,80,95,10", Policy { ..usual, min_sampled })[0]
  expect found.verdict is :skip(_) and found.sampled == 45 and found.is_uncertain == expected
}

// With no step, the first band is 94..110 and the second is 91..109.
test "a boundary doesn't go to the nearest step if that's too risky, or out of range" {
  expect bands("a,36,3600,80,110,10", Policy { ..usual, step: 10 }) == "100..110"
  expect bands("a,36,3000,91,109,10", Policy { ..usual, step: 5 }) == "95..105"
}

// With no step, they meet at 101 g.
test "where two sizes have no step in common, the fruit between them is rejected" {
  expect bands("a,36,3000,90,104,10\nb,30,3000,101,130,10", Policy { ..usual, step: 5 })
    == "90..100 105..130"
}

test "the widest step still has bands, though none starts at 0" {
  expect bands("a,36,3000,1,299,10", Policy { ..usual, step: 100 }) == "100..200"
}

// These ranges hold no multiple of the step, just one, and two that are above all the fruit.
test "a size that the step keeps from its fruit isn't said to have none" {
  (range, sampled) = each(("101,149", 144), ("90,110", 60), ("101,300", 147))
  found = advice_for("a,36,3000,{range},10", Policy { ..usual, step: 100 })[0]
  expect found.verdict == :skip(:no_fruit_on_step)
  expect found.sampled == sampled and not found.is_uncertain and found.possible_trays == 0
}

test "the step isn't blamed for a range that has no fruit" {
  range = each("301,349", "300,400")
  expect advice_for("a,10,3000,{range},10", Policy { ..usual, step: 100 })[0].verdict
    == :skip(:no_fruit)
}

// By default, the lot has about 1,000 fruit in each gram.
fn contracted(rows: Str, terms: Str, lot: LotFruit = 76_000) -> List<SizeAdvice> {
  offered = contracts.parse(contracts_file(terms), read_sizes(rows))
  advise(flat_sample(), 1.0, offered, usual, lot).sizes
}

test "past its maximum, a size keeps contested fruit only if its extra price pays more" {
  rows = "a,36,3000,90,115,13\nb,30,3000,105,130,10"
  expect show_bands(contracted(rows, "a,,100,12.01")) == "90..115 115..130"
  expect show_bands(contracted(rows, "a,,100,11.99")) == "90..105 105..130"
}

test "an extra price that pays the same for a fruit leaves it to the giveaway" {
  (price, terms) = each((13, "a,,100,12"), (12, "a,,500,12"), (12, "b,,600,10"))
  expect show_bands(contracted("a,36,3000,90,115,{price}\nb,30,3000,105,130,10", terms))
    == "90..105 105..130"
}

test "fruit that could only make worthless trays goes to rejects" {
  expect show_bands(contracted("a,36,3000,90,115,13", "a,,100,")) == "90..94"
  expect contracted("a,36,3000,90,115,13", "a,,0,")[0].verdict == :skip(:others_earn_more)
}

// Each size would earn 50.00, though a cent can be shared exactly among 25 fruit and not among 33.
test "of two sizes whose buyers pay the same in all, the one that gives away less is packed" {
  lot = each(76_000, 76_001, Int.max_value())
  rows =
    each("a,25,2400,100,101,10\nb,33,3290,100,101,5", "a,33,3200,100,101,10\nb,25,2490,100,101,5")
  expect show_bands(contracted(rows, "a,,5,\nb,,10,", lot)) == "none 100..101"
}

test "a cent still counts at the largest lot and price" {
  rows = "a,1,1,100,101,1000000000\nb,1,2,100,101,1000000000"
  (most, expected) = each((999_999_999, "100..101 none"), (1_000_000_000, "none 100..101"))
  terms = "a,,1000000000,999999999.99\nb,,{most},999999999.99"
  expect show_bands(contracted(rows, terms, Int.max_value())) == expected
}

test "a minimum takes just enough fruit from a size that pays more" {
  rows = "a,36,3000,90,115,10\nb,30,3000,105,130,10"
  expect show_bands(contracted(rows, "a,1,,")) == "90..105 105..130"
  expect show_bands(contracted(rows, "a,540,,")) == "90..110 110..130"
}

test "no minimum takes a size over the risk limit or out of its range" {
  expect show_bands(contracted("a,36,3600,80,110,10", "a,1000000000,,")) == "94..110"
  expect contracted("a,36,3600,80,95,10", "a,1,,")[0].verdict == :skip(:too_risky(100))
}

test "when both sizes are short, contested fruit goes where it fills more trays" {
  rows = "a,36,3000,90,115,99\nb,30,3000,105,130,10"
  expect show_bands(contracted(rows, "a,9000,,\nb,9000,,")) == "90..105 105..130"
}

test "only a size that the minimums keep out gives way to them" {
  rows = "a,36,3000,90,115,1\nb,30,3000,105,115,10\nc,30,3100,105,115,5"
  advised = contracted(rows, "a,9000,,")
  expect advised[1].verdict == :skip(:gives_way)
  expect advised[2].verdict == :skip(:others_earn_more)
}

fn earnings(size: TraySize, estimate: Estimate) -> F64 {
  F64(estimate.share) / F64(size.count) * F64(size.price)
}

// Tries every way to give each size a safe band above `floor`, or no band.
fn most_earnings(crop: Crop, remaining: [TraySize], floor: Int) -> F64 {
  size = remaining.first() else return 0.0
  var most = most_earnings(crop, remaining[1..], floor)
  for below in floor + 1..=size.permitted.below {
    if below <= size.permitted.from { continue }
    rest = most_earnings(crop, remaining[1..], below)
    for from in max(floor, size.permitted.from)..below {
      estimate = crop.estimate(Band { from, below }, size.count, size.promised_grams) else continue
      if estimate.light_risk() <= 1 { most = max(most, earnings(size, estimate) + rest) }
    }
  }

  most
}

type Few = Int where 1 <= it <= 5
type Shape { start: Few, width: Few, need: Few, price: Few }

test "no other safe boundaries earn more" (shapes: [Shape; 3]) {
  var rows = ""
  for i, shape in shapes {
    (from, count) = (100 + 2 * i + shape.start, 36 - 3 * i)
    promised = count * (2 * from + shape.need - 1) / 2
    rows.add("{i},{count},{promised},{from},{from + shape.width},{shape.price}\n")
  }

  (offered, fruit) = (read_sizes(rows), Sample { weights: [100.0, 104.0, 105.0, 112.0] })
  earned = advise(fruit, 1.0, offered, usual, 100_000).sizes.sum(each => {
    if each.verdict is :pack(_, estimate) { earnings(each.size, estimate) } else { 0.0 }
  })

  expect (earned - most_earnings(Crop.fit(fruit.weights, 1.0), offered, 1)).abs() < 0.01
}

// The owed trays that a band fills, what it earns, and the negative of its giveaway. More is better
// in each. A drawn job's prices are whole cents for a fruit, so the earnings are exact.
fn score(size: TraySize, estimate: Estimate, lot: Int) -> (i128, i128, F64) {
  terms = size.contract else Contract {}
  (fruit, tray) = (i128(estimate.share) * lot, i128(size.count) * 1_000_000_000)
  extra = if terms.max_trays is some(most) { max(fruit - most * tray, 0) } else { 0 }
  earned = ((fruit - extra) * size.price.units + extra * terms.extra_price.units) / size.count
  giveaway = F64(estimate.share) / F64(size.count) * F64(estimate.surplus_mg)
  (min(fruit / tray, terms.min_trays), earned, -giveaway)
}

// Works down from the heaviest size. best[floor] is the best score from the readings above `floor`.
fn best_score(job: Job) -> (i128, i128, F64) {
  crop = Crop.fit(job.sample.weights, job.scale_error)
  var best = List.filled(1001, (i128(0), i128(0), 0.0))
  for size in reverse job.line() {
    heavier = copy best
    for from in size.permitted.from..size.permitted.below {
      for below in from + 1..=size.permitted.below {
        if from % job.policy.step != 0 or below % job.policy.step != 0 { continue }
        band = Band { from, below }
        estimate = crop.estimate(band, size.count, size.promised_grams) else continue
        if estimate.light_risk() > job.policy.max_risk { continue }
        (filled, earned, kept) = score(size, estimate, job.lot_fruit)
        total = (filled + heavier[below].0, earned + heavier[below].1, kept + heavier[below].2)
        for floor in 0..=from {
          if total > best[floor] { best[floor] = total }
        }
      }
    }
  }

  best[0]
}

fn expect_best_score(job: Job) {
  scores = job.advice().sizes.filter_map(each => {
    if each.verdict is :pack(_, estimate) {
      some(score(each.size, estimate, job.lot_fruit))
    } else {
      none
    }
  })

  (most_filled, most_earned, most_kept) = best_score(job)
  expect scores.sum(each => each.0) == most_filled
  expect scores.sum(each => each.1) == most_earned

  // Each size's giveaway is rounded down, by under a milligram in a billion fruit.
  expect (scores.sum(each => each.2) - most_kept).abs() < F64(job.sizes.size)
}

test "on whole jobs, the advice earns the most, and then gives away the least" (seed: u64) {
  set_time_limit(120s)
  expect_best_score(Job.draw(seed))
}

test "with contracts, the least shortfall comes before both" (seed: u64) {
  set_time_limit(120s)
  expect_best_score(Job.draw_with_contracts(seed))
}

test "with a step, no other boundaries that are on it do better" (seed: u64) {
  set_time_limit(120s)
  expect_best_score(Job.draw_with_step(seed))
}

test "the verdicts without the minimums are those of a run with each at 0" (seed: u64) {
  set_time_limit(120s)
  job = Job.draw_with_contracts(seed)
  expect job.advice().sizes.map(each => each.without_minimums)
    == job.advice_without_minimums().sizes.map(each => each.verdict)
}
