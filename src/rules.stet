// What the packhouse's rules mean, for the claims on the advice. None of this is ever run.
import ./crop { Answers, Crop, Estimate, Risk }
import ./grader
import ./policy { Policy, RiskLimit }
import ./pricing { LotFruit }
import ./sizes { TraySize }
import ./survey { Reason }
import ./weights { Band, Step }

// The band is in the size's permitted range, and the grader can be set to it.
pub spec fn is_settable(size: TraySize, band: Band, step: Step) -> Bool {
  size.permitted.from <= band.from
    and band.below <= size.permitted.below
    and band.from % step == 0
    and band.below % step == 0
}

pub spec fn estimate_for(size: TraySize, band: Band, answers: Answers) -> Estimate? {
  answers.get((band, size.count, size.promised_grams))
}

// No estimate of the risk is over the limit.
pub spec fn is_within(estimate: Estimate, max_risk: RiskLimit) -> Bool {
  estimate.smoothed_risk <= max_risk
    and if estimate.as_weighed_risk is some(risk) { risk <= max_risk }
    and if estimate.runt_risk is some(risk) { risk <= max_risk }
}

pub spec fn is_allowed(size: TraySize, band: Band, estimate: Estimate, policy: Policy) -> Bool {
  is_within(estimate, policy.max_risk) and is_settable(size, band, policy.step)
}

pub spec fn was_estimated(size: TraySize, band: Band, estimate: Estimate) -> Bool {
  any Crop.estimate(_, asked, count, promised_grams) returned some(answer) {
    asked == band
      and count == size.count
      and promised_grams == size.promised_grams
      and answer == estimate
  }
}

pub spec fn is_safe(size: TraySize, band: Band, policy: Policy, answers: Answers) -> Bool {
  is_settable(size, band, policy.step)
    and estimate_for(size, band, answers) is some(estimate)
    and is_within(estimate, policy.max_risk)
}

// `least` is the least risk of the size's settable bands, or none if none of them has fruit.
pub spec fn is_least_risk(least: Risk?, size: TraySize, step: Step, answers: Answers) -> Bool {
  (every band: Band {
    if is_settable(size, band, step) and estimate_for(size, band, answers) is some(estimate) {
      least is some(risk) and risk <= estimate.light_risk()
    }
  }) and if least is some(risk) { has_band_with(risk, size, step, answers) }
}

pub spec fn has_band_with(risk: Risk, size: TraySize, step: Step, answers: Answers) -> Bool {
  any band: Band {
    is_settable(size, band, step) and estimate_for(size, band, answers)?.light_risk() == risk
  }
}

spec fn has_fruit_in_range(size: TraySize, answers: Answers) -> Bool {
  estimate_for(size, size.permitted, answers) is not none
}

pub spec fn is_true_of(reason: Reason, size: TraySize, policy: Policy, answers: Answers) -> Bool {
  match reason {
    :no_fruit =>
      is_least_risk(none, size, policy.step, answers) and not has_fruit_in_range(size, answers)
    :no_fruit_on_step =>
      is_least_risk(none, size, policy.step, answers) and has_fruit_in_range(size, answers)
    :too_risky(least) =>
      least > policy.max_risk and is_least_risk(least, size, policy.step, answers)
    :others_earn_more | :gives_way => any band: Band { is_safe(size, band, policy, answers) }
  }
}

// `bands` has a safe band or none for each size, and no reading is in two of them.
pub spec fn keeps_rules(
  sizes: [TraySize],
  bands: [Band?],
  policy: Policy,
  answers: Answers,
) -> Bool {
  bands.size == sizes.size and grader.are_in_order(bands) and every i in 0..sizes.size {
    if bands[i] is some(band) { is_safe(sizes[i], band, policy, answers) }
  }
}

pub spec fn whole_trays(size: TraySize, estimate: Estimate, lot: LotFruit) -> Int {
  claim 0 <= result <= lot

  estimate.share * lot / (1_000_000_000 * size.count)
}

// What a size earns from its share of the lot: billionths of a fruit, at billionths of a cent.
pub spec fn earnings(size: TraySize, estimate: Estimate, lot: LotFruit) -> Int {
  // It falls short of the trays times their prices by less than one of those for each fruit.
  claim result * size.count
    <= at_tray_prices(size, estimate.share * lot) * 1_000_000_000
    < (result + estimate.share * lot) * size.count

  if size.contract is some(contract)
      and contract.max_trays is some(most)
      and whole_trays(size, estimate, lot) >= most {
    contract.extra_price.units * 1_000_000_000 / size.count * estimate.share * lot
      + (size.price.units - contract.extra_price.units) * most * 1_000_000_000 * 1_000_000_000
  } else {
    size.price.units * 1_000_000_000 / size.count * estimate.share * lot
  }
}

// Counts each billionth of a fruit at the price of the tray that it's in, with no rounding.
spec fn at_tray_prices(size: TraySize, fruit: Int) -> Int {
  if size.contract is some(contract) and contract.max_trays is some(most) {
    wanted = min(fruit, most * size.count * 1_000_000_000)
    wanted * size.price.units + (fruit - wanted) * contract.extra_price.units
  } else {
    fruit * size.price.units
  }
}

pub spec fn band_earnings(size: TraySize, band: Band?, lot: LotFruit, answers: Answers) -> Int {
  if band is some(packed) and estimate_for(size, packed, answers) is some(estimate) {
    earnings(size, estimate, lot)
  } else {
    0
  }
}

pub spec fn total_earnings(
  sizes: [TraySize],
  bands: [Band?],
  lot: LotFruit,
  answers: Answers,
) -> Int {
  range_list(0, sizes.size).sum(i => {
    if sizes.get(i) is some(size) and bands.get(i) is some(band) {
      band_earnings(size, band, lot, answers)
    } else {
      0
    }
  })
}

pub spec fn band_trays(size: TraySize, band: Band?, lot: LotFruit, answers: Answers) -> Int {
  if band is some(packed) and estimate_for(size, packed, answers) is some(estimate) {
    whole_trays(size, estimate, lot)
  } else {
    0
  }
}

// `most` is the most whole trays of the size's safe bands, or 0 if it has none.
pub spec fn is_most_trays(
  most: Int,
  size: TraySize,
  policy: Policy,
  lot: LotFruit,
  answers: Answers,
) -> Bool {
  (every band: Band {
    if is_safe(size, band, policy, answers) { band_trays(size, band, lot, answers) <= most }
  })
    and (most == 0 or any band: Band {
      is_safe(size, band, policy, answers) and band_trays(size, band, lot, answers) == most
    })
}

pub spec fn shortfall(size: TraySize, trays: Int) -> Int {
  if size.contract is some(contract) { max(contract.min_trays - trays, 0) } else { 0 }
}

pub spec fn total_shortfall(
  sizes: [TraySize],
  bands: [Band?],
  lot: LotFruit,
  answers: Answers,
) -> Int {
  range_list(0, sizes.size).sum(i => {
    if sizes.get(i) is some(size) and bands.get(i) is some(band) {
      shortfall(size, band_trays(size, band, lot, answers))
    } else {
      0
    }
  })
}

// `rival` leaves more trays short than `bands` do, or else as many, and earns no more.
pub spec fn is_no_better(
  sizes: [TraySize],
  rival: [Band?],
  bands: [Band?],
  lot: LotFruit,
  answers: Answers,
) -> Bool {
  more_short =
    total_shortfall(sizes, rival, lot, answers) - total_shortfall(sizes, bands, lot, answers)
  more_earned =
    total_earnings(sizes, rival, lot, answers) - total_earnings(sizes, bands, lot, answers)
  more_short > 0 or (more_short == 0 and more_earned <= 0)
}
