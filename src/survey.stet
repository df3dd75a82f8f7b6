// Finds the bands that each size could safely be given, and scores them for the search.
part proofs/survey

import ./crop { Answers, Crop, Estimate, Risk, python_gives }
import ./policy { Policy }
import ./pricing { LotFruit, WholeTrays, whole_trays }
import ./rules { is_allowed, was_estimated }
import ./search { Candidate }
import ./sizes { TraySize }
import ./weights { Band, Step }

// Why a size is left out. A survey never says that one gives way, since that depends on the plans.
pub type Reason =
  | no_fruit
  | no_fruit_on_step
  | too_risky(least: Risk)
  | others_earn_more
  | gives_way

// Each list has an item for each size, in their order on the line.
pub data Survey {
  sizes: [TraySize],
  policy: Policy,
  lot: LotFruit,
  candidates: List<List<Candidate>>,
  reasons: List<Reason>,  // what to say if the size is left out
}

pub fn Survey.of(crop: Crop, sizes: [TraySize], policy: Policy, lot: LotFruit) -> Survey {
  claim result.sizes == sizes and result.policy == policy and result.lot == lot
  claim result.candidates.size == sizes.size and result.reasons.size == sizes.size
  claim not result.reasons.has(:gives_way)
  claim every i in 0..sizes.size {
    every each in result.candidates[i] {
      was_estimated(sizes[i], each.band, each.estimate)
        and is_allowed(sizes[i], each.band, each.estimate, policy)
    }
  }

  claim every answers: Answers {
    if python_gives(answers) {
      result.is_complete(answers) and every i in 0..sizes.size {
        rules.is_true_of(result.reasons[i], sizes[i], policy, answers)
      }
    }
  }

  var candidates = List<List<Candidate>>(), reasons = List<Reason>()
  for done, size in sizes {
    invariant candidates.size == done and reasons.size == done and not reasons.has(:gives_way)

    (safe, least_risk) = safe_bands(crop, size, policy, lot)
    candidates.push(safe)
    reasons.push(reason_if_left_out(crop, size, least_risk, policy))
  }

  Survey { sizes, policy, lot, candidates, reasons }
}

// The most whole trays that any safe band would give the size at position `i`.
pub fn Survey.possible_trays(self, i: Size) -> WholeTrays {
  claim every answers: Answers {
    if @is_complete(answers) {
      rules.is_most_trays(result, @sizes[i], @policy, @lot, answers)
    }
  }

  most_trays(@sizes[i], @candidates[i], @lot)
}

fn most_trays(size: TraySize, offers: [Candidate], lot: LotFruit) -> WholeTrays {
  claim every each in offers { rules.whole_trays(size, each.estimate, lot) <= result }
  claim result == 0 or any each in offers { rules.whole_trays(size, each.estimate, lot) == result }

  offers.map(each => whole_trays(size, each.estimate, lot)).max() else 0
}

// Estimates every band that the size permits and the grader can be set to. Returns those that are
// safe enough, and the least risk of any, which is none if no band has fruit.
fn safe_bands(
  crop: Crop,
  size: TraySize,
  policy: Policy,
  lot: LotFruit,
) -> (List<Candidate>, Risk?) {
  claim every each in result.0 { is_allowed(size, each.band, each.estimate, policy) }
  claim every each in result.0 { was_estimated(size, each.band, each.estimate) }
  claim every answers: Answers {
    if python_gives(answers) {
      offers_every_safe_band(result.0, size, policy, lot, answers)
        and rules.is_least_risk(result.1, size, policy.step, answers)
    }
  }

  var safe = List<Candidate>(), least_risk: Risk? = none
  for from in size.permitted.from..size.permitted.below {
    for below in from + 1..size.permitted.below + 1 {
      invariant every answers: Answers {
        if python_gives(answers) {
          offers_bands_before(from, below, safe, size, policy, lot, answers)
            and is_least_before(from, below, least_risk, size, policy.step, answers)
        }
      }

      // Rounding a band after it's chosen could take it over the risk limit, or out of its range.
      band = Band { from, below }
      if not band.is_on(policy.step) { continue }

      estimate = crop.estimate(band, size.count, size.promised_grams) else continue
      least_risk = min(least_risk else 100, estimate.light_risk())
      if estimate.light_risk() <= policy.max_risk {
        safe.push(candidate(size, band, estimate, lot))
      }
    }
  }

  (safe, least_risk)
}

fn reason_if_left_out(crop: Crop, size: TraySize, least_risk: Risk?, policy: Policy) -> Reason {
  if least_risk is some(least) {
    return if least > policy.max_risk { :too_risky(least) } else { :others_earn_more }
  }

  // No band on the step has fruit, but those may cover only part of the range, or none of it.
  whole_range = crop.estimate(size.permitted, size.count, size.promised_grams)
  if whole_range is none { :no_fruit } else { :no_fruit_on_step }
}

fn candidate(size: TraySize, band: Band, estimate: Estimate, lot: LotFruit) -> Candidate {
  giveaway = i128(estimate.surplus_mg) * estimate.share / size.count
  filled = min(whole_trays(size, estimate, lot), size.owed())
  Candidate { band, estimate, filled, value: pricing.search_value(size, estimate, lot), giveaway }
}

// Each size's candidates are its safe bands, and no others.
pub spec fn Survey.is_complete(self, answers: Answers) -> Bool {
  @candidates.size == @sizes.size and every i in 0..@sizes.size {
    offers_every_safe_band(@candidates[i], @sizes[i], @policy, @lot, answers)
      and every each in @candidates[i] { is_allowed(@sizes[i], each.band, each.estimate, @policy) }
  }
}

pub spec fn offers_every_safe_band(
  offers: [Candidate],
  size: TraySize,
  policy: Policy,
  lot: LotFruit,
  answers: Answers,
) -> Bool {
  are_true_offers(offers, size, lot, answers) and every band: Band {
    if rules.is_safe(size, band, policy, answers) {
      any each in offers { each.band == band }
    }
  }
}

// Each candidate has its own band's estimate, and is scored by what that fills and earns.
pub spec fn are_true_offers(
  offers: [Candidate],
  size: TraySize,
  lot: LotFruit,
  answers: Answers,
) -> Bool {
  every each in offers {
    rules.estimate_for(size, each.band, answers) == each.estimate
      and size.owed() - each.filled
        == rules.shortfall(size, rules.whole_trays(size, each.estimate, lot))
      and each.value.value() == rules.earnings(size, each.estimate, lot)
  }
}
