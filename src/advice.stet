// Decides which sizes to pack, and from which readings.
part proofs/advice

import ./crop { Answers, Crop, Estimate, ScaleError, python_gives, whole_crop }
import ./grader
import ./policy { Policy }
import ./pricing { LotFruit, WholeTrays, Yield, whole_trays }
import ./rules {
  is_allowed, is_no_better, keeps_rules, total_earnings, total_shortfall, was_estimated,
}
import ./sample { Sample }
import ./search { Candidate, Pick, Plans }
import ./sizes { TraySize, Trays }
import ./survey { Reason, Survey, are_true_offers, offers_every_safe_band }
import ./weights { Band }

pub type Verdict = pack(Band, Estimate) | skip(Reason)

pub fn Verdict.band(self) -> Band? {
  if self is :pack(band, _) { band } else { none }
}

fn Verdict.expected(self, size: TraySize, lot: LotFruit) -> Yield {
  if self is :pack(_, estimate) { Yield.of(size, estimate, lot) } else { Yield {} }
}

pub data SizeAdvice {
  size: TraySize,
  verdict: Verdict,
  without_minimums: Verdict,  // what the verdict would be with every minimum at 0
  whole_trays: WholeTrays,
  possible_trays: WholeTrays,  // the most whole trays that any safe band would give
  sampled: Size,
  sampled_trays: WholeTrays,  // what the lot would give if it were just like the sample
  is_uncertain: Bool,
}

pub fn SizeAdvice.expected(self, lot: LotFruit) -> Yield { @verdict.expected(@size, lot) }

pub fn SizeAdvice.extra_trays(self) -> WholeTrays {
  if @size.terms().max_trays is some(most) { max(@whole_trays - most, 0) } else { 0 }
}

pub fn SizeAdvice.shortfall(self) -> Trays { max(@size.owed() - @whole_trays, 0) }

pub fn SizeAdvice.may_fall_short(self) -> Bool {
  @shortfall() == 0 and @sampled_trays < @size.owed()
}

pub type Advice {
  pub readonly policy: Policy,
  pub readonly lot: LotFruit,
  pub readonly sizes: List<SizeAdvice>,
}
  // No recommended size exceeds the permitted risk by any estimate, takes readings outside its
  // permitted range, or has a boundary that isn't a multiple of the step.
  claim every advised in @sizes {
    if advised.verdict is :pack(band, estimate) {
      is_allowed(advised.size, band, estimate, @policy)
    }
  }

  claim grader.are_in_order(@sizes.map(advised => advised.verdict.band()))

pub fn Advice.bands(self) -> List<Band?> {
  claim result.size == @sizes.size
  claim every i in 0..@sizes.size {
    if @sizes[i].verdict is :pack(band, _) { result[i] == band } else { result[i] is none }
  }

  @sizes.map(advised => advised.verdict.band())
}

pub fn Advice.settings(self) -> List<grader.Setting> {
  // The grader can be set to every boundary, including those next to rejects.
  claim every setting in result {
    (if setting.from is some(grams) { grams % @policy.step == 0 })
      and (if setting.below is some(grams) { grams % @policy.step == 0 })
  }

  grader.settings(@bands())
}

pub fn Advice.shortfall(self) -> Int { @sizes.sum(advised => advised.shortfall()) }

// What all the sizes are expected to give together.
pub fn Advice.packed(self) -> Yield {
  var total = Yield {}
  for advised in @sizes { total.add(advised.expected(@lot)) }
  total
}

pub fn Advice.rejected_share(self) -> Int { whole_crop - @packed().share }

pub fn Advice.cost_of_minimums(self) -> F64 {
  value = @sizes.sum(each => each.expected(@lot).value)
  without_minimums = @sizes.sum(each => each.without_minimums.expected(each.size, @lot).value)

  // The minimums never add earnings, but rounding could make it look so where two plans tie.
  if without_minimums > value { without_minimums - value } else { 0.0 }
}

spec fn Advice.bands_without_minimums(self) -> [Band?] {
  @sizes.map(advised => advised.without_minimums.band())
}

// `sizes` go from the lightest to the heaviest.
pub fn advise(
  sample: Sample,
  scale_error: ScaleError,
  sizes: [TraySize],
  policy: Policy,
  lot: LotFruit,
) -> Advice {
  claim result.policy == policy and result.lot == lot and result.sizes.size == sizes.size
  claim every i in 0..sizes.size { result.sizes[i].size == sizes[i] }

  // A size is uncertain exactly when too few sampled fruit lie between its boundaries, or in its
  // permitted range if it's left out.
  claim every advised in result.sizes {
    band = if advised.verdict is :pack(chosen, _) { chosen } else { advised.size.permitted }
    advised.sampled == sample.weights.count(grams => F64(band.from) <= grams < F64(band.below))
      and advised.is_uncertain == (advised.sampled < policy.min_sampled)
  }

  // A size may fall short exactly when its minimum is shown as filled, but a lot that's just like
  // the sample would have too few fruit for it.
  claim every advised in result.sizes {
    (owed, count) = (advised.size.owed(), advised.size.count)
    advised.sampled_trays == advised.sampled * lot / (sample.weights.size * count)
      and advised.may_fall_short()
        == (advised.whole_trays >= owed
          and advised.sampled * lot < owed * (sample.weights.size * count))
  }

  // The only crop is this sample's, on this scale.
  claim before Crop.fit(weights, error) {
    identical(weights, sample.weights) and identical(error, scale_error)
  }

  // The estimate beside a band is the one for that band, with that size's count and promise.
  claim every advised in result.sizes {
    if advised.verdict is :pack(band, estimate) { was_estimated(advised.size, band, estimate) }
  }

  // No other boundaries that keep the rules leave fewer trays short, and none that leave as few
  // would be expected to earn more.
  claim every answers: Answers {
    every rival: List<Band?> {
      if python_gives(answers) and keeps_rules(sizes, rival, policy, answers) {
        is_no_better(sizes, rival, result.bands(), lot, answers)
      }
    }
  }

  // A size's whole trays are its band's, and its possible trays are the most of any safe band.
  claim every answers: Answers {
    every advised in result.sizes {
      if python_gives(answers) {
        advised.whole_trays == rules.band_trays(advised.size, advised.verdict.band(), lot, answers)
          and rules.is_most_trays(advised.possible_trays, advised.size, policy, lot, answers)
      }
    }
  }

  claim every answers: Answers {
    if python_gives(answers) {
      result.shortfall() == total_shortfall(sizes, result.bands(), lot, answers)
    }
  }

  // The verdicts without the minimums keep the rules too, and no boundaries that do earn more.
  claim every answers: Answers {
    if python_gives(answers) {
      keeps_rules(sizes, result.bands_without_minimums(), policy, answers)
    }
  }

  claim every answers: Answers {
    every rival: List<Band?> {
      if python_gives(answers) and keeps_rules(sizes, rival, policy, answers) {
        total_earnings(sizes, rival, lot, answers)
          <= total_earnings(sizes, result.bands_without_minimums(), lot, answers)
      }
    }
  }

  // A size gives way exactly when it's left out, but would be packed without the minimums.
  claim every advised in result.sizes {
    (advised.verdict is :skip(:gives_way))
      == (advised.verdict is :skip(_) and advised.without_minimums is :pack(_, _))
  }

  // The reason for leaving a size out is the true one.
  claim every answers: Answers {
    every advised in result.sizes {
      if python_gives(answers) and advised.verdict is :skip(reason) {
        rules.is_true_of(reason, advised.size, policy, answers)
      }
    }
  }

  crop = Crop.fit(sample.weights, scale_error)
  survey = Survey.of(crop, sizes, policy, lot)
  plans = search.best_plans(survey.candidates)
  advised = List.filled_by(sizes.size, i => size_advice(i, survey, plans, sample))
  advice = Advice { policy, lot, sizes: advised }

  proof plans_carry_over(advice, survey, plans)
  advice
}

// The advice for the size at position `i` on the line.
fn size_advice(i: Size, survey: Survey, plans: Plans, sample: Sample) -> SizeAdvice {
  claim result.size == survey.sizes[i]
  claim result.verdict.band() == plans.with_minimums[i]?.band
    and result.without_minimums.band() == plans.without_minimums[i]?.band
  claim if result.verdict is :pack(band, estimate) {
    plans.with_minimums[i] is some(chosen) and chosen.band == band and chosen.estimate == estimate
  }

  claim every answers: Answers {
    if survey.is_complete(answers) {
      rules.is_most_trays(result.possible_trays, result.size, survey.policy, survey.lot, answers)
    }
  }

  (size, lot, pick) = (survey.sizes[i], survey.lot, plans.with_minimums[i])
  without_minimums = verdict_for(plans.without_minimums[i], survey.reasons[i])
  gives_way = pick is none and without_minimums is :pack(_, _)
  verdict = if gives_way { Verdict.skip(:gives_way) } else { verdict_for(pick, survey.reasons[i]) }
  sampled = sample.count_in(verdict.band() else size.permitted)
  SizeAdvice {
    size,
    verdict,
    without_minimums,
    whole_trays: if pick is some(chosen) { whole_trays(size, chosen.estimate, lot) } else { 0 },
    possible_trays: survey.possible_trays(i),
    sampled,
    sampled_trays: Int(i128(sampled) * lot / (i128(sample.weights.size) * size.count)),
    is_uncertain: sampled < survey.policy.min_sampled,
  }
}

fn verdict_for(pick: Pick, reason: Reason) -> Verdict {
  if pick is some(chosen) { :pack(chosen.band, chosen.estimate) } else { :skip(reason) }
}
