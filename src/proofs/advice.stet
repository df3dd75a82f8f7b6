// Carries the search's proof, which is about candidates, over to bands and what they give.
part of advice

// The advice has the plans' bands, so it's as good as they are, and its shortfall is theirs.
proof fn plans_carry_over(advice: Advice, survey: Survey, plans: Plans) {
  require search.is_best(plans.with_minimums, survey.candidates, :with_minimums)
  require search.is_best(plans.without_minimums, survey.candidates, :without_minimums)
  require are_bands_of(advice.bands(), plans.with_minimums)
  require are_bands_of(advice.bands_without_minimums(), plans.without_minimums)

  claim is_best_for(:with_minimums, advice.bands(), survey)
  claim is_best_for(:without_minimums, advice.bands_without_minimums(), survey)
  claim every answers: Answers {
    if has_true_trays(advice, survey.sizes, answers) {
      advice.shortfall() == total_shortfall(survey.sizes, advice.bands(), advice.lot, answers)
    }
  } by {
    shortfalls_add_up(advice, survey.sizes, answers)
  }

  none_do_better(advice.bands(), plans.with_minimums, :with_minimums, survey)

  // The same reasoning serves without the minimums.
  none_do_better(advice.bands_without_minimums(), plans.without_minimums, :without_minimums, survey)
}

// The bands keep the rules, and do as well for the aim as any boundaries that keep them.
spec fn is_best_for(aim: search.Aim, bands: [Band?], survey: Survey) -> Bool {
  every answers: Answers {
    if survey.is_complete(answers) {
      keeps_rules(survey.sizes, bands, survey.policy, answers) and every rival: List<Band?> {
        if keeps_rules(survey.sizes, rival, survey.policy, answers) {
          does_no_better(aim, rival, bands, survey, answers)
        }
      }
    }
  }
}

spec fn does_no_better(
  aim: search.Aim,
  rival: [Band?],
  bands: [Band?],
  survey: Survey,
  answers: Answers,
) -> Bool {
  (sizes, lot) = (survey.sizes, survey.lot)
  match aim {
    :with_minimums => is_no_better(sizes, rival, bands, lot, answers)
    :without_minimums =>
      total_earnings(sizes, rival, lot, answers) <= total_earnings(sizes, bands, lot, answers)
  }
}

spec fn as_picks(bands: [Band?], candidates: [List<Candidate>]) -> [Pick] {
  range_list(0, bands.size).map(i => {
    if candidates.get(i) is some(offers) and bands.get(i) is some(band) {
      offers.first_where(each => each.band == band)
    } else {
      none
    }
  })
}

spec fn is_score_of(
  score: search.Score,
  sizes: [TraySize],
  bands: [Band?],
  lot: LotFruit,
  answers: Answers,
) -> Bool {
  score.filled + total_shortfall(sizes, bands, lot, answers)
      == range_list(0, sizes.size).sum(i => sizes.get(i)?.owed() else 0)
    and score.value == total_earnings(sizes, bands, lot, answers)
}

// Any boundaries that keep the rules are a plan that the search could have chosen.
proof fn rival_is_a_plan(
  sizes: [TraySize],
  rival: [Band?],
  candidates: [List<Candidate>],
  policy: Policy,
  lot: LotFruit,
  answers: Answers,
) {
  require candidates.size == sizes.size and keeps_rules(sizes, rival, policy, answers)
  require every i in 0..sizes.size {
    offers_every_safe_band(candidates[i], sizes[i], policy, lot, answers)
  }

  claim search.is_plan(as_picks(rival, candidates), candidates)
  claim is_score_of(search.total_score(as_picks(rival, candidates)), sizes, rival, lot, answers)

  picks = as_picks(rival, candidates)

  // Each of the rival's bands is safe, so it's among the candidates.
  prove every i in 0..sizes.size { picks[i]?.band == rival[i] }
  score_is_true(sizes, rival, picks, candidates, lot, answers)
}

proof fn score_is_true(
  sizes: [TraySize],
  bands: [Band?],
  picks: [Pick],
  candidates: [List<Candidate>],
  lot: LotFruit,
  answers: Answers,
) {
  require candidates.size == sizes.size and bands.size == sizes.size
  require search.is_plan(picks, candidates)
  require every i in 0..sizes.size { are_true_offers(candidates[i], sizes[i], lot, answers) }
  require every i in 0..sizes.size { picks[i]?.band == bands[i] }

  claim is_score_of(search.total_score(picks), sizes, bands, lot, answers)

  prove every i in 0..sizes.size {
    (picks[i]?.value.value() else 0) == rules.band_earnings(sizes[i], bands[i], lot, answers)
  }

  prove every i in 0..sizes.size {
    (picks[i]?.filled else 0)
        + rules.shortfall(sizes[i], rules.band_trays(sizes[i], bands[i], lot, answers))
      == sizes[i].owed()
  }

  sums_add_up(
    picks.map(pick => Int(pick?.filled else 0)),
    range_list(0, sizes.size).map(i => {
      if sizes.get(i) is some(size) and bands.get(i) is some(band) {
        rules.shortfall(size, rules.band_trays(size, band, lot, answers))
      } else {
        0
      }
    }),
    range_list(0, sizes.size).map(i => Int(sizes.get(i)?.owed() else 0)),
  )
}

proof fn sums_add_up(filled: [Int], short: [Int], owed: [Int]) {
  require filled.size == owed.size and short.size == owed.size
  require every i in 0..owed.size { filled[i] + short[i] == owed[i] }

  claim filled.sum() + short.sum() == owed.sum()

  if owed.size > 0 { sums_add_up(filled[1..], short[1..], owed[1..]) }
}

spec fn are_bands_of(bands: [Band?], picks: [Pick]) -> Bool {
  bands.size == picks.size and every i in 0..picks.size { picks[i]?.band == bands[i] }
}

proof fn none_do_better(bands: [Band?], picks: [Pick], aim: search.Aim, survey: Survey) {
  require are_bands_of(bands, picks) and search.is_best(picks, survey.candidates, aim)

  claim is_best_for(aim, bands, survey)

  prove every answers: Answers {
    every rival: List<Band?> {
      if survey.is_complete(answers) and keeps_rules(survey.sizes, rival, survey.policy, answers) {
        does_no_better(aim, rival, bands, survey, answers)
      }
    }
  } by {
    rival_is_a_plan(survey.sizes, rival, survey.candidates, survey.policy, survey.lot, answers)
    score_is_true(survey.sizes, bands, picks, survey.candidates, survey.lot, answers)
  }
}

spec fn has_true_trays(advice: Advice, sizes: [TraySize], answers: Answers) -> Bool {
  advice.sizes.size == sizes.size and every i in 0..sizes.size {
    advice.sizes[i].size == sizes[i]
      and advice.sizes[i].whole_trays
        == rules.band_trays(sizes[i], advice.sizes[i].verdict.band(), advice.lot, answers)
  }
}

proof fn shortfalls_add_up(advice: Advice, sizes: [TraySize], answers: Answers) {
  require has_true_trays(advice, sizes, answers)

  claim advice.shortfall() == total_shortfall(sizes, advice.bands(), advice.lot, answers)
}
