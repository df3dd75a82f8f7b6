// What `safe_bands` has found, part of the way through its loops.
part of survey

// `safe_bands` tries `band` before the one from `from` to `below`.
spec fn comes_before(band: Band, from: Int, below: Int) -> Bool {
  band.from < from or (band.from == from and band.below < below)
}

spec fn is_least_before(
  from: Int,
  below: Int,
  least: Risk?,
  size: TraySize,
  step: Step,
  answers: Answers,
) -> Bool {
  (every band: Band {
    if comes_before(band, from, below) and rules.is_settable(size, band, step) {
      if rules.estimate_for(size, band, answers) is some(estimate) {
        least is some(risk) and risk <= estimate.light_risk()
      }
    }
  }) and if least is some(risk) { rules.has_band_with(risk, size, step, answers) }
}

spec fn offers_bands_before(
  from: Int,
  below: Int,
  offers: [Candidate],
  size: TraySize,
  policy: Policy,
  lot: LotFruit,
  answers: Answers,
) -> Bool {
  are_true_offers(offers, size, lot, answers) and every band: Band {
    if comes_before(band, from, below) and rules.is_safe(size, band, policy, answers) {
      any each in offers { each.band == band }
    }
  }
}
