fn offer(from: Int, below: Int, value: Int, giveaway: Int = 0, filled: Trays = 0) -> Candidate {
  estimate = Estimate { share: 1, smoothed_risk: 0, as_weighed_risk: 0, surplus_mg: 0 }
  Candidate {
    band: Band { from, below },
    estimate,
    filled,
    value: Integer.from_int(value),
    giveaway,
  }
}

fn Candidate.worth(self) -> i128 { @value.to_i128() else panic("these values are small") }

// Nothing is owed, so both aims have the same plan.
fn plan(candidates: [List<Candidate>]) -> List<Pick> {
  plans = best_plans(candidates)
  expect plans.without_minimums == plans.with_minimums
  plans.with_minimums
}

test "a size gives up its best band if that leaves more for the next" {
  (wide, narrow, next) = (offer(80, 100, 10), offer(80, 90, 6), offer(90, 110, 5))
  expect plan([[wide, narrow], [next]]) == [narrow, next]
}

test "a size with no candidates is left out, and its neighbours are kept" {
  (lightest, heaviest) = (offer(1, 2, 1), offer(999, 1000, 1))
  expect plan([[lightest], [], [heaviest]]) == [lightest, none, heaviest]
  expect plan([]).is_empty()
}

test "a tie goes to the least giveaway, and then to the higher boundaries" {
  expect plan([[offer(80, 90, 5, 1), offer(85, 95, 5, 2)]]) == [offer(80, 90, 5, 1)]
  expect plan([[offer(80, 90, 5), offer(85, 95, 5), offer(80, 95, 5)]]) == [offer(85, 95, 5)]
  expect plan([[offer(80, 90, 5), offer(80, 95, 5)]]) == [offer(80, 95, 5)]
  expect plan([[offer(80, 95, 5), offer(85, 90, 5), offer(82, 95, 5)]]) == [offer(82, 95, 5)]
}

test "one tray that's owed outweighs any value, except in the plan without the minimums" {
  (dear, owed) = (offer(80, 100, 1_000_000), offer(90, 110, 0, filled: 1))
  expect best_plans([[dear], [owed]])
    == Plans { with_minimums: [none, owed], without_minimums: [dear, none] }
}

// With so few values, bands often overlap, touch and tie.
type Few = Int where 1 <= it <= 4
type Offer { size: Few, from: Few, width: Few, filled: Few, value: Few, giveaway: Few }

fn Candidate.credit(self, aim: Aim) -> Int {
  if aim is :without_minimums { 0 } else { @filled }
}

// Tries every plan, and returns the best one's filled trays, value and negated giveaway.
fn exhaustive(candidates: [List<Candidate>], floor: Int, aim: Aim) -> (Int, i128, i128) {
  lightest = candidates.first() else return (0, 0, 0)
  var best = exhaustive(candidates[1..], floor, aim)
  for candidate in lightest.filter(each => each.band.from >= floor) {
    (filled, value, kept) = exhaustive(candidates[1..], candidate.band.below, aim)
    score = (filled + candidate.credit(aim), value + candidate.worth(), kept - candidate.giveaway)
    if score > best { best = score }
  }

  best
}

test "the search does as well as trying every plan" (offers: List<Offer>) {
  var candidates = List.filled(4, List<Candidate>())
  for it in offers {
    candidate = offer(it.from, it.from + it.width, it.value, it.giveaway, it.filled / 2)
    candidates[it.size - 1].push(candidate)
  }

  for aim in Aim.all {
    picks = best_plan(candidates, aim).filter_map(pick => pick)
    filled = picks.sum(pick => pick.credit(aim))
    expect (filled, picks.sum(pick => pick.worth()), -picks.sum(pick => pick.giveaway))
      == exhaustive(candidates, 0, aim)
  }
}
