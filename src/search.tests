fn offer(from: Int, below: Int, value: Int, giveaway: Int = 0) -> Candidate {
  estimate = Estimate { share: 1, smoothed_risk: 0, as_weighed_risk: 0, surplus_mg: 0 }
  Candidate { band: Band { from, below }, estimate, value: Integer.from_int(value), giveaway }
}

fn Candidate.worth(self) -> i128 { @value.to_i128() else panic("these values are small") }

test "a size gives up its best band if that leaves more for the next" {
  (wide, narrow, next) = (offer(80, 100, 10), offer(80, 90, 6), offer(90, 110, 5))
  expect best_plan([[wide, narrow], [next]]) == [narrow, next]
}

test "a size with no candidates is left out, and its neighbours are kept" {
  (lightest, heaviest) = (offer(1, 2, 1), offer(999, 1000, 1))
  expect best_plan([[lightest], [], [heaviest]]) == [lightest, none, heaviest]
  expect best_plan([]).is_empty()
}

test "a tie goes to the least giveaway, and then to the higher boundaries" {
  expect best_plan([[offer(80, 90, 5, 1), offer(85, 95, 5, 2)]]) == [offer(80, 90, 5, 1)]
  expect best_plan([[offer(80, 90, 5), offer(85, 95, 5), offer(80, 95, 5)]]) == [offer(85, 95, 5)]
  expect best_plan([[offer(80, 90, 5), offer(80, 95, 5)]]) == [offer(80, 95, 5)]
  expect best_plan([[offer(80, 95, 5), offer(85, 90, 5), offer(82, 95, 5)]]) == [offer(82, 95, 5)]
}

// With so few values, bands often overlap, touch and tie.
type Few = Int where 1 <= it <= 4
type Offer { size: Few, from: Few, width: Few, value: Few, giveaway: Few }

// Tries every plan, and returns the best one's value and negated giveaway.
fn exhaustive(candidates: [List<Candidate>], floor: Int) -> (i128, i128) {
  lightest = candidates.first() else return (0, 0)
  var best = exhaustive(candidates[1..], floor)
  for candidate in lightest.filter(each => each.band.from >= floor) {
    (value, kept) = exhaustive(candidates[1..], candidate.band.below)
    score = (value + candidate.worth(), kept - candidate.giveaway)
    if score > best { best = score }
  }

  best
}

test "the search does as well as trying every plan" (offers: List<Offer>) {
  var candidates = List.filled(4, List<Candidate>())
  for it in offers {
    candidates[it.size - 1].push(offer(it.from, it.from + it.width, it.value, it.giveaway))
  }

  picks = best_plan(candidates).filter_map(pick => pick)
  expect (picks.sum(pick => pick.worth()), -picks.sum(pick => pick.giveaway))
    == exhaustive(candidates, 0)
}
