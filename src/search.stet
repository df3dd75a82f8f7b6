// Chooses the bands that do best together, from each size's candidates.
import big { Integer }
import ./crop { Estimate }
import ./sizes { Trays }
import ./weights { Band, max_grams }

// A band that one size could be given. `value` and `giveaway` can be in any units.
pub data Candidate {
  band: Band,
  estimate: Estimate,
  filled: Trays,  // how many of the trays that are owed it would fill
  value: Integer,
  giveaway: i128,
}

// Whether filling the trays that are owed comes before any value, or every minimum counts as 0.
pub type Aim = with_minimums | without_minimums

// What one size is given, or none if it isn't packed.
pub type Pick = Candidate?

// Each size has at most one of its own candidates, and lies below all the sizes after it.
pub spec fn is_plan(picks: [Pick], candidates: [List<Candidate>]) -> Bool {
  picks.size == candidates.size
    and (every i in 0..picks.size {
      if picks[i] is some(pick) { candidates[i].has(pick) }
    })
    and every j in 0..picks.size {
      if picks[j] is some(pick) { is_below(picks[..j], pick.band.from) }
    }
}

pub spec fn is_below(picks: [Pick], grams: Int) -> Bool {
  every i in 0..picks.size {
    if picks[i] is some(pick) { pick.band.below <= grams }
  }
}

pub spec data Score { filled: Int, value: Int }

pub spec fn total_score(picks: [Pick]) -> Score {
  Score {
    filled: picks.sum(pick => pick?.filled else 0),
    value: picks.sum(pick => pick?.value.value() else 0),
  }
}

spec fn Score.plus(self, pick: Pick) -> Score {
  Score { filled: @filled + (pick?.filled else 0), value: @value + (pick?.value.value() else 0) }
}

pub spec fn Score.is_at_most(self, other: Score, aim: Aim) -> Bool {
  if aim is :with_minimums and @filled != other.filled { return @filled < other.filled }
  @value <= other.value
}

pub spec fn is_best(picks: [Pick], candidates: [List<Candidate>], aim: Aim) -> Bool {
  is_plan(picks, candidates) and every rival: List<Pick> {
    if is_plan(rival, candidates) { total_score(rival).is_at_most(total_score(picks), aim) }
  }
}

// The best plan for each aim.
pub data Plans { with_minimums: List<Pick>, without_minimums: List<Pick> }

// `candidates` has a list for each size, from the lightest size to the heaviest.
pub fn best_plans(candidates: [List<Candidate>]) -> Plans {
  claim is_best(result.with_minimums, candidates, :with_minimums)
  claim is_best(result.without_minimums, candidates, :without_minimums)

  with_minimums = best_plan(candidates, :with_minimums)

  // If nothing that's owed can be filled, a second search would find the same plan.
  if not candidates.any(offers => offers.any(each => each.filled > 0)) {
    return Plans { with_minimums, without_minimums: with_minimums }
  }

  Plans { with_minimums, without_minimums: best_plan(candidates, :without_minimums) }
}

fn best_plan(candidates: [List<Candidate>], aim: Aim) -> List<Pick> {
  claim is_best(result, candidates, aim)

  // best[grams] is the best plan for the sizes so far that only takes readings below `grams`.
  var best = List.filled(max_grams + 1, Draft {})
  for done in 0..candidates.size { best = with_next_size(best, candidates[..done + 1], aim) }

  best[max_grams].picks
}

// A plan for the lightest few sizes, with its totals.
type Draft {
  picks: List<Pick> = [],
  filled: Int = 0,
  value: Integer = Integer.from_int(0),
  giveaway: i128 = 0,
  boundary_sum: Int = 0,
}
  claim @filled == total_score(@picks).filled and @value.value() == total_score(@picks).value

spec fn Draft.score(self) -> Score { Score { filled: @filled, value: @value.value() } }

// Where plans score and give away the same, they differ in weights at which no fruit is expected.
// The higher boundaries win, since a stray fruit then makes its tray heavy and not light.
fn Draft.beats(self, other: Draft, aim: Aim) -> Bool {
  if aim is :with_minimums and @filled != other.filled { return @filled > other.filled }
  if @value != other.value { return @value.compare(other.value) > 0 }
  if @giveaway != other.giveaway { return @giveaway < other.giveaway }
  @boundary_sum > other.boundary_sum
}

fn Draft.followed_by(self, pick: Pick) -> Draft {
  claim result.picks == @picks + [pick]
  claim result.score() == @score().plus(pick)

  picks = @picks + [pick]
  candidate = pick else return Draft { ..self, picks }
  Draft {
    picks,
    filled: @filled + candidate.filled,
    value: @value.add(candidate.value),
    giveaway: @giveaway + candidate.giveaway,
    boundary_sum: @boundary_sum + candidate.band.from + candidate.band.below,
  }
}

spec fn fits(picks: [Pick], candidates: [List<Candidate>], grams: Int) -> Bool {
  is_plan(picks, candidates) and is_below(picks, grams)
}

spec fn are_plans(best: [Draft], candidates: [List<Candidate>]) -> Bool {
  best.size == max_grams + 1
    and every grams in 0..best.size { fits(best[grams].picks, candidates, grams) }
}

spec fn are_unbeaten(best: [Draft], candidates: [List<Candidate>], aim: Aim) -> Bool {
  every rival: List<Pick> {
    every grams in 0..best.size {
      if fits(rival, candidates, grams) { total_score(rival).is_at_most(best[grams].score(), aim) }
    }
  }
}

// Takes the best plans for all but the last of the sizes, and returns those for all of them.
fn with_next_size(best: [Draft], candidates: [List<Candidate>], aim: Aim) -> List<Draft> {
  proved require candidates.size > 0 and are_plans(best, candidates[..candidates.size - 1])
  proved require are_unbeaten(best, candidates[..candidates.size - 1], aim)

  claim are_plans(result, candidates) and are_unbeaten(result, candidates, aim)

  offered = candidates[candidates.size - 1]
  var next = best.map(draft => draft.followed_by(none))
  for done, candidate in offered {
    invariant are_plans(next, candidates) and accounts_for(next, best, offered[..done], aim)

    draft = best[candidate.band.from].followed_by(candidate)
    if draft.beats(next[candidate.band.below], aim) { next[candidate.band.below] = draft }
  }

  // A plan that fits below one weight also fits below the next.
  for grams in 1..next.size {
    invariant are_plans(next, candidates) and accounts_for(next, best, offered, aim)

    if next[grams - 1].beats(next[grams], aim) { next[grams] = next[grams - 1] }
  }

  prove every rival: List<Pick> {
    every grams in 0..next.size {
      if fits(rival, candidates, grams) { total_score(rival).is_at_most(next[grams].score(), aim) }
    }
  } by {
    no_rival_is_better(best, next, candidates, rival, grams, aim)
  }

  next
}

// `next` scores as well as each plan in `best`, alone or followed by a candidate that fits it.
spec fn accounts_for(next: [Draft], best: [Draft], offered: [Candidate], aim: Aim) -> Bool {
  next.size == max_grams + 1
    and best.size == max_grams + 1
    and (every grams in 0..best.size { best[grams].score().is_at_most(next[grams].score(), aim) })
    and every each in offered {
      best[each.band.from].score().plus(each).is_at_most(next[each.band.below].score(), aim)
    }
}

spec fn never_falls(drafts: [Draft], aim: Aim) -> Bool {
  every high in 0..drafts.size {
    every low in 0..high { drafts[low].score().is_at_most(drafts[high].score(), aim) }
  }
}

// Without its last pick, a rival is no better than a plan in `best`, which `next` accounts for.
proof fn no_rival_is_better(
  best: [Draft],
  next: [Draft],
  candidates: [List<Candidate>],
  rival: [Pick],
  grams: Int,
  aim: Aim,
) {
  require candidates.size > 0 and are_unbeaten(best, candidates[..candidates.size - 1], aim)
  require accounts_for(next, best, candidates[candidates.size - 1], aim) and never_falls(next, aim)
  require 0 <= grams < next.size and fits(rival, candidates, grams)

  claim total_score(rival).is_at_most(next[grams].score(), aim)

  last = candidates.size - 1
  ceiling = rival[last]?.band.from else grams

  // The rival's other picks are a plan that ends where its last band starts.
  prove fits(rival[..last], candidates[..last], ceiling)

  // So they can't beat the best plan that ends there.
  prove total_score(rival[..last]).is_at_most(best[ceiling].score(), aim)
}
