// Chooses the bands that are worth the most together, from each size's candidates.
import big { Integer }
import ./crop { Estimate }
import ./weights { Band, max_grams }

// A band that one size could be given. `value` and `giveaway` can be in any units.
pub data Candidate { band: Band, estimate: Estimate, value: Integer, giveaway: i128 }

// What one size is given, or none if it isn't packed.
pub type Pick = Candidate?

// Each size has at most one of its own candidates, and lies below all the sizes after it.
pub spec fn is_plan(picks: [Pick], candidates: [List<Candidate>]) -> Bool {
  picks.size == candidates.size
    and (every i in 0..picks.size {
      if picks[i] is some(pick) { candidates[i].has(pick) }
    })
    and every j in 0..picks.size {
      if picks[j] is some(pick) { is_below(picks[..j], pick.band.from) }
    }
}

pub spec fn is_below(picks: [Pick], grams: Int) -> Bool {
  every i in 0..picks.size {
    if picks[i] is some(pick) { pick.band.below <= grams }
  }
}

pub spec fn total_value(picks: [Pick]) -> Int { picks.sum(pick => pick?.value.value() else 0) }

// `candidates` has a list for each size, from the lightest size to the heaviest.
pub fn best_plan(candidates: [List<Candidate>]) -> List<Pick> {
  claim is_plan(result, candidates)
  claim every rival: List<Pick> {
    if is_plan(rival, candidates) { total_value(rival) <= total_value(result) }
  }

  // best[grams] is the best plan for the sizes so far that only takes readings below `grams`.
  var best = List.filled(max_grams + 1, Draft {})
  for done in 0..candidates.size { best = with_next_size(best, candidates[..done + 1]) }

  best[max_grams].picks
}

// A plan for the lightest few sizes, with its totals.
type Draft {
  picks: List<Pick> = [],
  value: Integer = Integer.from_int(0),
  giveaway: i128 = 0,
  boundary_sum: Int = 0,
}
  claim @value.value() == total_value(@picks)

// Where plans earn and give away the same, they differ in weights at which no fruit is expected.
// The higher boundaries win, since a stray fruit then makes its tray heavy and not light.
fn Draft.beats(self, other: Draft) -> Bool {
  if @value != other.value { return @value.compare(other.value) > 0 }
  if @giveaway != other.giveaway { return @giveaway < other.giveaway }
  @boundary_sum > other.boundary_sum
}

fn Draft.followed_by(self, pick: Pick) -> Draft {
  claim result.picks == @picks + [pick]
  claim result.value.value() == @value.value() + (pick?.value.value() else 0)

  picks = @picks + [pick]
  candidate = pick else return Draft { ..self, picks }
  Draft {
    picks,
    value: @value.add(candidate.value),
    giveaway: @giveaway + candidate.giveaway,
    boundary_sum: @boundary_sum + candidate.band.from + candidate.band.below,
  }
}

spec fn fits(picks: [Pick], candidates: [List<Candidate>], grams: Int) -> Bool {
  is_plan(picks, candidates) and is_below(picks, grams)
}

spec fn are_plans(best: [Draft], candidates: [List<Candidate>]) -> Bool {
  best.size == max_grams + 1
    and every grams in 0..best.size { fits(best[grams].picks, candidates, grams) }
}

spec fn are_unbeaten(best: [Draft], candidates: [List<Candidate>]) -> Bool {
  every rival: List<Pick> {
    every grams in 0..best.size {
      if fits(rival, candidates, grams) { total_value(rival) <= best[grams].value.value() }
    }
  }
}

// Takes the best plans for all but the last of the sizes, and returns those for all of them.
fn with_next_size(best: [Draft], candidates: [List<Candidate>]) -> List<Draft> {
  proved require candidates.size > 0 and are_plans(best, candidates[..candidates.size - 1])
  proved require are_unbeaten(best, candidates[..candidates.size - 1])

  claim are_plans(result, candidates) and are_unbeaten(result, candidates)

  offered = candidates[candidates.size - 1]
  var next = best.map(draft => draft.followed_by(none))
  for done, candidate in offered {
    invariant are_plans(next, candidates) and accounts_for(next, best, offered[..done])

    draft = best[candidate.band.from].followed_by(candidate)
    if draft.beats(next[candidate.band.below]) { next[candidate.band.below] = draft }
  }

  // A plan that fits below one weight also fits below the next.
  for grams in 1..next.size {
    invariant are_plans(next, candidates) and accounts_for(next, best, offered)

    if next[grams - 1].beats(next[grams]) { next[grams] = next[grams - 1] }
  }

  prove every rival: List<Pick> {
    every grams in 0..next.size {
      if fits(rival, candidates, grams) { total_value(rival) <= next[grams].value.value() }
    }
  } by {
    no_rival_is_better(best, next, candidates, rival, grams)
  }

  next
}

// `next` is worth as much as each plan in `best`, alone or followed by a candidate that fits it.
spec fn accounts_for(next: [Draft], best: [Draft], offered: [Candidate]) -> Bool {
  next.size == max_grams + 1
    and best.size == max_grams + 1
    and (every grams in 0..best.size { best[grams].value.value() <= next[grams].value.value() })
    and every each in offered {
      best[each.band.from].value.value() + each.value.value() <= next[each.band.below].value.value()
    }
}

spec fn never_falls(drafts: [Draft]) -> Bool {
  every high in 0..drafts.size {
    every low in 0..high { drafts[low].value.value() <= drafts[high].value.value() }
  }
}

// Without its last pick, a rival is no better than a plan in `best`, which `next` accounts for.
proof fn no_rival_is_better(
  best: [Draft],
  next: [Draft],
  candidates: [List<Candidate>],
  rival: [Pick],
  grams: Int,
) {
  require candidates.size > 0 and are_unbeaten(best, candidates[..candidates.size - 1])
  require accounts_for(next, best, candidates[candidates.size - 1]) and never_falls(next)
  require 0 <= grams < next.size and fits(rival, candidates, grams)

  claim total_value(rival) <= next[grams].value.value()

  last = candidates.size - 1
  ceiling = rival[last]?.band.from else grams

  // The rival's other picks are a plan that ends where its last band starts.
  prove fits(rival[..last], candidates[..last], ceiling)

  // So they can't beat the best plan that ends there.
  prove total_value(rival[..last]) <= best[ceiling].value.value()
}
