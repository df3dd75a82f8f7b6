// Turns the sizes' bands into a grader's settings, which also say what goes to rejects.
import ./weights { Band, Boundary }

// A size is named by its position.
pub type Outlet = size(Size) | rejects

// The lightest setting has no `from`, and the heaviest has no `below`.
pub data Setting { from: Boundary?, below: Boundary?, outlet: Outlet }

pub spec fn Setting.takes(self, reading_mg: Int) -> Bool {
  (if @from is some(from) { from * 1000 <= reading_mg })
    and (if @below is some(below) { reading_mg < below * 1000 })
}

pub spec fn are_in_order(bands: [Band?]) -> Bool {
  every j in 0..bands.size {
    every i in 0..j {
      if bands[i] is some(lighter) and bands[j] is some(heavier) { lighter.below <= heavier.from }
    }
  }
}

// Each setting starts where the one before it ends, and ends higher than it starts.
pub spec fn boundaries_increase(all: [Setting]) -> Bool {
  (every i in 1..all.size { all[i].from is not none and all[i].from == all[i - 1].below })
    and every each in all {
      if each.from is some(from) and each.below is some(below) { from < below }
    }
}

// `bands` has an item for each size, which is none if that size isn't packed.
pub fn settings(bands: [Band?]) -> List<Setting> {
  proved require are_in_order(bands)

  claim boundaries_increase(result)
  claim every reading_mg: Int { result.count(setting => setting.takes(reading_mg)) == 1 }

  // Each size gets its own band, and nothing else.
  claim every i in 0..bands.size {
    if bands[i] is some(band) {
      result.has(Setting { from: band.from, below: band.below, outlet: :size(i) })
    }
  }

  claim every setting in result {
    if setting.outlet is :size(i) {
      i < bands.size
        and bands[i] is some(band)
        and setting.from == band.from
        and setting.below == band.below
    }
  }

  var found = List<Setting>(), reached: Boundary? = none
  for index, assigned in bands {
    invariant every i in index..bands.size {
      if reached is some(grams) and bands[i] is some(later) { grams <= later.from }
    }

    invariant found.is_empty() == (reached is none)

    // The settings so far take each reading below `reached` once, and no other.
    invariant every reading_mg: Int {
      found.count(setting => setting.takes(reading_mg))
        == if reached is some(grams) and reading_mg < grams * 1000 { 1 } else { 0 }
    }

    band = assigned else continue
    if reached != band.from {
      found.push(Setting { from: reached, below: band.from, outlet: :rejects })
    }

    found.push(Setting { from: band.from, below: band.below, outlet: :size(index) })
    reached = band.below
  }

  found.push(Setting { from: reached, below: none, outlet: :rejects })
  found
}
