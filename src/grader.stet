// Turns the sizes' bands into a grader's settings, which also say what goes to rejects.
import ./weights { Band, Boundary }

// A size is named by its position.
pub type Outlet = size(Size) | rejects

// The lightest setting has no `from`, and the heaviest has no `below`.
pub data Setting { from: Boundary?, below: Boundary?, outlet: Outlet }

// `bands` has an item for each size, which is none if that size isn't packed.
pub fn settings(bands: [Band?]) -> List<Setting> {
  var found = List<Setting>(), reached: Boundary? = none
  for index, assigned in bands {
    band = assigned else continue
    if reached != band.from {
      found.push(Setting { from: reached, below: band.from, outlet: :rejects })
    }

    found.push(Setting { from: band.from, below: band.below, outlet: :size(index) })
    reached = band.below
  }

  found.push(Setting { from: reached, below: none, outlet: :rejects })
  found
}
