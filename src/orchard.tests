// Made-up crops for the tests, and how a scale reads them.
import math { tau }
import random
import ./weights { Band }

// Draws from the standard normal distribution, by the Box-Muller method.
pub fn normal(edit rng: random.Rng) -> F64 {
  radius = (-2.0 * (1.0 - rng.float()).ln()).sqrt()
  radius * (tau * rng.float()).cos()
}

pub type Orchard = bell | broad | skewed | blended | runty

pub fn Orchard.pick(self, edit rng: random.Rng) -> F64 {
  z = normal(edit rng)
  match self {
    :bell => 105.0 + 15.0 * z
    :broad => 110.0 + 18.0 * z
    :skewed => 100.0 * (0.25 * z).exp()
    :blended => if rng.below(3) == 0 { 85.0 + 8.0 * z } else { 125.0 + 10.0 * z }
    :runty => if rng.below(50) == 0 { 70.0 + 5.0 * z } else { 120.0 + 5.0 * z }
  }
}

pub fn bell_below(deviations: F64) -> F64 { (1.0 + (deviations / 2.0.sqrt()).erf()) / 2.0 }

pub fn chance_of_reading_in(band: Band, grams: F64, scale_error: F64) -> F64 {
  if scale_error == 0.0 {
    return if band.holds(grams) { 1.0 } else { 0.0 }
  }

  bell_below((F64(band.below) - grams) / scale_error)
    - bell_below((F64(band.from) - grams) / scale_error)
}
