// Compares Python's second estimate with a slow model, which adds up the true weights that a band
// takes point by point, where Python has formulas.
import math { tau }
import ./crop { Crop }
import ./orchard { bell_below, chance_of_reading_in }
import ./packhouse { Job }
import ./weights { Band, FruitGrams }

// The true weights of the fruit that a band takes.
data Taken { mean: F64, stdev: F64, skewness: F64 }

// Each fruit is spread over 5 g on either side of its weight, in steps of 0.02 g. Each step is
// measured at two points, by Gauss's rule.
fn taken_by(band: Band, sample: [FruitGrams], scale_error: F64) -> Taken? {
  var points = List<(F64, F64)>()
  for step in -250..250 {
    for side in [-1.0, 1.0] {
      offset = 0.02 * (F64(step) + 0.5 + side / 12.0.sqrt())
      density = (-(offset / 0.5).powi(2) / 2.0).exp() / (0.5 * tau.sqrt())
      for weighed in sample {
        grams = (weighed * 10.0).round() / 10.0 + offset
        chance = chance_of_reading_in(band, grams, scale_error)
        if chance > 0.0 {
          points.push((grams, 0.01 * density * chance / F64(sample.size)))
        }
      }
    }
  }

  total = points.sum(((_, share)) => share)
  if total < 1e-6 { return none }
  mean = points.sum(((grams, share)) => share * grams) / total
  stdev = (points.sum(((grams, share)) => share * (grams - mean).powi(2)) / total).sqrt()
  skewness = points.sum(((grams, share)) => share * ((grams - mean) / stdev).powi(3)) / total
  Taken { mean, stdev, skewness }
}

fn Taken.light_percent(self, count: Int, promised: Int) -> F64 {
  margin = (F64(count) * @mean - F64(promised)) / (F64(count).sqrt() * @stdev)
  skewness = @skewness / F64(count).sqrt()
  if skewness >= 0.0 or margin <= 1.0 { return 100.0 * bell_below(-margin) }

  // The normal power approximation has margin = z - skewness * (z² - 1) / 6, and this finds z.
  var low = 1.0, high = margin
  for _ in 0..60 {
    z = (low + high) / 2.0
    if z - skewness * (z * z - 1.0) / 6.0 < margin { low = z } else { high = z }
  }

  100.0 * bell_below(-low)
}

// Tries promises from safe to hopeless. The 0.001 points are for the model's steps.
fn expect_model_risk(sample: [FruitGrams], scale_error: F64, band: Band, count: Int) {
  crop = Crop.fit(sample, scale_error)
  taken = taken_by(band, sample, scale_error) else {
    expect crop.estimate(band, count, 1)?.as_weighed_risk is none
    return
  }

  for margin in -1..=4 {
    tray = F64(count) * taken.mean - F64(margin) * F64(count).sqrt() * taken.stdev
    promised = tray.round().to_int() else panic("a tray weighs a few kilograms")
    found = crop.estimate(band, count, promised) else return
    risk = found.as_weighed_risk else panic("the model has fruit in the band")
    expect -0.001 < F64(risk) - taken.light_percent(count, promised) < 0.011
  }
}

test "on drawn jobs, the risk as weighed is the model's, rounded up" (seed: u64) {
  set_time_limit(120s)
  job = Job.draw(seed)
  for size in job.sizes {
    expect_model_risk(job.sample.weights, job.scale_error, size.permitted, size.count)
  }
}

test "a weight counts to a tenth of a gram" {
  expect_model_risk([99.96, 100.04, 101.24, 130.0], 1.5, Band { from: 95, below: 105 }, 36)
}

// The middle fruit goes from 3 g outside the band to its edge, which passes one in a million.
test "beside a sampled weight, the risk as weighed counts down to one fruit in a million" {
  set_time_limit(120s)
  (from, is_below) = (each(100, 150, 900), each(true, false))
  for tenths in 1..=30 {
    gap = F64(tenths) / 10.0
    grams = if is_below { F64(from) - gap } else { F64(from + 4) + gap }
    sample: List<FruitGrams> = [grams - 30.0, grams, grams + 30.0]
    expect_model_risk(sample, 0.0, Band { from, below: from + 4 }, 36)
  }
}
