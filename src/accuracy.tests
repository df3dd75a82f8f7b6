// Sets Python's estimates beside trays that are packed one by one, where the estimates are weakest.
// The samples are evenly spaced through the crop, so a miss is the method's and not bad luck.
import random
import ./advice
import ./crop { Crop, Estimate, whole_crop }
import ./orchard { Orchard }
import ./policy { Policy }
import ./sample { Sample }
import ./sizes { TraySize }
import ./weights { Band, FruitGrams }

const picked = 100_000
const scale_error = 1.5

// Returns the fruit from the lightest to the heaviest.
fn harvest(source: Orchard) -> List<F64> {
  var rng = random.new(1), fruit = List<F64>()
  for _ in 0..picked { fruit.push(source.pick(edit rng)) }
  fruit.sorted_by(grams => grams)
}

fn even_sample(fruit: [F64], sampled: Int) -> List<FruitGrams> {
  List.filled_by(sampled, i => FruitGrams(fruit[(2 * i + 1) * fruit.size / (2 * sampled)]))
}

// The share of the fruit that a band took, and the weights of trays filled from them, in order.
data Packing { share: F64, trays: List<F64> }

fn pack(fruit: [F64], band: Band, count: Int) -> Packing {
  var rng = random.new(2), graded = List<F64>(), trays = List.filled(50_000, 0.0)
  for grams in fruit {
    if band.holds(grams + scale_error * orchard.normal(edit rng)) { graded.push(grams) }
  }

  for edit tray in trays {
    for _ in 0..count { tray += graded[rng.below(graded.size)] }
  }

  Packing { share: F64(graded.size) / F64(fruit.size), trays: trays.sorted_by(grams => grams) }
}

fn Packing.light_percent(self, promised: Int) -> F64 {
  100.0 * F64(@trays.count(grams => grams < F64(promised))) / F64(@trays.size)
}

fn Packing.surplus(self, promised: Int) -> F64 {
  @trays.sum(grams => max(grams - F64(promised), 0.0)) / F64(@trays.size)
}

// The highest promise that leaves at most 1% of the trays light.
fn Packing.tight_promise(self) -> Int {
  @trays[@trays.size / 100].floor().to_int() else panic("a tray weighs a few kilograms at most")
}

fn estimate(sample: [FruitGrams], band: Band, count: Int, promised: Int) -> Estimate {
  Crop.fit(sample, scale_error).estimate(band, count, promised) else panic("the band has fruit")
}

fn Packing.share_error(self, found: Estimate) -> F64 {
  (F64(found.share) / F64(whole_crop) / @share - 1.0).abs()
}

const bands = [Band { from: 112, below: 124 }, Band { from: 90, below: 130 }]

// A few fruit don't add up to a bell curve. In these bands that overstates the risk, by up to the
// points beside each count. The other margins are for the noise in packing.
test "near a crop's middle, a small pack's risk is overstated, and its other figures are right" {
  set_time_limit(120s)
  fruit = harvest(each(Orchard.bell, :skewed))
  for (count, most_over) in [(1, 4.5), (2, 1.7), (4, 0.7), (6, 0.5), (10, 0.4), (18, 0.3)] {
    for band in bands {
      packed = pack(fruit, band, count)
      promised = packed.tight_promise()
      found = estimate(even_sample(fruit, 5000), band, count, promised)
      expect -0.15 < F64(found.light_risk()) - packed.light_percent(promised) < most_over
      expect packed.share_error(found) < 0.01
      expect (F64(found.surplus_mg) / 1000.0 - packed.surplus(promised)).abs() < 1.0
    }
  }
}

// The outliers are a slipped decimal point each way, a runt and two fruit weighed as one. Of 20
// fruit, as few as two lie in the band, so the risk as weighed can overshoot.
test "on a crop with one peak, an outlier in a small sample doesn't spoil the estimates" {
  set_time_limit(120s)
  (fruit, band) = (harvest(each(Orchard.bell, :skewed)), bands[each(0..2)])
  packed = pack(fruit, band, 30)
  promised = packed.tight_promise()
  for (sampled, most_error, most_over) in [(20, 0.15, 2.0), (40, 0.08, 1.25), (100, 0.05, 1.25)] {
    for outlier in [11.0, 60.0, 250.0, 1000.0] {
      var sample = even_sample(fruit, sampled)
      sample.push(outlier)
      found = estimate(sample, band, 30, promised)
      expect packed.share_error(found) < most_error
      expect 0.4 < F64(found.smoothed_risk) / packed.light_percent(promised) < 1.25
      expect 1.0 < F64(found.light_risk()) / packed.light_percent(promised) < most_over
      expect (F64(found.surplus_mg) / 1000.0 / packed.surplus(promised) - 1.0).abs() < 0.2
    }
  }
}

// The bands lean both ways, and take in tails, valleys and runts. Every fruit is weighed.
test "in any band of any crop, the estimate misses few of the light trays" {
  set_time_limit(120s)
  fruit = harvest(each(Orchard.all))
  crop = Crop.fit(even_sample(fruit, picked), scale_error)
  for from in 50..130 by 20 {
    for below in from + 20..170 by 20 {
      band = Band { from, below }
      if fruit.count(grams => band.holds(grams)) < picked / 20 { continue }
      for (count, least_found) in [(36, 0.8), (18, 0.8), (4, 0.5)] {
        packed = pack(fruit, band, count)
        promised = packed.tight_promise()
        found = crop.estimate(band, count, promised) else panic("the band has fruit")
        expect F64(found.light_risk()) >= least_found * packed.light_percent(promised)
      }
    }
  }
}

// A sample of the usual size is smoothed far more, and a narrow band feels that most. These bands
// have too many sampled fruit to be marked uncertain, so nothing else would warn of a miss.
test "with 300 fruit, no crop's light trays are hidden in a band that isn't marked" {
  set_time_limit(120s)
  fruit = harvest(each(Orchard.all))
  sample = even_sample(fruit, 300)
  for from in 70..140 by 5 {
    band = Band { from, below: from + 10 }
    if sample.count(grams => band.holds(grams)) < 30 { continue }
    packed = pack(fruit, band, 36)
    promised = packed.tight_promise()
    found = estimate(sample, band, 36, promised)
    expect F64(found.light_risk()) >= 0.8 * packed.light_percent(promised)
  }
}

// Taking the whole range would leave 1.8% of these trays light.
test "a few runts in a wide range don't take the recommended band over the limit" {
  (count, promised_grams) = (22, 2517)
  (fruit, permitted) = (harvest(:runty), Band { from: 50, below: 140 })
  size = TraySize { name: "a", count, promised_grams, permitted, price: 9 }
  weighed = Sample { weights: even_sample(fruit, 5000) }
  policy = Policy { max_risk: 1, min_sampled: 30 }
  advised = advice.advise(weighed, scale_error, [size], policy, 100_000)
  band = advised.bands()[0] else panic("the size is safe without the runts")

  packed = pack(fruit, band, count)
  expect packed.light_percent(promised_grams) <= 1.0
  expect packed.share > 0.97
}

// Returns the percent of light trays that's estimated, and the percent that's packed.
fn light_trays(
  source: Orchard,
  sampled: Int,
  outliers: [FruitGrams],
  count: Int,
  promised: Int,
  band: Band,
) -> Text {
  fruit = harvest(source)
  found = estimate(even_sample(fruit, sampled) + outliers, band, count, promised)
  packed = pack(fruit, band, count).light_percent(promised)
  "{F64(found.light_risk()).to_fixed(1)} {packed.to_fixed(1)}"
}

// Where the two differ, it's a known miss of the method, and not what's wanted of it. README.md
// warns of those with these figures, so change both together.
test light_trays {
  :broad, 5000, [], 1, 100, Band { from: 105, below: 129 }         => "0.9 0.0"
  :bell, 5000, [], 1, 72, Band { from: 60, below: 105 }            => "2.5 2.6"
  :runty, 5000, [], 4, 433, Band { from: 50, below: 140 }          => "3.5 4.9"
  :runty, 5000, [], 4, 433, Band { from: 71, below: 140 }          => "0.8 1.5"
  :runty, 5000, [], 22, 2517, Band { from: 50, below: 140 }        => "1.9 1.8"
  :runty, 20, [], 22, 2517, Band { from: 50, below: 140 }          => "0.0 1.8"
  :blended, 300, [], 39, 3450, Band { from: 85, below: 95 }        => "3.8 3.9"
  :blended, 300, [], 25, 2745, Band { from: 105, below: 115 }      => "5.2 1.0"
  :blended, 300, [], 25, 3659, Band { from: 145, below: 155 }      => "0.5 0.8"
  :blended, 100, [1000.0], 36, 3550, Band { from: 95, below: 105 } => "16.7 16.0"
}

// Returns the most percent by which a 10 g band's trays are overstated, and understated.
fn blend_tray_misses(sampled: Int) -> Text {
  fruit = harvest(:blended)
  var over = 0.0, under = 0.0
  for from in 70..=140 by 5 {
    band = Band { from, below: from + 10 }
    found = estimate(even_sample(fruit, sampled), band, 1, 1)
    miss = 100.0 * (F64(found.share) / F64(whole_crop) / pack(fruit, band, 1).share - 1.0)
    over = max(over, miss)
    under = max(under, -miss)
  }

  "{over.to_fixed(0)} {under.to_fixed(0)}"
}

test "a blend's tray counts are as far out as README.md warns" {
  set_time_limit(120s)
  expect blend_tray_misses(300) == "60 17"
  expect blend_tray_misses(1000) == "39 11"
  expect blend_tray_misses(3000) == "26 8"
}
