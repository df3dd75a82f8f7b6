// Sets a band's risk beside that of every tray that could be drawn from a sample with runts. The
// model adds those up fruit by fruit, so it supposes nothing about the shape of a tray's weight.
import random
import ./crop { Crop, Estimate, Risk }
import ./orchard { chance_of_reading_in }
import ./packhouse { one_of, sample_file }
import ./sample
import ./weighings
import ./weights { Band, FruitGrams }

// The sample is in whole grams.
data Trial { sample: List<Int>, scale_error: F64, band: Band, count: Int }

fn fruit_near(edit rng: random.Rng, how_many: Int, grams: Int, most_off: Int) -> List<Int> {
  var fruit = List<Int>()
  for _ in 0..how_many {
    fruit.push(grams + rng.below(most_off + 1) - rng.below(most_off + 1))
  }

  fruit
}

// The band takes all of the runts, some of them, or only those that the scale misreads.
fn Trial.draw(seed: u64) -> Trial {
  var rng = random.new(seed)
  (runts, runt_grams) = (one_of(edit rng, [1, 1, 2, 6, 30]), 50 + rng.below(25))
  (heavy, heavy_grams) = (one_of(edit rng, [0, 0, 1, 6, 30]), 150 + rng.below(35))
  most_off = one_of(edit rng, [5, 9, 14])
  Trial {
    sample: fruit_near(edit rng, 300, 120, most_off)
      + fruit_near(edit rng, runts, runt_grams, 5)
      + fruit_near(edit rng, heavy, heavy_grams, 5),
    scale_error: one_of(edit rng, [0.0, 1.5, 6.0]),
    band: Band { from: runt_grams - 10 + rng.below(14), below: 190 },
    count: one_of(edit rng, [10, 10, 12, 18, 36]),
  }
}

// Returns the chance that a tray weighs each number of grams.
fn Trial.trays(self) -> List<F64> {
  var taken = Map<Int, F64>()
  for grams in @sample {
    taken.get_or_insert(grams, 0.0) += chance_of_reading_in(@band, F64(grams), @scale_error)
  }

  (total, heaviest) = (taken.values().sum(), @sample.max() else panic("fruit were sampled"))
  var chances: List<F64> = [1.0]
  for _ in 0..@count {
    var next = List.filled(chances.size + heaviest, 0.0)
    for grams, share in taken {
      for so_far, chance in chances { next[so_far + grams] += chance * share / total }
    }

    chances = next
  }

  chances
}

// The highest promise that leaves at most `percent` of the trays light.
fn promise_for(percent: F64, trays: [F64]) -> Int {
  var light = 0.0
  for grams, chance in trays {
    light += 100.0 * chance
    if light > percent { return grams }
  }

  panic("the chances add up to 100%")
}

fn Trial.estimate(self, promised: Int) -> Estimate {
  crop = Crop.fit(@sample.map(grams => FruitGrams(F64(grams))), @scale_error)
  crop.estimate(@band, @count, promised) else panic("the band has fruit")
}

test "a band's risk counts the trays that its runts make light, with any heavy fruit" (seed: u64) {
  set_time_limit(120s)
  trial = Trial.draw(seed)
  trays = trial.trays()
  for percent in [0.1, 1.0, 5.0] {
    promised = promise_for(percent, trays)
    found = trial.estimate(promised)
    expect F64(found.light_risk()) >= 100.0 * trays[..promised].sum()

    // Before it's rounded up, it errs high by less than another gram on the promise would add.
    expect F64(found.runt_risk else 0) <= 100.0 * trays[..promised + 1].sum() + 0.01
  }
}

fn crop_of(weighed: Str, scale_error: F64 = 1.5) -> Crop {
  Crop.fit(sample.parse(sample_file(weighed)).weights, scale_error)
}

fn runt_risk(weighed: Str, count: Int, promised: Int) -> Risk? {
  crop_of(weighed).estimate(Band { from: 1, below: 1000 }, count, promised)?.runt_risk
}

// One fruit in 100 is a runt. So 9.562% of bags get at least one, 0.427% two and 0.011% three.
test "runts among fruit that are all alike give the textbook answers" {
  weighed = "120 ".repeat(99) + "60"
  expect runt_risk(weighed, 10, 1170) == 9.57
  expect runt_risk(weighed, 10, 1110) == 0.43
  expect runt_risk(weighed, 10, 1050) == 0.02
  expect runt_risk(weighed, 10, 1) == 0 and runt_risk(weighed, 10, Int.max_value()) == 100
}

// 8.731% of these bags get a runt and no heavy fruit.
test "a giant makes up only for the runts in its own bag" {
  expect runt_risk("120 ".repeat(98) + "60 900", 10, 1170) == 8.74
}

// These trays are light with more than 123 runts, as 1.089% of them are.
test "the largest tray's runts are counted too" {
  expect runt_risk("120 ".repeat(99) + "60", 10_000, 1_192_590) is some(risk)
    and 1.09 <= risk < 1.15
}

test "a pack of fewer than 10 gets no third risk" {
  count = each(1..=10)
  expect (runt_risk(weighings.runty_300, count, 110 * count) is none) == (count < 10)
}

test "nor does a band that leaves the runts out" {
  crop = crop_of(weighings.level(111, 129, 16) + "60 180")
  for from in 66..130 {
    expect crop.estimate(Band { from, below: 160 }, 10, 1145)?.runt_risk is none
  }
}

test "an ordinary crop has no runts in a band of the usual width, even on a poor scale" {
  crop = crop_of(each(weighings.broad_300, weighings.blended_300), each(0.0, 1.5, 6.0))
  for from in 70..160 {
    for width in [1, 5, 10] {
      expect crop.estimate(Band { from, below: from + width }, 30, 30 * from)?.runt_risk is none
    }
  }

  expect crop.estimate(Band { from: 50, below: 190 }, 10, 1000)?.runt_risk is none
}

// This is a known miss of the method. README.md warns of it with these figures.
test "fruit that are too mild to be runts are left to the bell curve" {
  level = List.filled_by(304, i => 111 + i % 19)
  trial = Trial {
    sample: level + List.filled(10, 94) + List.filled(10, 146),
    scale_error: 1.5,
    band: Band { from: 50, below: 190 },
    count: 10,
  }

  expect trial.estimate(1138).light_risk() == 0.97
  expect (100.0 * trial.trays()[..1138].sum()).to_fixed(1) == "1.1"
}
