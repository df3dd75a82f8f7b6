// Sets a band's risk beside that of every tray that could be drawn from a sample with runts. The
// model adds those up fruit by fruit, so it supposes nothing about the shape of a tray's weight.
import random
import ./crop { Crop, Estimate }
import ./orchard { chance_of_reading_in }
import ./packhouse { one_of }
import ./weights { Band, FruitGrams }

// The sample is in whole grams.
data Trial { sample: List<Int>, scale_error: F64, band: Band, count: Int }

fn fruit_near(edit rng: random.Rng, how_many: Int, grams: Int, most_off: Int) -> List<Int> {
  var fruit = List<Int>()
  for _ in 0..how_many {
    fruit.push(grams + rng.below(most_off + 1) - rng.below(most_off + 1))
  }

  fruit
}

// The band takes all of the runts, some of them, or only those that the scale misreads.
fn Trial.draw(seed: u64) -> Trial {
  var rng = random.new(seed)
  (runts, runt_grams) = (one_of(edit rng, [1, 1, 2, 6, 30]), 50 + rng.below(25))
  (heavy, heavy_grams) = (one_of(edit rng, [0, 0, 1, 6, 30]), 150 + rng.below(35))
  most_off = one_of(edit rng, [5, 9, 14])
  Trial {
    sample: fruit_near(edit rng, 300, 120, most_off)
      + fruit_near(edit rng, runts, runt_grams, 5)
      + fruit_near(edit rng, heavy, heavy_grams, 5),
    scale_error: one_of(edit rng, [0.0, 1.5, 6.0]),
    band: Band { from: runt_grams - 10 + rng.below(14), below: 190 },
    count: one_of(edit rng, [10, 10, 12, 18, 36]),
  }
}

// Returns the chance that a tray weighs each number of grams.
fn Trial.trays(self) -> List<F64> {
  var taken = Map<Int, F64>()
  for grams in @sample {
    taken.get_or_insert(grams, 0.0) += chance_of_reading_in(@band, F64(grams), @scale_error)
  }

  (total, heaviest) = (taken.values().sum(), @sample.max() else panic("fruit were sampled"))
  var chances: List<F64> = [1.0]
  for _ in 0..@count {
    var next = List.filled(chances.size + heaviest, 0.0)
    for grams, share in taken {
      for so_far, chance in chances { next[so_far + grams] += chance * share / total }
    }

    chances = next
  }

  chances
}

// The highest promise that leaves at most `percent` of the trays light.
fn promise_for(percent: F64, trays: [F64]) -> Int {
  var light = 0.0
  for grams, chance in trays {
    light += 100.0 * chance
    if light > percent { return grams }
  }

  panic("the chances add up to 100%")
}

fn Trial.estimate(self, promised: Int) -> Estimate {
  crop = Crop.fit(@sample.map(grams => FruitGrams(F64(grams))), @scale_error)
  crop.estimate(@band, @count, promised) else panic("the band has fruit")
}

test "a band's risk counts the trays that its runts make light, with any heavy fruit" (seed: u64) {
  set_time_limit(120s)
  trial = Trial.draw(seed)
  trays = trial.trays()
  for percent in [0.1, 1.0, 5.0] {
    promised = promise_for(percent, trays)
    expect F64(trial.estimate(promised).light_risk()) >= 100.0 * trays[..promised].sum()
  }
}
