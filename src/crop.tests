import random
import ./orchard { Orchard }

fn estimate_of(crop: Crop, from: Int, below: Int, count: Int, promised_grams: Int) -> Estimate {
  crop.estimate(Band { from, below }, count, promised_grams) else panic("the band has fruit")
}

// Identical fruit are smoothed to a deviation of 0.5 g, so a tray of 36 has one of 3 g.
test "a uniform crop gives the textbook answers" {
  crop = Crop.fit([100.0, 100.0], each(0.0, 2.0))
  expect estimate_of(crop, 50, 150, 36, 3597) == Estimate {
    share: whole_crop,
    smoothed_risk: 15.87,
    as_weighed_risk: 15.87,
    surplus_mg: 3250,
  }

  expect estimate_of(crop, 50, 150, 36, 3700)
    == Estimate { share: whole_crop, smoothed_risk: 100, as_weighed_risk: 100, surplus_mg: 0 }
  expect estimate_of(crop, 100, 150, 36, 3600).share == whole_crop / 2
  expect crop.estimate(Band { from: 150, below: 200 }, 36, 3600) is none
}

test "a risk is rounded up" {
  // Four deviations leave a risk of 0.003%.
  expect estimate_of(Crop.fit([100.0, 100.0], 0.0), 50, 150, 36, 3588).light_risk() == 0.01
}

test "if the average tray just meets its promise, exactly half are light" {
  for grams in 60..200 {
    crop = Crop.fit([F64(grams), F64(grams)], 1.5)
    expect estimate_of(crop, grams - 25, grams + 25, 36, 36 * grams).light_risk() == 50
  }
}

// As weighed, this band has just over one fruit in a million.
test "a band that barely has fruit as weighed gets its right risk" {
  crop = Crop.fit([168.5, 175.4, 209.9, 210.8], 0.0)
  expect crop.estimate(Band { from: 213, below: 215 }, 4, 852)?.as_weighed_risk == 1.90
}

test "a worse scale makes more trays light" {
  weights: List<FruitGrams> = [80.0, 90.0, 100.0, 110.0, 120.0]
  good = estimate_of(Crop.fit(weights, 0.5), 95, 105, 36, 3560)
  bad = estimate_of(Crop.fit(weights, 5.0), 95, 105, 36, 3560)
  expect good.light_risk() < bad.light_risk()
}

test "the estimates agree with weighing and packing fruit one by one" {
  source = each(Orchard.all)
  (band, count, scale_error, picked) = (Band { from: 112, below: 124 }, 30, 4.0, 400_000)
  var rng = random.new(1), weights = List<FruitGrams>(), graded = List<F64>()
  for _ in 0..picked {
    grams = source.pick(edit rng)
    weights.push(grams)
    if band.holds(grams + scale_error * orchard.normal(edit rng)) { graded.push(grams) }
  }

  trays = List.filled_by(graded.size / count, i => graded[i * count..(i + 1) * count].sum())
  promised = trays.sorted()[trays.size / 20].round()  // This makes 5% of the trays light.
  surplus = trays.sum(grams => max(grams - promised, 0.0)) / F64(trays.size)

  promised_grams = promised.to_int() else panic("it's about 3,500")
  found = estimate_of(Crop.fit(weights, scale_error), band.from, band.below, count, promised_grams)
  expect (F64(found.share) / F64(whole_crop) - F64(graded.size) / F64(picked)).abs() < 0.003
  expect 3.5 < found.light_risk() < 6.5
  expect (F64(found.surplus_mg) / 1000.0 - surplus).abs() < 2.0
}

test "the shares of single grams add up, for any sample and scale" (
  first: FruitGrams,
  second: FruitGrams,
  others: List<FruitGrams>,
  scale_error: ScaleError,
) {
  crop = Crop.fit(others + [first, second], scale_error)
  var total = 0
  for from in 1..max_grams {
    if crop.estimate(Band { from, below: from + 1 }, 30, 3000) is some(one) { total += one.share }
  }

  // Each gram that was left out has less than a millionth of the crop.
  whole = estimate_of(crop, 1, max_grams, 30, 3000).share
  expect whole - whole_crop / 1000 <= total <= whole
}

// The proof that no other boundaries earn more supposes this. Two sizes may share a count and a
// promise.
test "one question has one answer, whatever is asked in between" (
  others: List<FruitGrams>,
  scale_error: ScaleError,
  questions: List<(Band, FruitPerTray, TrayGrams)>,
) {
  crop = Crop.fit(others + [100.0, 110.0], scale_error)
  asked = questions + [(Band { from: 90, below: 120 }, 30, 3000)]
  first = asked.map(((band, count, promised)) => crop.estimate(band, count, promised))
  again = asked.reversed().map(((band, count, promised)) => crop.estimate(band, count, promised))
  expect first == again.reversed()
}
