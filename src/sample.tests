test "other columns and blank lines are skipped" {
  expect parse("bin,weight_g\nA,101.25\n\nB, 98\n").weights == [101.25, 98.0]
}

test "a fruit on a boundary counts for the heavier band" {
  fruit = parse("weight_g\n89.9\n90\n99.9\n100\n")
  expect fruit.count_in(Band { from: 90, below: 100 }) == 2
  expect fruit.count_in(Band { from: 100, below: 110 }) == 1
}

test "an impossible weight is refused" {
  weight = each("0", "-5", "1000.1", "nan", "inf", "heavy", "101,5")
  expect parse("weight_g\n100\n110\n{weight}\n") fails Invalid { .. }
}

test "a sample needs a header and two fruit" {
  expect parse(each("", "weight_g\n", "weight_g\n100\n", "100\n110\n120\n")) fails Invalid { .. }
}
