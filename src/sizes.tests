import ./packhouse { Job, sizes_file, sizes_refusal }

test "a row becomes a size" {
  permitted = Band { from: 90, below: 108 }
  expect parse(sizes_file("Small, 36, 3550, 90, 108, 9.6\r\n"))
    == [TraySize { name: "Small", count: 36, promised_grams: 3550, permitted, price: 9.60 }]
}

test "every row is kept as it's written, and their order doesn't matter" (seed: u64) {
  job = Job.draw(seed)
  parsed = parse(job.sizes_csv())
  expect parsed.size == job.sizes.size and job.sizes.all(size => parsed.has(size))
  expect parse(Job { ..job, sizes: job.sizes.reversed() }.sizes_csv()) == parsed
}

test "mistakes are refused" {
  expect sizes_refusal("") == "no sizes are listed"
  expect sizes_refusal("a,36,3600,90,115,9\na,30,3600,110,130,9\n") == "size a is listed twice"
  expect sizes_refusal("a,36,3600,90,90,9\n").contains("from_g must be less than below_g")
  expect sizes_refusal("a,36,3600,90.5,115,9\n").contains("from_g")
  expect sizes_refusal("a,36,3600,90,1001,9\n").contains("below_g")
  expect sizes_refusal("a,0,3600,90,115,9\n").contains("count")
  expect sizes_refusal("a,36,0,90,115,9\n").contains("promised_g")
  expect sizes_refusal("a,36,3600,90,115,0\n").contains("price")
  expect sizes_refusal(",36,3600,90,115,9\n").contains("size")
}
