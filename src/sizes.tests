import ./packhouse { Job, line_names, sizes_file, sizes_refusal }

test "a row becomes a size" {
  permitted = Band { from: 90, below: 108 }
  expect parse(sizes_file("Small, 36, 3550, 90, 108, 9.6\r\n"))
    == [TraySize { name: "Small", count: 36, promised_grams: 3550, permitted, price: 9.60 }]
}

test "sizes are ordered by the fruit that they need" {
  expect line_names("big,30,3600,110,130,9\nsmall,36,3600,90,115,9\n") == "small big"
  expect line_names("big,30,3600,50,200,9\nsmall,36,3600,90,115,9\n") == "small big"
}

test "a token promise doesn't put a size ahead of a lighter range" {
  expect line_names("big,30,1,115,130,9\nsmall,36,3600,90,115,9\n") == "small big"
}

test "sizes that need the same fruit are ordered by their ranges, and then fullest first" {
  expect line_names("a,36,3600,91,115,9\nc,30,3000,90,115,9\nb,18,1800,90,120,9\n") == "c b a"
  expect line_names("a,18,1800,90,115,9\nb,36,3600,90,115,9\n") == "b a"
}

test "of two token promises in one range, the smaller for each fruit goes first" {
  expect line_names("a,36,2880,90,115,9\nb,18,900,90,115,9\n") == "b a"
}

test "every row is kept as it's written, and their order doesn't matter" (seed: u64) {
  job = Job.draw(seed)
  parsed = parse(job.sizes_csv())
  expect parsed.size == job.sizes.size and job.sizes.all(size => parsed.has(size))
  expect parse(Job { ..job, sizes: job.sizes.reversed() }.sizes_csv()) == parsed

  // The weight of a full tray of the permitted fruit that comes nearest to the promise.
  nearest = parsed.map(size => {
    size.promised_grams.clamp(size.count * size.permitted.from, size.count * size.permitted.below)
  })

  for i in 1..parsed.size {
    expect nearest[i - 1] * parsed[i].count <= nearest[i] * parsed[i - 1].count
  }
}

// With so few values, sizes often tie on all but one of their terms.
type Few = Int where 1 <= it <= 2
type Terms { count: Few, need: Few, from: Few, below: Few, price: Few }

// The sizes in their order on the line, without the names that they were given.
fn nameless_line(all: [Terms], name_of: fn(Int) -> Int) -> List<TraySize> {
  var text = ""
  for i, terms in all {
    (count, from, below) = (18 * terms.count, 80 + 10 * terms.from, 100 + 10 * terms.below)
    promised = count * (90 + 5 * terms.need)
    text += "{name_of(i)},{count},{promised},{from},{below},{terms.price}\n"
  }

  parse(sizes_file(text)).map(size => TraySize { ..size, name: "any" })
}

test "no size's place on the line depends on its name" (all: [Terms; 6]) {
  expect nameless_line(all, i => i) == nameless_line(all, i => 9 - i)
}

test "mistakes are refused" {
  expect sizes_refusal("") == "no sizes are listed"
  expect sizes_refusal("a,36,3600,90,115,9\na,30,3600,110,130,9\n") == "size a is listed twice"
  expect sizes_refusal("a,36,3600,90,90,9\n").contains("from_g must be less than below_g")
  expect sizes_refusal("a,36,3600,90.5,115,9\n").contains("from_g")
  expect sizes_refusal("a,36,3600,90,1001,9\n").contains("below_g")
  expect sizes_refusal("a,0,3600,90,115,9\n").contains("count")
  expect sizes_refusal("a,36,0,90,115,9\n").contains("promised_g")
  expect sizes_refusal("a,36,3600,90,115,0\n").contains("price")
  expect sizes_refusal(",36,3600,90,115,9\n").contains("size")
}
