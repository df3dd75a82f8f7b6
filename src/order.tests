// Tries the order as it comes from the sizes file and the contracts file together.
import ./packhouse { Job, line_names }
import ./policy { Policy }
import ./sample { Sample }
import ./sizes { Contract, ExtraPrice, Price, TraySize }
import ./weights { Band }

test "sizes are ordered by the fruit that they need" {
  expect line_names("big,30,3600,110,130,9\nsmall,36,3600,90,115,9\n") == "small big"
  expect line_names("big,30,3600,50,200,9\nsmall,36,3600,90,115,9\n") == "small big"
}

test "a token promise doesn't put a size ahead of a lighter range" {
  expect line_names("big,30,1,115,130,9\nsmall,36,3600,90,115,9\n") == "small big"
}

test "sizes that need the same fruit are ordered by their ranges, and then fullest first" {
  expect line_names("a,36,3600,91,115,9\nc,30,3000,90,115,9\nb,18,1800,90,120,9\n") == "c b a"
  expect line_names("a,18,1800,90,115,9\nb,36,3600,90,115,9\n") == "b a"
}

test "of two token promises in one range, the smaller for each fruit goes first" {
  expect line_names("a,36,2880,90,115,9\nb,18,900,90,115,9\n") == "b a"
}

test "on drawn jobs, no size goes before one that needs lighter fruit" (seed: u64) {
  line = Job.draw(seed).line()

  // The weight of a full tray of the permitted fruit that comes nearest to the promise.
  nearest = line.map(size => {
    size.promised_grams.clamp(size.count * size.permitted.from, size.count * size.permitted.below)
  })

  for i in 1..line.size {
    expect nearest[i - 1] * line[i].count <= nearest[i] * line[i - 1].count
  }
}

// With so few values, sizes often tie on all but one of their terms.
type Few = Int where 0 <= it <= 1
type Pack { tray: Tray = :full, need: Few = 0, from: Few = 0, below: Few = 0 }
type Cap { max_trays: Few, extra_price: Few }
type Deal { min_trays: Few, cap: Cap? }
type Buyer { price: Few, deal: Deal? }

// A half tray needs the same fruit as a full one, and a short one makes the same promise.
table Tray | count: Int | promised_for: Int {
  full     | 36         | 36
  half     | 18         | 18
  short    | 35         | 36
}

fn Deal.contract(self) -> Contract {
  Contract {
    min_trays: 100 * @min_trays,
    max_trays: @cap.map(cap => 100 + 500 * cap.max_trays),
    extra_price: ExtraPrice.units(400 * (@cap?.extra_price else 0)),
  }
}

// The `usual` buyers all take one pack. A range that starts at 98 g gives both needs the same
// nearest weight.
fn job_for(usual: [Buyer], others: [(Pack, Buyer)], name_of: fn(Int) -> Int) -> Job {
  var offered = List<TraySize>()
  for i, (pack, buyer) in usual.map(each => (Pack {}, each)) + others {
    offered.push(TraySize {
      name: "{name_of(i)}",
      count: pack.tray.count,
      promised_grams: pack.tray.promised_for * (98 - pack.need),
      permitted: Band { from: 96 + 2 * pack.from, below: 106 + pack.below },
      price: Price.units(950 + 10 * buyer.price),
      contract: buyer.deal.map(deal => deal.contract()),
    })
  }

  Job {
    sample: Sample { weights: [96.0, 99.0, 101.0, 103.0, 106.0] },
    scale_error: 1.5,
    sizes: offered,
    policy: Policy { max_risk: 1, min_sampled: 30 },
    lot_fruit: 50_000,
  }
}

// No contract counts as a blank one.
fn nameless(size: TraySize) -> TraySize {
  TraySize { ..size, name: "any", contract: size.contract else Contract {} }
}

test "in the sizes file alone, no size's place depends on its name" (all: [(Pack, Buyer); 6]) {
  (named, renamed) = (job_for([], all, i => i), job_for([], all, i => 9 - i))
  expect sizes.parse(named.sizes_csv()).map(size => nameless(size))
    == sizes.parse(renamed.sizes_csv()).map(size => nameless(size))
}

test "a name never moves a boundary, with or without contracts" (
  usual: [Buyer; 4],
  others: [(Pack, Buyer); 2],
) {
  set_time_limit(120s)
  (named, renamed) = (job_for(usual, others, i => i), job_for(usual, others, i => 9 - i))
  expect named.advice().sizes.map(each => (nameless(each.size), each.verdict.band()))
    == renamed.advice().sizes.map(each => (nameless(each.size), each.verdict.band()))
}

fn pack_of(size: TraySize) -> (Int, Int, Band) { (size.count, size.promised_grams, size.permitted) }

fn goes_first(size: TraySize, other: TraySize) -> Bool {
  (ours, theirs) = (size.contract else Contract {}, other.contract else Contract {})
  if ours.min_trays != theirs.min_trays { return ours.min_trays > theirs.min_trays }
  if size.price != other.price { return size.price < other.price }
  if ours.max_trays != theirs.max_trays {
    most = ours.max_trays else return true
    return theirs.max_trays is some(their_most) and most > their_most
  }

  if ours.extra_price != theirs.extra_price { return ours.extra_price > theirs.extra_price }
  size.name < other.name
}

test "contracts order the sizes with one count, promise and range, and no others" (
  usual: [Buyer; 5],
  others: [(Pack, Buyer); 4],
) {
  job = job_for(usual, others, i => 9 - i)
  line = job.line()
  expect job.sizes.all(size => line.has(size))
  expect line.map(size => pack_of(size)) == sizes.parse(job.sizes_csv()).map(size => pack_of(size))
  for i in 1..line.size {
    if pack_of(line[i - 1]) == pack_of(line[i]) { expect goes_first(line[i - 1], line[i]) }
  }
}
