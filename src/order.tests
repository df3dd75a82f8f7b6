// The sizes' order on the line, as it comes from the sizes file and the contracts file together.
import ./advice { Policy }
import ./packhouse { Job }
import ./sample { Sample }
import ./sizes { Contract, ExtraPrice, Price, TraySize }
import ./weights { Band }

// With so few values, sizes often tie on all but one of their terms.
type Few = Int where 0 <= it <= 1
type Pack = usual | other_count | other_promise | other_range
type Cap { max_trays: Few, extra_price: Few }
type Deal { min_trays: Few, cap: Cap? }
type Buyer { price: Few, deal: Deal? }

fn Deal.contract(self) -> Contract {
  Contract {
    min_trays: 100 * @min_trays,
    max_trays: @cap.map(cap => 100 + 500 * cap.max_trays),
    extra_price: ExtraPrice.units(400 * (@cap?.extra_price else 0)),
  }
}

fn job_for(usual: [Buyer], others: [(Pack, Buyer)], name_of: fn(Int) -> Int) -> Job {
  var offered = List<TraySize>()
  for i, (pack, buyer) in usual.map(each => (Pack.usual, each)) + others {
    offered.push(TraySize {
      name: "{name_of(i)}",
      count: if pack is :other_count { 35 } else { 36 },
      promised_grams: if pack is :other_promise { 3500 } else { 3550 },
      permitted: Band { from: 96, below: if pack is :other_range { 107 } else { 106 } },
      price: Price.units(950 + 10 * buyer.price),
      contract: buyer.deal.map(deal => deal.contract()),
    })
  }

  Job {
    sample: Sample { weights: [96.0, 99.0, 101.0, 103.0, 106.0] },
    scale_error: 1.5,
    sizes: offered,
    policy: Policy { max_risk: 1, min_sampled: 30 },
    lot_fruit: 50_000,
  }
}

// Each size's terms and band, in their order on the line. No contract counts as a blank one.
fn nameless_bands(job: Job) -> List<(TraySize, Band?)> {
  job.advice().sizes.map(each => {
    contract = each.size.contract else Contract {}
    (TraySize { ..each.size, name: "any", contract }, each.verdict.band())
  })
}

test "a name never moves a boundary, with or without contracts" (
  usual: [Buyer; 4],
  others: [(Pack, Buyer); 2],
) {
  set_time_limit(120s)
  expect nameless_bands(job_for(usual, others, i => i))
    == nameless_bands(job_for(usual, others, i => 9 - i))
}

fn pack_of(size: TraySize) -> (Int, Int, Band) { (size.count, size.promised_grams, size.permitted) }

fn goes_first(size: TraySize, other: TraySize) -> Bool {
  (ours, theirs) = (size.contract else Contract {}, other.contract else Contract {})
  if ours.min_trays != theirs.min_trays { return ours.min_trays > theirs.min_trays }
  if size.price != other.price { return size.price < other.price }
  if ours.max_trays != theirs.max_trays {
    most = ours.max_trays else return true
    return theirs.max_trays is some(their_most) and most > their_most
  }

  if ours.extra_price != theirs.extra_price { return ours.extra_price > theirs.extra_price }
  size.name < other.name
}

test "contracts order the sizes with one count, promise and range, and no others" (
  usual: [Buyer; 5],
  others: [(Pack, Buyer); 4],
) {
  job = job_for(usual, others, i => 9 - i)
  line = job.line()
  expect job.sizes.all(size => line.has(size))
  expect line.map(size => pack_of(size)) == sizes.parse(job.sizes_csv()).map(size => pack_of(size))
  for i in 1..line.size {
    if pack_of(line[i - 1]) == pack_of(line[i]) { expect goes_first(line[i - 1], line[i]) }
  }
}
