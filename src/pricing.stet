// What a band's share of a lot comes to, in trays and in money.
//
// A band is priced in two ways. The search has to find ties, which floats would miss, so
// `search_value` is an integer, with each fruit's price rounded down. In a large lot that rounding
// would show, so the report's Value is a Yield's, which is a float at the tray prices themselves.
import big { Integer }
import ./crop { Estimate, whole_crop }
import ./rules
import ./sizes { Contract, Money, TraySize, Trays }

pub type LotFruit = Int where it >= 1
pub type WholeTrays = Int where it >= 0

pub fn whole_trays(size: TraySize, estimate: Estimate, lot: LotFruit) -> WholeTrays {
  claim result == rules.whole_trays(size, estimate, lot)

  Int(i128(estimate.share) * lot / (whole_crop * size.count))
}

// Returns the maximum if `trays` fill it. Any more then fetch only the extra price.
fn filled_maximum(terms: Contract, trays: F64) -> Trays? {
  most = try terms.max_trays
  if trays >= F64(most) { most } else { none }
}

// A fruit's price is kept to this fraction of a cent. It's rounded before it's multiplied, so that
// sizes which pay the same for a fruit tie exactly, and the giveaway decides between them.
const price_precision = 1_000_000_000

// The largest lots and prices would overflow an i128.
pub fn search_value(size: TraySize, estimate: Estimate, lot: LotFruit) -> Integer {
  claim result.value() == rules.earnings(size, estimate, lot)

  terms = size.terms()
  trays = whole_trays(size, estimate, lot)

  // A float may round a huge number of trays, but never past a maximum.
  prove if terms.max_trays is some(limit) { (F64(trays) >= F64(limit)) == (trays >= limit) }
  most = filled_maximum(terms, F64(trays)) else return value_at(size.price, size, estimate, lot)

  // This part isn't rounded, so that sizes whose buyers pay the same in all tie exactly too.
  premium = i128(size.price.units - terms.extra_price.units) * most * price_precision * whole_crop
  value_at(terms.extra_price, size, estimate, lot).add(Integer.from_i128(premium))
}

fn value_at(price: Money, size: TraySize, estimate: Estimate, lot: LotFruit) -> Integer {
  fruit_price = i128(price.units) * price_precision / size.count
  Integer.from_i128(fruit_price * estimate.share).mul_int(lot)
}

// What a lot is expected to give, in one size or in all of them.
pub data Yield { share: Int = 0, trays: F64 = 0.0, surplus_kg: F64 = 0.0, value: F64 = 0.0 }

pub fn Yield.of(size: TraySize, estimate: Estimate, lot: LotFruit) -> Yield {
  trays = F64(lot) * F64(estimate.share) / F64(whole_crop) / F64(size.count)
  Yield {
    share: estimate.share,
    trays,
    surplus_kg: trays * F64(estimate.surplus_mg) / 1e6,
    value: reported_value(size, trays),
  }
}

fn reported_value(size: TraySize, trays: F64) -> F64 {
  terms = size.terms()
  most = filled_maximum(terms, trays) else return trays * F64(size.price)
  F64(most) * F64(size.price) + (trays - F64(most)) * F64(terms.extra_price)
}

pub fn Yield.add(edit self, other: Yield) {
  @share += other.share
  @trays += other.trays
  @surplus_kg += other.surplus_kg
  @value += other.value
}
