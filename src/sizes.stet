// The sizes of tray that the exporter sells.
import csv
import ./names { Name }
import ./sheet { Invalid }
import ./weights { Band, Boundary }

pub type Money = Decimal(2)
pub type Price = Money where 0 < it <= 1_000_000_000
pub type FruitPerTray = Int where 1 <= it <= 10_000
pub type TrayGrams = Int where it >= 1
pub type Trays = Int where 0 <= it <= 1_000_000_000
pub type ExtraPrice = Money where 0 <= it <= 1_000_000_000

// `min_trays` are owed. Up to `max_trays` fetch the size's price, and the rest `extra_price`.
pub data Contract { min_trays: Trays = 0, max_trays: Trays? = none, extra_price: ExtraPrice = 0 }

pub data TraySize {
  name: Name,
  count: FruitPerTray,
  promised_grams: TrayGrams,
  permitted: Band,
  price: Price,
  contract: Contract? = none,
}

pub fn TraySize.owed(self) -> Trays { @contract?.min_trays else 0 }

data Row {
  size: Name,
  count: FruitPerTray,
  promised_g: TrayGrams,
  from_g: Boundary,
  below_g: Boundary,
  price: Price,
} where from_g < below_g, "from_g must be less than below_g"

Row is csv.Csv

// Returns the sizes from the lightest fruit to the heaviest, whatever the order of the rows.
pub fn parse(text: Str) -> List<TraySize> {
  claim if succeeds { are_in_place(result) }

  var sizes = List<TraySize>(), seen = Set<Text>()
  for row in sheet.rows<Row>(text) {
    name = names.read_unique(row.size, edit seen, if_blank: "a size's name can't be blank")
    sizes.push(TraySize {
      name,
      count: row.count,
      promised_grams: row.promised_g,
      permitted: Band { from: row.from_g, below: row.below_g },
      price: row.price,
    })
  }

  if sizes.is_empty() { fail Invalid { message: "no sizes are listed" } }
  in_line_order(sizes)
}

// A name only orders sizes whose terms and contracts are all the same, so it can't move a boundary.
pub fn in_line_order(sizes: [TraySize]) -> List<TraySize> {
  claim is_permutation(result, sizes)
  claim are_in_place(result)

  sizes.sorted_by(size => (size.place(), size.rank(), size.name[..]))
}

pub spec fn are_in_place(line: [TraySize]) -> Bool {
  every i in 1..line.size { not (line[i].place() < line[i - 1].place()) }
}

// Only sizes with the same count, promise and range share a place. A fuller tray evens out lighter
// fruit, so it goes first.
fn TraySize.place(self) -> (F64, (Int, Int), F64, Int, Int) {
  range = (Int(@permitted.from), Int(@permitted.below))
  (@ideal_grams(), range, @needed_grams(), -@count, @promised_grams)
}

// Orders the sizes that share a place.
fn TraySize.rank(self) -> (Int, Money, Int, Money) {
  terms = @contract else Contract {}
  (-terms.min_trays, @price, -(terms.max_trays else Int.max_value()), -terms.extra_price)
}

// The permitted fruit weight that comes nearest to filling a tray exactly. Ranges alone can't put
// sizes in order, since one may lie inside another.
fn TraySize.ideal_grams(self) -> F64 {
  @needed_grams().clamp(F64(@permitted.from), F64(@permitted.below))
}

fn TraySize.needed_grams(self) -> F64 { F64(@promised_grams) / F64(@count) }
