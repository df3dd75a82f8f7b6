// The sizes of tray that the exporter sells.
import csv
import ./names { Name }
import ./order
import ./sheet { Invalid }
import ./weights { Band, Boundary }

pub type Money = Decimal(2)
pub type Price = Money where 0 < it <= 1_000_000_000
pub type FruitPerTray = Int where 1 <= it <= 10_000
pub type TrayGrams = Int where it >= 1
pub type Trays = Int where 0 <= it <= 1_000_000_000
pub type ExtraPrice = Money where 0 <= it <= 1_000_000_000

// `min_trays` are owed. Up to `max_trays` fetch the size's price, and the rest `extra_price`.
pub data Contract { min_trays: Trays = 0, max_trays: Trays? = none, extra_price: ExtraPrice = 0 }

pub data TraySize {
  name: Name,
  count: FruitPerTray,
  promised_grams: TrayGrams,
  permitted: Band,
  price: Price,
  contract: Contract? = none,
}

// No contract counts as a blank one.
pub fn TraySize.terms(self) -> Contract { @contract else Contract {} }

pub fn TraySize.owed(self) -> Trays { @terms().min_trays }

data Row {
  size: Name,
  count: FruitPerTray,
  promised_g: TrayGrams,
  from_g: Boundary,
  below_g: Boundary,
  price: Price,
} where from_g < below_g, "from_g must be less than below_g"

Row is csv.Csv

// Returns the sizes from the lightest fruit to the heaviest, whatever the order of the rows.
pub fn parse(text: Str) -> List<TraySize> {
  claim if succeeds { order.are_in_place(result) }

  var sizes = List<TraySize>(), seen = Set<Text>()
  for row in sheet.rows<Row>(text) {
    name = names.read_unique(row.size, edit seen, if_blank: "a size's name can't be blank")
    sizes.push(TraySize {
      name,
      count: row.count,
      promised_grams: row.promised_g,
      permitted: Band { from: row.from_g, below: row.below_g },
      price: row.price,
    })
  }

  if sizes.is_empty() { fail Invalid { message: "no sizes are listed" } }
  order.on_the_line(sizes)
}
