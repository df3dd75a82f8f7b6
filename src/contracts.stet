// Reads what the exporter has promised its buyers, and how many trays they'll take.
import csv
import ./names { Name }
import ./order
import ./sheet { Invalid }
import ./sizes { Contract, ExtraPrice, TraySize, Trays }

data Row { size: Name, min_trays: Trays?, max_trays: Trays?, extra_price: ExtraPrice? }

Row is csv.Csv

// Returns the `listed` sizes in their order on the line, each with its contract if it has one.
pub fn parse(text: Str, listed: [TraySize]) -> List<TraySize> {
  // A contract changes nothing else about a size, and no size is lost or added.
  claim if succeeds {
    is_permutation(
      result.map(size => TraySize { ..size, contract: none }),
      listed.map(size => TraySize { ..size, contract: none }),
    )
  }

  // Contracts only settle the order of sizes that share a place.
  claim if succeeds { order.are_in_place(result) }

  prices = Map.of(listed, size => (Text(size.name), size.price))
  var contracts = Map<Text, Contract>(), seen = Set<Text>()
  for row in sheet.rows<Row>(text) {
    name = names.read_unique(row.size, edit seen, if_blank: "size: can't be blank")
    price = prices.get(name) else fail Invalid { message: "size {name} isn't in the sizes file" }
    if row.fault(price) is some(fault) { fail Invalid { message: "size {name}: {fault}" } }
    contracts[name] = Contract {
      min_trays: row.min_trays else 0,
      max_trays: row.max_trays,
      extra_price: row.extra_price else 0,
    }
  }

  if contracts.is_empty() { fail Invalid { message: "no contracts are listed" } }
  order.on_the_line(listed.map(size => TraySize { ..size, contract: contracts.get(size.name) }))
}

fn Row.fault(self, price: sizes.Price) -> Str? {
  if @min_trays is some(least) and @max_trays is some(most) and least > most {
    return "min_trays is above max_trays"
  }

  extra_price = try @extra_price
  if @max_trays is none { return "extra_price needs max_trays" }
  if extra_price > price { "extra_price is above the size's price" } else { none }
}
