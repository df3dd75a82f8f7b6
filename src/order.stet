// The sizes' order on the line, from the lightest fruit to the heaviest. NOTES.md has the rule.
import ./sizes { Money, TraySize }
import ./weights { Band }

// A name only orders sizes whose terms and contracts are all the same, so it can't move a boundary.
pub fn on_the_line(sizes: [TraySize]) -> List<TraySize> {
  claim is_permutation(result, sizes)
  claim are_in_place(result)

  sizes.sorted_by(size => (Place.of(size), Rank.of(size), size.name[..]))
}

pub spec fn are_in_place(line: [TraySize]) -> Bool {
  every i in 1..line.size { not (Place.of(line[i]) < Place.of(line[i - 1])) }
}

// Only sizes with the same count, promise and range share a place. The first field that differs
// decides, and the lower goes first unless it's a HighestFirst.
type Place {
  ideal_grams: F64,  // Ranges alone can't put sizes in order, since one may lie inside another.
  from: Int,
  below: Int,
  needed_grams: F64,
  count: HighestFirst,  // A fuller tray evens out lighter fruit.
  promised_grams: Int,  // This tells apart promises that are too close for a float.
}

Place is Ordered

fn Place.of(size: TraySize) -> Place {
  Band { from, below } = size.permitted
  needed_grams = F64(size.promised_grams) / F64(size.count)
  Place {
    // This is the permitted weight that comes nearest to filling a tray exactly.
    ideal_grams: needed_grams.clamp(F64(from), F64(below)),
    from,
    below,
    needed_grams,
    count: HighestFirst.of(size.count),
    promised_grams: size.promised_grams,
  }
}

// Orders the sizes that share a place, in the same way.
type Rank {
  min_trays: HighestFirst,
  price: Money,
  max_trays: HighestFirst,
  extra_price: HighestFirst,
}

Rank is Ordered

fn Rank.of(size: TraySize) -> Rank {
  terms = size.terms()
  Rank {
    min_trays: HighestFirst.of(terms.min_trays),
    price: size.price,
    max_trays: HighestFirst.of(terms.max_trays else Int.max_value()),
    extra_price: HighestFirst.of(terms.extra_price.units),
  }
}

// A number that sorts from the highest to the lowest.
type HighestFirst { negated: Int }

HighestFirst is Ordered

fn HighestFirst.of(number: Int) -> HighestFirst { HighestFirst { negated: -number } }
