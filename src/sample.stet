// The fruit that were weighed to stand for the crop.
import csv
import ./sheet { Invalid }
import ./weights { Band, FruitGrams }

// It takes two weights to have a spread.
pub data Sample { weights: List<FruitGrams> } where weights.size >= 2

data Row { weight_g: FruitGrams }

Row is csv.Csv

pub fn parse(text: Str) -> Sample {
  rows = sheet.rows<Row>(text)
  if rows.size < 2 { fail Invalid { message: "at least 2 fruit must be sampled" } }
  Sample { weights: rows.map(row => row.weight_g) }
}

pub fn Sample.count_in(self, band: Band) -> Size { @weights.count(grams => band.holds(grams)) }
