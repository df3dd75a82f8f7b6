// Reads the CSV files that the packhouse supplies.
import csv

pub data Invalid { message: Text }

pub fn rows<T: csv.Csv + Owned>(text: Str) -> List<T> {
  csv.decode<T>(text, ',', csv.RecordOptions { trim_cells: true }) catch e {
    fail Invalid { message: "{e}" }
  }
}
