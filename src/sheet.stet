// Reads the CSV files that the packhouse supplies.
import csv

pub data Invalid { message: Text }

pub fn rows<T: csv.Csv + Owned>(text: Str) -> List<T> {
  (records, broken_line) = (
    csv.decode<T>(text, ',', csv.RecordOptions { trim_cells: true }),
    line_with_unused_break(text, csv.column_names<T>()),
  ) catch e {
    fail Invalid { message: "{e}" }
  }

  // CSV reads all that's between two ditto marks as one cell, so the rows in it would be lost.
  if broken_line is some(line) {
    fail Invalid {
      message: "an unused cell has a line break, perhaps from a ditto mark, on line {line}",
    }
  }

  records
}

// Finds the first row with a line break in a cell that isn't in one of the `used` columns.
fn line_with_unused_break(text: Str, used: [Text]) -> Size? {
  var reader = csv.named_reader(text, ',')
  is_used = reader.names.map(name => used.any(column => column == name.trim_chars(padding)))
  while reader.next() {
    for i, cell in reader.row {
      if not is_used[i] and (cell.has('\n') or cell.has('\r')) { return reader.line }
    }
  }

  none
}

// This is what `trim_cells` takes off a heading.
const padding = ascii_set(" \t")
