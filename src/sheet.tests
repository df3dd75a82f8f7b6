data Fruit { name: Text, grams: Int }

Fruit is csv.Csv

table Spare       | typed: Str          | is_one_line: Bool {
  blank           | ""                  | true
  word            | "Japan"             | true
  comma           | "\"Japan, by sea\"" | true
  quoted_ditto    | "\"\"\"\""          | true
  ditto           | "\""                | false
  line_feed       | "\"by\nsea\""       | false
  carriage_return | "\"by\rsea\""       | false
}

test "every typed row is read, or the file is refused for a spare cell that leaves its line" (
  spares: [(Spare, Spare); 2],
) {
  end = each("\n", "\r\n")
  var text = each("bin,name,grams,note", ", name, grams,") + end
  for i, (first, last) in spares { text += "{first.typed},a,{i},{last.typed}{end}" }

  if spares.all(((first, last)) => first.is_one_line and last.is_one_line) {
    expect rows<Fruit>(text).map(fruit => fruit.grams) == [0, 1]
  } else {
    expect rows<Fruit>(text) fails Invalid { .. }
  }
}

test "a name may have a line break, however its heading is padded" {
  heading = each("name", " name", "name\t")
  expect rows<Fruit>("grams,{heading},note\n1,\"a\nb\",\n") == [Fruit { name: "a\nb", grams: 1 }]
}

test "so may a spare column's heading" {
  expect rows<Fruit>("name,grams,\"picked\nby\"\na,1,Kim\n") == [Fruit { name: "a", grams: 1 }]
}
