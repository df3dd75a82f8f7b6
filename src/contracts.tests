import ./packhouse { contracts_file, contracts_heading, sizes_file }

fn listed() -> List<TraySize> {
  rows = "a,36,3550,88,108,9.6\ngros é,33,3550,97,118,10.4\nc,30,3550,107,130,11\n"
  sizes.parse(sizes_file(rows))
}

fn terms(rows: Str) -> List<Contract?> {
  parse(contracts_file(rows), listed()).map(size => size.contract)
}

fn refusal(rows: Str, heading: Str = contracts_heading) -> Text {
  _ = parse("{heading}\n{rows}", listed()) catch e { return e.message }
  "accepted"
}

test "each row goes to its size, whatever the order of the rows" {
  expect terms("c,300,,\na, ,500,4\n")
    == [Contract { max_trays: 500, extra_price: 4 }, none, Contract { min_trays: 300 }]
}

test "blanks are no minimum, no maximum and no price for the extra trays" {
  expect terms("a,,,\n")[0] == Contract { min_trays: 0, max_trays: none, extra_price: 0 }
  expect terms("a,,0,\n")[0] == Contract { min_trays: 0, max_trays: 0, extra_price: 0 }
}

test "a name is cleaned before it's matched" {
  expect terms("gros\u{a0} e\u{301}\u{200b},5,,\n")[1] == Contract { min_trays: 5 }
  expect refusal("a,5,,\na\u{200b},6,,\n") == "size a is listed twice"
  expect refusal("\u{200b},5,,\n") == "size: can't be blank"
}

test "a repeated row is refused as that, unless its size is unknown" {
  expect refusal("a,5,,\na,6,5,\n") == "size a is listed twice"
  expect refusal("jumbo,5,,\njumbo,5,,\n") == "size jumbo isn't in the sizes file"
}

test "terms on their limits are accepted" {
  expect refusal(each("a,0,0,0\n", "a,1000000000,1000000000,9.60\n")) == "accepted"
}

test "each column is needed, even if it would be blank" {
  column = each("size", "min_trays", "max_trays", "extra_price")
  expect refusal("a,,,\n", contracts_heading.replace(column, "other")).contains(column)
}

test "trays are a whole number from 0 to a billion" {
  trays = each("-1", "1.5", "1000000001", "99999999999999999999", "many")
  (row, column) = each(("c,{trays},,", "min_trays"), ("c,,{trays},", "max_trays"))
  message = refusal("a,,,\n{row}\n")
  expect message.starts_with(column) and message.contains("on line 3")
}

test "an extra price is whole cents from 0 to the size's price, and needs a maximum" {
  expect refusal("a,,5,{each("-0.01", "4.001", "free")}\n").starts_with("extra_price")
  expect refusal("a,,5,9.61\n") == "size a: extra_price is above the size's price"
  expect refusal("a,5,,{each(0, 4)}\n") == "size a: extra_price needs max_trays"
}

test "other mistakes are refused" {
  expect refusal(each("", ",,,\n")) == "no contracts are listed"
  expect refusal("jumbo,5,,\n") == "size jumbo isn't in the sizes file"
  expect refusal("a,6,5,\n") == "size a: min_trays is above max_trays"
  expect refusal(",5,,\n") == "size: can't be blank, on line 2"
}
