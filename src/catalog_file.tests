fn problem(text: Str) -> Text {
  _ = read_floods(text, 9) catch e { return "{e.line}: {e.message}" }
  "none"
}

test "floods are read in the file's order, and other columns are ignored" {
  text = "\"event\",\"loss\",\"year\"\r\n\"Big,\nwet\",12.5,1e+05\r\n\r\nb, 0 ,3"
  expect read_floods(text, 100_000)
    == [Flood { year: 100_000, loss: 12.5 }, Flood { year: 3, loss: 0 }]
}

test "a catalog may have no floods, but it needs its header" {
  expect read_floods("year,loss\n", 9).is_empty()
  expect problem(each("", "1,5\n")) == "1: the header needs a column named `year`"
}

test "a bad flood is refused, with its line" {
  expect problem("year,loss\n9,5\n{each("0", "10", "-1", "1.5", "", "x")},5\n")
    == "3: `year` must be a whole number from 1 to 9, which is --years"
  expect problem("year,loss\n1,{each("-5", "0.001", "", "NA", "92233720368547758.08")}\n")
    == "2: `loss` must be an amount from 0 to 92233720368547758.07, with at most two decimals"
  expect problem("year,loss\n{each("1", "1,2,000", "1,\"2")}\n").starts_with("2: ")
}
