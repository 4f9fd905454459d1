const header = "layer,from,to,yearly_cap,premium\n"

fn three_layers() -> List<Layer> {
  read_layers("{header}A,10,20,15,7\nB,20,30,20,4.50\nWide,15,40,25,9\n")
}

fn layers_problem(text: Str) -> Text {
  _ = read_layers(text) catch e { return "{e.line}: {e.message}" }
  "none"
}

fn combinations_problem(rows: Str) -> Text {
  layers = three_layers()
  _ = read_combinations("combination,layers\n{rows}", layers) catch e {
    return "{e.line}: {e.message}"
  }

  "none"
}

test "quotes are read as a spreadsheet saves them, with the columns in any order" {
  text = "\u{feff}Premium, Layer ,To,From,Yearly_cap\r\n4.50,\"Re, Ltd\", 3e9 ,2e9,1500000000\r\n"
  expect read_layers(text)
    == [Layer { name: "Re, Ltd", from: 2e9, to: 3e9, yearly_cap: 1.5e9, premium: 4.5 }]
}

test "a bad quote is refused, with its line" {
  expect layers_problem("") == "1: the header needs a column named `layer`"
  expect layers_problem("layer,from,to,premium\n")
    == "1: the header needs a column named `yearly_cap`"
  expect layers_problem("share,{header}") == "1: the column `share` isn't known"
  expect layers_problem("{header}A,5,5,1,1") == "2: `to` must be above `from`"
  expect layers_problem("{header}A,5,6,0,1") == "2: `yearly_cap` must be above 0"
  expect layers_problem("{header}A+,5,6,1,1") == "2: a layer's name can't contain +"
  expect layers_problem("{header} ,5,6,1,1") == "2: the layer has no name"
  expect layers_problem("{header}A,5,6,1,1\n\nA,6,7,1,1") == "4: there's already a layer named `A`"
  expect layers_problem("{header}A,5,6,1,{each("-1", "0.001", "", "$5", "1e30")}")
    == "2: `premium` must be an amount from 0 to 92233720368547758.07, with at most two decimals"
  expect layers_problem("{header}A,5,6,1,1,000").starts_with("2: ")
}

test "a combination lists its layers with +, and may have none" {
  layers = three_layers()
  expect read_combinations("combination,layers\nBoth, B + A\nBare,\n", layers)
    == [Combination("Both", [Stake(layers[0]), Stake(layers[1])]), Combination("Bare", [])]
}

test "a bad combination is refused, with its line" {
  expect combinations_problem("") == "1: no combinations are proposed"
  expect combinations_problem("x,A\ny,A+C") == "3: no layer is named `C`"
  expect combinations_problem("x,A+") == "2: no layer is named ``"
  expect combinations_problem("x,A+B+A") == "2: `A` is listed twice"
  expect combinations_problem("x,Wide+A")
    == "2: `A` and `Wide` overlap, and would pay 200% of the loss just above 15.00"
  expect combinations_problem("x,A\nx,B") == "3: there's already a combination named `x`"
}

test "only the exact name (no cover) is kept for no layers, once a cell's spaces are dropped" {
  expect combinations_problem("{each(" (no cover) ", "\"(no cover)\"")},A")
    == "2: a combination with layers can't be named `(no cover)`"
  expect combinations_problem("(no cover), \n(No cover),A\nno cover,B") == "none"
}
