import ./input { problem_text }
import ./samples { all_offered }

const header = "layer,from,to,yearly_cap,premium\n"

fn three_layers() -> List<Layer> {
  read_layers("{header}A,10,20,15,7\nB,20,30,20,4.50\nWide,15,40,25,9\n")
}

fn layers_problem(text: Str) -> Text {
  _ = read_layers(text) catch e { return problem_text(e) }
  "none"
}

fn combinations_problem(rows: Str) -> Text {
  layers = three_layers()
  _ = read_combinations("combination,layers\n{rows}", layers) catch e { return problem_text(e) }

  "none"
}

test "quotes are read as a spreadsheet saves them, with the columns in any order" {
  text = "\u{feff}Premium, Layer ,To,From,Yearly_cap\r\n4.50,\"Re, Ltd\", 3e9 ,2e9,1500000000\r\n"
  expect read_layers(text)
    == [Layer { name: "Re, Ltd", from: 2e9, to: 3e9, yearly_cap: 1.5e9, premium: 4.5 }]
}

test "a bad quote is refused, with its line" {
  expect layers_problem("") == "1: the header needs a column named `layer`"
  expect layers_problem("layer,from,to,premium\n")
    == "1: the header needs a column named `yearly_cap`"
  expect layers_problem("share,{header}") == "1: the column `share` isn't known"
  expect layers_problem("{header}A,5,5,1,1") == "2: `to` must be above `from`"
  expect layers_problem("{header}A,5,6,0,1") == "2: `yearly_cap` must be above 0"
  expect layers_problem("{header}A+,5,6,1,1") == "2: a layer's name can't contain +"
  expect layers_problem("{header} ,5,6,1,1") == "2: the layer has no name"
  expect layers_problem("{header}A,5,6,1,1\n\nA,6,7,1,1") == "4: there's already a layer named `A`"
  expect layers_problem("{header}A,5,6,1,{each("-1", "0.0001", "", "$5", "1e30")}")
    == "2: `premium` must be an amount from 0 to 92233720368547758.07, with at most two decimals"
  expect layers_problem("{header}A,5,6,1,0.001")
    == "2: `premium` {money.Mistyped.thousands_point.problem}"
  expect layers_problem("{header}A,5,6,1,1,000").starts_with("2: ")
}

test "a combination lists its layers with +, and may have none" {
  layers = three_layers()
  expect read_combinations("combination,layers\nBoth, B + A\nBare,\n", layers) == [
    Combination("Both", [all_offered(layers[0]), all_offered(layers[1])]),
    Combination("Bare", []),
  ]
}

test "a bad combination is refused, with its line" {
  expect combinations_problem("") == "1: no combinations are proposed"
  expect combinations_problem("x,A\ny,A+C") == "3: no layer is named `C`"
  expect combinations_problem("x,A+") == "2: no layer is named ``"
  expect combinations_problem("x,A+B+A") == "2: `A` is listed twice"
  expect combinations_problem("x,Wide+A")
    == "2: `A` and `Wide` overlap, and would pay 200% of the loss just above 15.00"
  expect combinations_problem("x,A\nx,B") == "3: there's already a combination named `x`"
}

test "only the exact name (no cover) is kept for no layers, once a cell's spaces are dropped" {
  expect combinations_problem("{each(" (no cover) ", "\"(no cover)\"")},A")
    == "2: a combination with layers can't be named `(no cover)`"
  expect combinations_problem("(no cover), \n(No cover),A\nno cover,B") == "none"
}

test "a layer offers its share_percent, and the cell can't be empty" {
  expect read_layers(" Share_Percent ,{header}40,A,1,2,1,1\n 8.5625% ,B,1,2,1,1")
      .map(layer => layer.offered)
    == [40, 8.5625]
  cell = each("", " ", "%", "0", "100.000001", "1.0000001")
  expect layers_problem("share_percent,{header}40,A,1,2,1,1\n{cell},B,1,2,1,1")
    == "3: `share_percent` must be a percentage above 0 and at most 100, with at most six decimals"
}

// Returns what a cell buys of these layers, or why it's refused.
fn bought_by(cell: Str) -> Text {
  layers = read_layers(
    "share_percent,{header}100,Re@50,5,9,1,1\n40,Re,0,5,1,1\n50,Bond,0,9,1,1\n60,Alp,0,5,1,1"
  )
  combinations = read_combinations("combination,layers\nx,{cell}", layers) catch e {
    return problem_text(e)
  }

  combinations[0].stakes.map(stake => "{percent_text(stake.share)} {stake.layer.name}").join(", ")
}

test "an entry buys all that's offered, or a share of the whole layer" {
  expect bought_by(each("Re", "Re@40", " Re @ 40% ")) == "40% Re"
  expect bought_by("Re@10") == "10% Re"
  expect bought_by("Re@40.000001") == "2: `Re` offers 40%, so 40.000001% can't be bought"
}

test "an entry that's exactly a layer's name means that layer, and otherwise its last @ counts" {
  expect bought_by(" Re@50 ") == "100% Re@50"
  expect bought_by(each("Re@50@8", "Re@50 @ 8")) == "8% Re@50"
  expect bought_by(each("Re @50", "Re@50%")) == "2: `Re` offers 40%, so 50% can't be bought"
}

test "layers that start together go as in the layers file" {
  expect bought_by("Alp@1+Re@50@2+Bond@3+Re@4") == "4% Re, 3% Bond, 1% Alp, 2% Re@50"
}

test "a bad entry or an overlap of shares is refused, with its line" {
  expect bought_by("Re@{each("", "0", "-1", "101", "1.0000001", "x")}")
    == "2: the share of `Re` must be a percentage above 0 and at most 100,"
      + " with at most six decimals"
  expect bought_by("Ra@5") == "2: no layer is named `Ra@5` or `Ra`"
  expect bought_by("Re@1+Bond+Re@2") == "2: `Re` is listed twice"
  expect bought_by("Re@50+Alp+Bond+Re")
    == "2: `Re`, `Bond` and `Alp` overlap, and would pay 150% of the loss just above 0.00"
}
