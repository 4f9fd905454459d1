import sim
import system { FakeStdin }

fn problem(text: Str) -> Text {
  _ = read_floods(text, 9) catch e { return "{e.line}: {e.message}" }
  "none"
}

test "floods are read in the file's order, and other columns are ignored" {
  text = "\"event\",\"loss\",\"year\"\r\n\"Big,\nwet\",12.5,1e+05\r\n\r\nb, 0 ,3"
  expect read_floods(text, 100_000)
    == [Flood { year: 100_000, loss: 12.5 }, Flood { year: 3, loss: 0 }]
}

test "a catalog may have no floods, but it needs its header" {
  expect read_floods("year,loss\n", 9).is_empty()
  expect problem(each("", "1,5\n")) == "1: the header needs a column named `year`"
}

test "a bad flood is refused, with its line" {
  expect problem("year,loss\n9,5\n{each("0", "10", "-1", "1.5", "", "x")},5\n")
    == "3: `year` must be a whole number from 1 to 9, which is --years"
  expect problem("year,loss\n1,{each("-5", "0.001", "", "NA", "92233720368547758.08")}\n")
    == "2: `loss` must be an amount from 0 to 92233720368547758.07, with at most two decimals"
  expect problem("year,loss\n{each("1", "1,2,000", "1,\"2")}\n").starts_with("2: ")
}

// Both of these describe the floods, or the problem.
fn read_whole(text: Str) -> Text {
  floods = read_floods(text, 9) catch e { return "{e.line}: {e.message}" }
  "{floods}"
}

fn read_in_pieces(text: Str, piece_size: Size) -> Text {
  floods = with Stdin = FakeStdin.new(text) {
    read(io.stdin(), 9, piece_size) catch BadInput(e) { return "{e.line}: {e.message}" }
  }

  "{floods}"
}

test "pieces of any size give the whole file's floods, or its first problem" (size: u8) {
  var text: Text = sim.one_of(["", "\u{feff}", "\n\r\n", "\u{feff}\n"])
  text.add(sim.one_of(["note,year,loss", "\"a\n\nb\",\"Year\", loss"]))
  for _ in 0..Sim.below(12) {
    text.add(sim.one_of(["\n", "\n", "\r\n", "\n\n"]))
    text.add(sim.one_of(["", "x", "é", "\"a,b\"", "\"\n,1,1\n\"", "\"say \"\"hi\"\"\""]))
    text.add(",{1 + Sim.below(9)},{sim.one_of(["5", "12.5", "123456789.01", "1e3", "\"7\""])}")
    if Sim.below(20) == 0 {
      text.add(sim.one_of([",", "\"", "x", "\r", "\n,10,1", "\n\"open"]))
    }
  }

  text.add(sim.one_of(["", "\n"]))
  expect read_in_pieces(text, size % 60 + 1) == read_whole(text)
}

test "a file that ends early is read in pieces as it is whole" {
  text =
    each("", "\n", "year", "year,loss", "\"year,loss\n1,5\n", " \nyear,loss\n", "year,loss\n1,")
  expect read_in_pieces(text, 4) == read_whole(text)
}
