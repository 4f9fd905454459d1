import sim
import system { FakeStdin }
import ./samples

// Both of these describe the floods, or the problem.
fn read_whole(text: Str) -> Text {
  floods = flood_rows.read_floods(text, 9) catch e { return "{e.line}: {e.message}" }
  "{samples.plain_contents(floods, 0)}"
}

fn read_in_pieces(text: Str, piece_size: Size) -> Text {
  catalog = with Stdin = FakeStdin.new(text) {
    read(io.stdin(), 9, 0, piece_size) catch BadInput(e) { return "{e.line}: {e.message}" }
  }

  "{samples.contents_of(catalog)}"
}

test "pieces of any size give the whole file's floods, or its first problem" (size: u8) {
  var text: Text = sim.one_of(["", "\u{feff}", "\n\r\n", "\u{feff}\n"])
  text.add(sim.one_of(["note,year,loss", "\"a\n\nb\",\"Year\", loss"]))
  for _ in 0..Sim.below(12) {
    text.add(sim.one_of(["\n", "\n", "\r\n", "\n\n"]))
    text.add(sim.one_of(["", "x", "é", "\"a,b\"", "\"\n,1,1\n\"", "\"say \"\"hi\"\"\""]))
    text.add(",{1 + Sim.below(9)},{sim.one_of(["5", "12.5", "123456789.01", "1e3", "\"7\""])}")
    if Sim.below(20) == 0 {
      text.add(sim.one_of([",", "\"", "x", "\r", "\n,10,1", "\n\"open"]))
    }
  }

  text.add(sim.one_of(["", "\n"]))
  expect read_in_pieces(text, size % 60 + 1) == read_whole(text)
}

test "a file that ends early is read in pieces as it is whole" {
  text =
    each("", "\n", "year", "year,loss", "\"year,loss\n1,5\n", " \nyear,loss\n", "year,loss\n1,")
  expect read_in_pieces(text, 4) == read_whole(text)
}
