import sim
import ./input { problem_text }

fn problem(text: Str) -> Text {
  _ = read_floods(text, 9) catch e { return problem_text(e) }
  "none"
}

test "floods are read in the file's order, and other columns are ignored" {
  text = "\"event\",\"loss\",\"year\"\r\n\"Big,\nwet\",12.5,1e+05\r\n\r\nb, 0 ,3"
  expect read_floods(text, 100_000)
    == [Flood { year: 100_000, loss: 12.5 }, Flood { year: 3, loss: 0 }]
}

test "a catalog may have no floods, but it needs its header" {
  expect read_floods("year,loss\n", 9).is_empty()
  expect problem(each("", "1,5\n")) == "1: the header needs a column named `year`"
}

test "a bad flood is refused, with its line" {
  expect problem("year,loss\n9,5\n{each("0", "10", "-1", "1.5", "", "x")},5\n")
    == "3: `year` must be a whole number from 1 to 9, which is --years"
  expect problem("year,loss\n1,{each("-5", "0.001", "", "NA", "92233720368547758.08")}\n")
    == "2: `loss` must be an amount from 0 to 92233720368547758.07, with at most two decimals"
  expect problem("year,loss\n{each("1", "1,2,000", "1,\"2")}\n").starts_with("2: ")
}

// Both of these describe the floods, or the problem.
fn read_whole(header: Header, rows: Str) -> Text {
  floods = read_floods(header.text + rows, 9) catch e {
    return problem_text(BadInput { ..e, line: e.line - 1 })
  }

  "{floods.map(flood => (flood.year, flood.loss.units))}"
}

fn read_in_windows(header: Header, rows: Str) -> Text {
  var reader = RowReader(header, 9), floods = List<(Int, Int)>()
  line_count = reader.read(Buffer.of(rows), rows.size, (years, cents) => {
    for i, year in years { floods.push((year, cents[i])) }
  }) catch e {
    return problem_text(e)
  }

  expect line_count == rows.count("\n")
  "{floods}"
}

test "an odd row at the edge of a window is read as the CSV library reads it" {
  header = Header { text: "year,note,loss\n", columns: [:year, :ignored, :loss] }
  usual = "7,{"x".repeat(247)},12.50\n"
  long = "1,\"{"y\n".repeat(window_size)}\",5"
  odd = each("2,\"a\nb\",3", "2,b,1e3", "", long, "10,b,3", "2,\"b,3")
  rows = usual.repeat(window_size / 256 - 1)
    + "3,{"z".repeat(each(240, 245, 251))},4\n{odd}\n"
    + usual.repeat(70)
    + "9,,1"
  expect read_in_windows(header, rows) == read_whole(header, rows)
}
