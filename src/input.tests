import sim

// How the tests of the three files' readers write a refusal.
pub fn problem_text(problem: BadInput) -> Text { "{problem.line}: {problem.message}" }

// Both of these list each row's line and its cell in the column b, and then any problem.
fn read_as_table(text: Str) -> List<(Int, Text)> {
  var found = List<(Int, Text)>()
  {
    var rows = Table(text, ["b"])
    while rows.next_row() { found.push((rows.line(), rows.cell("b"))) }
  } catch e {
    found.push((e.line, e.message))
  }

  found
}

fn read_by_library(text: Str) -> List<(Int, Text)> {
  var found = List<(Int, Text)>()
  {
    var rows = csv.named_reader(text, ',')
    while rows.next() {
      untrimmed = rows.get("b") else panic("each header has it")
      found.push((rows.line, untrimmed.trim()))
    }
  } catch e {
    found.push((e.line, "{e.kind.message()}"))
  }

  found
}

test "without spaces, a table is read or refused as the CSV library does it" (size: u8) {
  var text: Text = sim.one_of(["a,b\n", "b\n", "\n,,b\r\n", "\"a\n\",b\n", "\nb,\"\na\",b\n"])
  for _ in 0..size % 12 {
    text.add(sim.one_of(["x,y\n", "x", ",", ",", "\n", "\r\n", "\"y\nz\"", "\"", "\r"]))
  }

  expect read_as_table(text) == read_by_library(text)
}
