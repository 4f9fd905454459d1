import sim
import system { FakeDisk, FakeStdin }
import ./catalog { YearTooLarge }
import ./flood_rows
import ./input { BadInput, problem_text }
import ./samples

with Fs, Disk, FileInfo, FileControl = FakeDisk.new()

fn file_of(text: Str) -> io.File {
  io.save("floods", text)
  io.open("floods")
}

// Both of these describe the floods, or the problem.
fn read_whole(text: Str) -> Text {
  floods = flood_rows.read_floods(text, 9) catch e { return problem_text(e) }
  "{samples.plain_contents(floods, 0)}"
}

fn read_in_pieces(text: Str, piece_size: Size) -> Text {
  file = file_of(text)
  described = describe(text, () => CatalogFile(file, 9, piece_size).read(0))
  expect described == describe(text, () => with Stdin = FakeStdin.new(text) {
    var stream = Stream(io.stdin())
    header = Header(stream.take_header())
    stream.read_catalog(header, 9, 0, piece_size)
  })

  described
}

fn describe(
  text: Str,
  read_it: fn() -> (Catalog, Ending) fails BadInput | YearTooLarge | io.Error,
) -> Text {
  (catalog, ending) = read_it() catch BadInput(e) { return problem_text(e) }

  expect ending == Ending { is_lf: text.ends_with("\n") }
  "{samples.contents_of(catalog)}"
}

test "pieces of any size give the whole file's floods, or its first problem" (size: u8) {
  var text: Text = sim.one_of(["", "\u{feff}", "\n\r\n", "\u{feff}\n"])
  text.add(sim.one_of(["note,year,loss", "\"a\n\nb\",\"Year\", loss"]))
  for _ in 0..Sim.below(12) {
    text.add(sim.one_of(["\n", "\n", "\r\n", "\n\n"]))
    text.add(sim.one_of(["", "x", "é", "\"a,b\"", "\"\n,1,1\n\"", "\"say \"\"hi\"\"\""]))
    text.add(",{1 + Sim.below(9)},{sim.one_of(["5", "12.5", "123456789.01", "1e3", "\"7\""])}")
    if Sim.below(20) == 0 {
      text.add(sim.one_of([",", "\"", "x", "\r", "\n,10,1", "\n\"open"]))
    }
  }

  text.add(sim.one_of(["", "\n"]))
  expect read_in_pieces(text, size % 60 + 1) == read_whole(text)
}

test "a file that ends early is read in pieces as it is whole" {
  text =
    each("", "\n", "year", "year,loss", "\"year,loss\n1,5\n", " \nyear,loss\n", "year,loss\n1,")
  expect read_in_pieces(text, 4) == read_whole(text)
}

test "plain rows are read in segments, wherever those are cut" {
  rows = List.filled_by(30, i => "{i * 7 % 9 + 1},{i},{i * i}.25").join("\n") + each("", "\n")
  file = file_of("year,id,loss\n{rows}")
  segment_size = each(1, 2, 11, 12, 150, rows.size - 1, rows.size)
  catalog_file = CatalogFile(file, 9, segment_size)
  source = catalog_file.segmented
  catalog = if source is some(segmented) { read_segments(segmented, 0) } else { none }
  expect catalog.map(whole => "{samples.contents_of(whole)}") == read_whole("year,id,loss\n{rows}")
}

test "a row that's longer than a window, or than a read, is read as it is whole" {
  note = "x".repeat(each(20_000, 140_000))
  text = "year,note,loss\n1,a,5\n2,{note},7.5\n1,b,0.25\n"
  expect read_in_pieces(text, each(1000, 1 << 20)) == read_whole(text)
}
