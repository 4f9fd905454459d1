import io
import sim
import system { FakeDisk }
import ./catalog { Flood }
import ./catalog_file { CatalogFile }
import ./catalog_header { Header }
import ./layer { Layer }
import ./money { Amount }
import ./plain
import ./samples { Scale }
import ./totals { Question }

with Fs, Disk, FileInfo, FileControl = FakeDisk.new()

const header_text = "year,loss\n"

fn file_of(floods: [Flood]) -> io.File {
  io.save("floods", header_text + floods.map(flood => "{flood.year},{flood.loss}\n").join(""))
  io.open("floods")
}

fn price_in_order(
  floods: [Flood],
  year_count: Int,
  question: Question,
  segment_size: Size,
) -> Priced? {
  file = file_of(floods)
  header = Header { text: header_text, columns: [:year, :loss] }
  (start, end) = (header_text.size, file.size())
  price(SegmentedFile { file, header, year_count, start, end, segment_size }, Pricer(question))
}

test "totals match the plain version, in any order and any segments" (size: u8, scale: Scale) {
  year_count = size % 20 + 1
  shuffled = samples.any_floods(year_count, scale)
  sorted = shuffled.sorted_by(flood => flood.year)
  question = samples.any_question(scale)
  totals = plain.totals(sorted, year_count, question)
  expected = Priced { year_count, flood_count: sorted.size, totals }

  segment_size = sim.one_of([5, 30, 200, 10_000])
  for floods in [sorted, shuffled] {
    file = file_of(floods)
    expect CatalogFile(file, year_count, segment_size).price(question).0 == expected
  }

  // Huge losses may be left to the catalog, as they soon overflow a running total.
  if scale != :huge and not sorted.is_empty() {
    expect price_in_order(sorted, year_count, question, segment_size) == expected
  }
}

test "it gives up on years that are out of order, even where each segment's are in order" {
  floods = [1, 2, 3, 2, 3, 4].map(year => Flood { year, loss: 5 })
  question = Question { layers: [], combinations: [], reserves: 7 }
  row_size = "1,5.00\n".size
  expect price_in_order(floods, 4, question, each(1, 2, 3, 6) * row_size) is none
}

test "it gives up on a year that's too large, even across segments" {
  floods = [Flood { year: 1, loss: money.largest }, Flood { year: 1, loss: Amount(0.01) }]
  question = Question { layers: [], combinations: [], reserves: 7 }
  expect price_in_order(floods, 4, question, each(10, 100)) is none
}

test "whichever core reads a segment, and whichever read fails, the totals are exact or refused" {
  // Years 2 and 5 each lie in several segments, and only their sums use up the yearly cap.
  in_order = [1, 2, 2, 2, 2, 3, 4, 5, 5, 5, 7].map(year => Flood { year, loss: 5 })
  floods = each(in_order, in_order.reversed())
  layers = [Layer { name: "A", from: 1, to: 4, yearly_cap: 7, premium: 1 }]
  question = Question { layers, combinations: [samples.buying("C", layers)], reserves: 7 }
  totals = plain.totals(floods, 8, question)
  expected = Priced { year_count: 8, flood_count: floods.size, totals }

  file = file_of(floods)
  segment_size = 3 * "1,5.00\n".size
  if each(true, false) {
    expect simulate(only: [], () => CatalogFile(file, 8, segment_size).price(question).0)
      == expected
  } else {
    priced = simulate(
      () => CatalogFile(file, 8, segment_size).price(question).0
    ) catch io.Error(_) {
      return
    }

    expect priced == expected
  }
}

test "a file that's cut short while it's read isn't priced from its segments" {
  file = file_of([1, 2, 3, 4].map(year => Flood { year, loss: 5 }))
  header = Header { text: header_text, columns: [:year, :loss] }
  (start, end) = (header_text.size, file.size() + each(1, 7))
  source = SegmentedFile { file, header, year_count: 4, start, end, segment_size: each(7, 100) }
  expect price(source, Pricer(Question { layers: [], combinations: [], reserves: 7 })) is none
}
