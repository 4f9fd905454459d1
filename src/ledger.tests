import sim
import system { FakeStdout }
import ./catalog { Flood }
import ./layer { Layer }
import ./plain { decimal }
import ./samples { Scale }

fn printed(catalog: Catalog, combination: Combination, piece_size: Size) -> Text {
  var output = FakeStdout.new()
  with Stdout = edit output { print(catalog, combination, piece_size) }
  output.out.utf8_lossy()
}

test "every year's amounts match the plain version, and add up" (size: u8, scale: Scale) {
  year_count = size % 40 + 1
  floods = samples.any_floods(year_count, scale)
  combination = samples.any_combination("C", samples.any_question(scale).layers)

  var expected = "year,loss,recovered,retained\n"
  for year in 1..=year_count {
    settled = plain.settle(floods, year, combination.stakes)
    expect settled.recovered + settled.retained == settled.loss
    amounts = [settled.loss, settled.recovered, settled.retained].map(decimal)
    expected.add("{year},{amounts.join(",")}\n")
  }

  catalog = samples.catalog_of(year_count, floods, combination.floor())
  expect printed(catalog, combination, sim.one_of([1, 7, 50, years_per_piece])) == expected
}

test "a piece may have more covered years than a grid has lanes" {
  year_count = 64 * grid.lane_count
  floods = List.filled_by(2 * grid.lane_count, i => Flood { year: i + 1, loss: Amount(i) })
  layers = [Layer { name: "A", from: 5, to: 400, yearly_cap: 300, premium: 1 }]
  rows =
    printed(samples.catalog_of(year_count, floods, 5), samples.buying("C", layers), 1000).lines()
  expect rows.size == year_count + 1
  for i in 0..floods.size {
    recovered = (i - 5).clamp(0, 300)
    expect rows[i + 1] == "{i + 1},{i}.00,{recovered}.00,{i - recovered}.00"
  }
}

test "the pieces are printed in order, whichever core finishes first" {
  catalog = samples.catalog_of(12, [Flood { year: 2, loss: 5 }])
  combination = Combination("C", [])
  expect simulate(only: [], () => printed(catalog, combination, 1))
    == printed(catalog, combination, 12)
}
