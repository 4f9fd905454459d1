import sim
import ./plain
import ./samples { Scale }

fn decimal(cents: Int) -> Text { "{cents / 100}.{(cents % 100).zero_pad(2)}" }

test "every year's amounts match the plain version, and add up" (size: u8, scale: Scale) {
  year_count = size % 40 + 1
  floods = samples.any_floods(year_count, scale)
  combination = samples.any_combination("C", samples.any_question(scale).layers)

  var expected = "year,loss,recovered,retained\n"
  for year in 1..=year_count {
    settled = plain.settle(floods, year, combination.layers)
    expect settled.recovered + settled.retained == settled.loss
    amounts = [settled.loss, settled.recovered, settled.retained].map(decimal)
    expected.add("{year},{amounts.join(",")}\n")
  }

  var written = List<u8>()
  batch_size = sim.one_of([1, 7, 50, pricing.years_per_batch])
  catalog = samples.catalog_of(year_count, floods, floor_of(combination.layers))
  write(catalog, combination, bytes => written.extend(bytes), batch_size)
  expect written.utf8_lossy() == expected
}
