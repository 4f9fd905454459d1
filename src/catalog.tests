import sim
import ./samples { Scale, catalog_of, contents_of }

fn floods_of(rows: [(Year, Amount)]) -> List<Flood> {
  rows.map(((year, loss)) => Flood { year, loss })
}

test "floods are put in order of their years" {
  contents = contents_of(catalog_of(9, floods_of([(9, 1), (2, 5), (9, 3), (1, 4)]), 1))
  expect contents.losses == [(1, 400), (2, 500), (9, 400)]
  expect contents.covered == [(1, 400), (2, 500), (9, 300)]
}

test "one year's losses must add up to an amount, though the whole catalog's needn't" {
  floor = each(Amount(0), money.largest)
  largest = floods_of([(1, money.largest), (2, money.largest), (2, 0)])
  expect catalog_of(2, largest, floor).flood_count == 3
  expect catalog_of(
    2,
    floods_of([(2, money.largest), (1, 7), (2, 0.01)]),
    floor,
  ) fails YearTooLarge { year: 2 }
}

test "the first year that's too large is reported, however its floods are kept" {
  floor = each(Amount(0), money.largest)
  many = List.filled(40, Flood { year: 5, loss: Amount.units(Int.max_value() / 39) })
  later = floods_of([(90, money.largest), (90, 1), (6, money.largest), (6, 1)])
  expect catalog_of(each(99, Int.max_value()), later + many, floor) fails YearTooLarge { year: 5 }
  expect catalog_of(99, many, floor) fails YearTooLarge { year: 5 }
}

test "batches hold every flood, and never split a year" (size: u8, scale: Scale) {
  stride = sim.one_of([1, 3, 1000, 1 << 30, Int.max_value() / 40])
  floods = samples.any_floods(size % 40 + 1, scale)
    .map(flood => { Flood { ..flood, year: flood.year * stride } })

  floor = samples.any_amount(scale)
  given = sim.one_of([floods, floods.sorted_by(flood => flood.year)])
  catalog = catalog_of((size % 40 + 1) * stride, given, floor)
  expect contents_of(catalog, size % 5 + 1) == samples.plain_contents(floods, floor)
}
