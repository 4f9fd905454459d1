fn floods_of(rows: [(Year, Amount)]) -> List<Flood> {
  rows.map(((year, loss)) => Flood { year, loss })
}

test "floods are put in order of their years" {
  catalog = Catalog(9, floods_of([(9, 1), (2, 5), (9, 3), (1, 4)]))
  expect catalog.floods == floods_of([(1, 4), (2, 5), (9, 1), (9, 3)])
}

test "one year's losses must add up to an amount, though the whole catalog's needn't" {
  expect Catalog(2, floods_of([(1, money.largest), (2, money.largest), (2, 0)])).floods.size == 3
  expect Catalog(2, floods_of([(2, money.largest), (1, 7), (2, 0.01)])) fails YearTooLarge {
    year: 2,
  }
}

test "batches hold every flood, and never split a year" (years: List<u8>, size: u8) {
  catalog = Catalog(8, years.map(year => Flood { year: year % 8 + 1, loss: Amount.units(year) }))
  batches = catalog.batches(size % 5 + 1)
  expect batches.flat_map(batch => copy batch) == catalog.floods
  for i in 1..batches.size {
    expect batches[i - 1].all(flood => flood.year < batches[i][0].year)
  }
}
