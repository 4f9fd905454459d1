import ./catalog { Catalog }
import ./plain
import ./samples { Scale }

test "the busiest years take the first lanes, and small floods are left out of the rows" {
  rows: List<(Year, Amount)> = [(1, 20), (2, 30), (2, 10), (2, 40), (4, 5), (7, 50), (7, 60)]
  floods = rows.map(((year, loss)) => Flood { year, loss })
  grid = Grid(years_of(floods, 10), 10)
  expect grid.years == [2, 7, 1, 4] and grid.losses == [80, 110, 20, 5]
  expect grid.cells == [30, 50, 20, 40, 60] and grid.row_ends == [3, 5]

  layer = Layer { name: "A", from: 15, to: 45, yearly_cap: 50, premium: 1 }
  expect grid.payouts(layer) == [4000, 5000, 500, 0]
}

test "each year's payout matches the plain version" (size: u8, scale: Scale) {
  year_count = size % 40 + 1
  floods = samples.any_floods(year_count, scale)
  layers = [samples.any_layer("A", scale), samples.any_layer("B", scale)]
  floor = floor_of(layers)
  grid = Grid(years_of(Catalog(year_count, floods).floods, floor), floor)
  expect grid.years.sorted() == Set.of(floods.map(flood => flood.year)).keys().sorted()
  for layer in layers {
    for lane, cents in grid.payouts(layer) {
      settlement = plain.settle(floods, grid.years[lane], [layer])
      expect (cents, grid.losses[lane].units) == (settlement.recovered, settlement.loss)
    }
  }
}
