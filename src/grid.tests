import ./plain
import ./samples { Scale }

fn payouts_of(grid: Grid, layer: Layer) -> List<Int> {
  var payouts = [-1; lane_count]
  grid.find_payouts(layer, edit payouts)
  expect payouts[grid.losses.size..].all(cents => cents == 0)
  copy payouts[..grid.losses.size]
}

fn floods_of(losses: [Amount]) -> List<Flood> { losses.map(loss => Flood { year: 1, loss }) }

test "each year takes a lane, and the gaps pay nothing" {
  var grid = Grid(0)
  grid.add_year(80, floods_of([30, 40]))
  grid.add_year(20, floods_of([20]))
  grid.add_year(110, floods_of([50, 60]))
  grid.add_year(5, [])
  expect grid.losses == [8000, 2000, 11_000, 500] and grid.largest_flood == 60
  expect grid.rows.map(row => copy row[..4]) == [[30, 20, 50, 0], [40, 0, 60, 0]]

  layer = Layer { name: "A", from: 15, to: 45, yearly_cap: 50, premium: 1 }
  expect payouts_of(grid, layer) == [4000, 500, 5000, 0]
}

test "a year may have more floods than a grid has rows" {
  count = each(max_rows, max_rows + 1, 100)
  var grid = Grid(0)
  grid.add_year(3, floods_of([3]))
  grid.add_year(9000, floods_of(List.filled(count, Amount(2)) + [Amount(70)]))
  layer = Layer { name: "A", from: 1, to: 6, yearly_cap: 100, premium: 1 }
  expect payouts_of(grid, layer) == [200, min(count + 5, 100) * 100] and grid.largest_flood == 70
}

test "a grid's losses add up to an amount" {
  var grid = Grid(0)
  grid.add_year(money.largest - 1, [])
  expect grid.has_room_for(1) and not grid.has_room_for(1.01)
}

test "each year's payout matches the plain version" (size: u8, scale: Scale) {
  year_count = size % 40 + 1
  floods = samples.any_floods(year_count, scale)
  layers = [samples.any_layer("A", scale), samples.any_layer("B", scale)]
  var grid = Grid(0), first_year = 1
  for year in 1..=year_count {
    own = floods.filter(flood => flood.year == year)
    loss = Amount.units(own.sum(flood => flood.loss.units))
    if not grid.has_room_for(loss) {
      grid.clear()
      first_year = year
    }

    grid.add_year(loss, own)
    for layer in layers {
      for lane, cents in payouts_of(grid, layer) {
        settlement = plain.settle_whole(floods, first_year + lane, layer)
        expect (cents, grid.losses[lane]) == (settlement.recovered, settlement.loss)
      }
    }
  }
}
