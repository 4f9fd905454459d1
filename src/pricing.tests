import sim
import ./catalog { Year }
import ./money { Amount }
import ./plain
import ./samples { Scale }

// Year 1 is below both layers, and year 4 has no floods.
fn five_years() -> Catalog {
  rows: List<(Year, Amount)> = [(1, 10), (2, 14), (3, 25), (3, 18), (5, 40), (5, 3)]
  Catalog(5, rows.map(((year, loss)) => Flood { year, loss }))
}

fn lower() -> Layer {
  Layer { name: "lower", from: 10, to: 20, yearly_cap: 15, premium: 7 }
}

fn upper() -> Layer {
  Layer { name: "upper", from: 20, to: 30, yearly_cap: 20, premium: 4 }
}

test "five years, worked by hand" {
  totals = price(five_years(), [lower(), upper()])
  expect totals.loss_cents == 11_000

  // The lower layer pays 4, 15 and 10. The upper one pays 5 and 10.
  expect totals.layers == [
    LayerTotals { paid: Excess { years: 3, cents: 2900 }, years_exhausted: 1 },
    LayerTotals { paid: Excess { years: 2, cents: 1500 }, years_exhausted: 0 },
  ]
}

test "totals match the plain version, in batches of any size" (size: u8, scale: Scale) {
  year_count = size % 40 + 1
  floods = samples.any_floods(year_count, scale)
  layers = List.filled_by(Sim.below(6), i => samples.any_layer("L{i}", scale))
  totals = price(Catalog(year_count, floods), layers, sim.one_of([1, 7, 50, floods_per_batch]))
  expect totals.loss_cents == plain.loss_cents(floods)
  expect totals.layers == layers.map(layer => plain.layer_totals(floods, year_count, layer))
}
