// Runs the whole catalog through the layers, a batch of years at a time, on all cores.
import parallel
import ./catalog { Catalog, Flood }
import ./grid { Grid }
import ./layer { Layer }
import ./tally { Excess }

// A batch's grid stays in a core's own cache while every layer reads it.
pub const floods_per_batch = 8192

// Each part is a run of batches that one core adds up.
const part_count = 64

// `paid` has the years in which the layer pays anything, and the sum of its payouts.
pub data LayerTotals { paid: Excess = Excess {}, years_exhausted: Int = 0 }

// Sums over all the years. `layers` is in the order of the quotes.
pub data Totals { loss_cents: i128, layers: List<LayerTotals> }

// The answer doesn't depend on `batch_size`.
pub fn price(catalog: Catalog, layers: [Layer], batch_size: Size = floods_per_batch) -> Totals {
  batches = catalog.batches(batch_size)
  parallel.fold(
    batches.size,
    part_count,
    Totals { loss_cents: 0, layers: layers.map(_ => LayerTotals {}) },
    (edit totals, i) => totals.add_batch(batches[i], layers),
    (edit totals, take later) => totals.add(later),
  )
}

fn Totals.add_batch(edit self, batch: [Flood], layers: [Layer]) {
  floor = grid.floor_of(layers)
  var years = grid.years_of(batch, floor)
  for year in years { @loss_cents += year.loss.units }

  years.retain(year => year.covered_count > 0)
  covered = Grid(years, floor)
  for i, layer in layers { @layers[i].add_payouts(covered.payouts(layer), layer) }
}

fn Totals.add(edit self, other: Totals) {
  @loss_cents += other.loss_cents
  for i, layer in other.layers {
    @layers[i].paid.add(layer.paid)
    @layers[i].years_exhausted += layer.years_exhausted
  }
}

fn LayerTotals.add_payouts(edit self, payouts: [Int], layer: Layer) {
  @paid.add(tally.excess_over(payouts, 0))
  @years_exhausted += tally.count_reaching(payouts, layer.yearly_cap.units)
}
