// Runs the whole catalog through the layers and combinations, a batch of years at a time, on all
// cores.
import parallel
import ./catalog { Catalog, Flood, Year }
import ./combination { Combination }
import ./grid { FloodYear, Grid }
import ./layer { Layer }
import ./money { Amount }
import ./tally { Excess }

// A batch's grid, and a hundred layers' payouts for it, fit in a core's own cache.
pub const floods_per_batch = 2048

// Each part is a run of batches that one core adds up.
const part_count = 64

// `paid` has the years in which the layer pays anything, and the sum of its payouts.
pub data LayerTotals { paid: Excess = Excess {}, years_exhausted: Int = 0 }

// `over_reserves` compares each year's retained loss with the reserves.
pub data Risk { retained_cents: i128 = 0, over_reserves: Excess = Excess {} }

// Years with no floods are within the reserves too.
pub fn Risk.years_within(self, year_count: Year) -> Int { year_count - @over_reserves.years }

// Sums over all the years. The lists are in the order of the question's.
pub data Totals { uncovered: Risk, layers: List<LayerTotals>, combinations: List<Risk> }

// Every layer of a combination has to be one of `layers`.
pub data Question { layers: List<Layer>, combinations: List<Combination>, reserves: Amount }

// The answer doesn't depend on `batch_size`.
pub fn price(catalog: Catalog, question: Question, batch_size: Size = floods_per_batch) -> Totals {
  members = member_positions(question)
  batches = catalog.batches(batch_size)
  var totals = parallel.fold(
    batches.size,
    part_count,
    Totals {
      uncovered: Risk {},
      layers: List.filled(question.layers.size, LayerTotals {}),
      combinations: List.filled(members.size, Risk {}),
    },
    (edit sum, i) => sum.add_batch(batches[i], question, members),
    (edit sum, take later) => sum.add(later),
  )

  // Layers pay independently, so these sums need no pass over the years.
  for i, positions in members {
    var retained_cents = totals.uncovered.retained_cents
    for position in positions { retained_cents -= totals.layers[position].paid.cents }
    totals.combinations[i].retained_cents = retained_cents
  }

  totals
}

// Returns, for each combination, where its layers are among the question's.
fn member_positions(question: Question) -> List<List<Int>> {
  var positions = Map<Layer, Int>()
  for position, layer in question.layers { positions[layer] = position }
  question.combinations.map(combination => {
    combination.layers.map(layer => positions.get(layer) else panic("a layer has no quote"))
  })
}

fn Totals.add_batch(edit self, batch: [Flood], question: Question, members: [List<Int>]) {
  floor = grid.floor_of(question.layers)

  // A year whose whole loss is within the reserves stays within them under any combination, so only
  // the other years, which are usually few, are run through the combinations.
  var safe_years = List<FloodYear>(), risky_years = List<FloodYear>()
  for year in grid.years_of(batch, floor) {
    @uncovered.retained_cents += year.loss.units
    if year.loss > question.reserves {
      risky_years.push(year)
    } else if year.covered_count > 0 {
      safe_years.push(year)
    }
  }

  (safe, risky) = (Grid(safe_years, floor), Grid(risky_years, floor))
  risky_payouts = question.layers.map(layer => risky.payouts(layer))
  for i, layer in question.layers {
    @layers[i].add_payouts(safe.payouts(layer), layer)
    @layers[i].add_payouts(risky_payouts[i], layer)
  }

  var retained = List.filled(risky.years.size, 0)
  risky.find_retained(edit retained, risky_payouts, [])
  @uncovered.over_reserves.add(tally.excess_over(retained, question.reserves.units))
  for i, positions in members {
    risky.find_retained(edit retained, risky_payouts, positions)
    @combinations[i].over_reserves.add(tally.excess_over(retained, question.reserves.units))
  }
}

fn Totals.add(edit self, other: Totals) {
  @uncovered.add(other.uncovered)
  for i, layer in other.layers { @layers[i].add(layer) }
  for i, risk in other.combinations { @combinations[i].add(risk) }
}

fn Risk.add(edit self, other: Risk) {
  @retained_cents += other.retained_cents
  @over_reserves.add(other.over_reserves)
}

fn LayerTotals.add(edit self, other: LayerTotals) {
  @paid.add(other.paid)
  @years_exhausted += other.years_exhausted
}

fn LayerTotals.add_payouts(edit self, payouts: [Int], layer: Layer) {
  @paid.add(tally.excess_over(payouts, 0))
  @years_exhausted += tally.count_reaching(payouts, layer.yearly_cap.units)
}
