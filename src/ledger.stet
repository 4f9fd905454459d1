// Lists each year's loss under one combination, from the same vector code that prices it.
import ./catalog { Catalog, Flood, Year }
import ./combination { Combination }
import ./grid { Grid }
import ./layer { Layer }
import ./money { Amount }
import ./pricing

data Entry { year: Year, loss: Amount, recovered: Amount, retained: Amount }
  where recovered + retained == loss

// Passes the ledger to `add` as CSV, with a row for every year, even one with no floods.
pub fn write<E>(
  catalog: Catalog,
  combination: Combination,
  add: fn([u8]) fails E,
  batch_size: Size = pricing.floods_per_batch,
) {
  add("year,loss,recovered,retained\n")
  var last_year = 0
  for batch in catalog.batches(batch_size) {
    for entry in entries_of(batch, combination.layers) {
      write_quiet_years(last_year, entry.year - 1, add)
      add(entry.row())
      last_year = entry.year
    }
  }

  write_quiet_years(last_year, catalog.year_count, add)
}

fn write_quiet_years<E>(after: Int, through: Int, add: fn([u8]) fails E) {
  for previous in after..through {
    add(Entry { year: previous + 1, loss: 0, recovered: 0, retained: 0 }.row())
  }
}

fn Entry.row(self) -> Text { "{@year},{@loss},{@recovered},{@retained}\n" }

// Returns them in order of their years.
fn entries_of(batch: [Flood], layers: [Layer]) -> List<Entry> {
  floor = grid.floor_of(layers)
  lanes = Grid(grid.years_of(batch, floor), floor)
  payouts = layers.map(layer => lanes.payouts(layer))
  var retained = List.filled(lanes.years.size, 0)
  lanes.find_retained(edit retained, payouts, List.filled_by(layers.size, i => i))

  var entries = List.filled_by(lanes.years.size, lane => Entry {
    year: lanes.years[lane],
    loss: lanes.losses[lane],
    recovered: Amount.units(payouts.sum(paid => paid[lane])),
    retained: Amount.units(retained[lane]),
  })

  entries.sort_by_int(entry => entry.year)
  entries
}
