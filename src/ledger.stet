// Lists each year's loss under one combination, from the same vector code that prices it.
import ./batch { Batch }
import ./catalog { Catalog, Flood, Year }
import ./combination { Combination }
import ./grid { Grid }
import ./layer { Layer, floor_of }
import ./money { Amount }
import ./pricing

data Entry { year: Year, loss: Amount, recovered: Amount, retained: Amount }
  where recovered + retained == loss

// Passes the ledger to `add` as CSV, with a row for every year, even one with no floods.
pub fn write<E>(
  catalog: Catalog,
  combination: Combination,
  add: fn([u8]) fails E,
  batch_size: Size = pricing.years_per_batch,
) {
  require catalog.floor <= floor_of(combination.layers)

  add("year,loss,recovered,retained\n")
  var last_year = 0
  for range in catalog.ranges(batch_size) {
    for entry in entries_of(catalog.batch(range), combination.layers) {
      write_quiet_years(last_year, entry.year - 1, add)
      add(entry.row())
      last_year = entry.year
    }
  }

  write_quiet_years(last_year, catalog.year_count, add)
}

fn write_quiet_years<E>(after: Int, through: Int, add: fn([u8]) fails E) {
  for previous in after..through {
    add(Entry { year: previous + 1, loss: 0, recovered: 0, retained: 0 }.row())
  }
}

fn Entry.row(self) -> Text { "{@year},{@loss},{@recovered},{@retained}\n" }

// Returns them in order of their years.
fn entries_of(batch: Batch, layers: [Layer]) -> List<Entry> {
  recovered = recoveries(batch, layers)
  List.filled_by(batch.years.size, i => Entry {
    year: batch.years[i],
    loss: Amount.units(batch.losses[i]),
    recovered: Amount.units(recovered[i]),
    retained: Amount.units(batch.losses[i] - recovered[i]),
  })
}

// Returns the cents that the layers pay in each of the batch's years.
fn recoveries(batch: Batch, layers: [Layer]) -> List<Int> {
  var recovered = List.filled(batch.years.size, 0), lanes = Grid(), positions = List<Int>()
  batch.each_covered_year((position, floods) => {
    loss = Amount.units(batch.losses[position])
    if not lanes.has_room_for(loss) {
      add_payouts(edit recovered, positions, lanes, layers)
      lanes.clear()
      positions.clear()
    }

    lanes.add_year(loss, floods)
    positions.push(position)
  })

  add_payouts(edit recovered, positions, lanes, layers)
  recovered
}

// `positions` says where each lane's year is in `recovered`.
fn add_payouts(edit recovered: [Int], positions: [Int], lanes: Grid, layers: [Layer]) {
  var payouts = [0; grid.lane_count]
  for layer in layers {
    if layer.from >= lanes.largest_flood { continue }
    lanes.find_payouts(layer, edit payouts)
    for lane, position in positions { recovered[position] += payouts[lane] }
  }
}
