// Lists each year's loss under one combination, from the same vector code that prices it.
import cores
import io
import ./batch { Batch, Cursor }
import ./catalog { Catalog, Range }
import ./combination { Combination }
import ./grid { Grid }
import ./layer { Layer, floor_of }
import ./ledger_rows
import ./money { Amount }

const years_per_piece = 1 << 13

// Prints the ledger as CSV, with a row for every year, even one with no floods. All cores write
// pieces of it, and they're printed in order.
pub fn print(catalog: Catalog, combination: Combination, piece_size: Size = years_per_piece) {
  require catalog.floor <= floor_of(combination.layers), piece_size > 0

  io.with_stdout(add => add("year,loss,recovered,retained\n"))
  _ = cores.fold_stream(
    0,
    (edit years_done) => catalog.next_range(edit years_done, piece_size),
    :in_order,
    0,
    range => rows_of(catalog.batch(range), range, combination.layers),
    (edit _, take rows) => io.with_stdout(add => add(rows)),
  )
}

fn rows_of(batch: Batch, range: Range, layers: [Layer]) -> List<u8> {
  proved require batch.is_sound()

  recoveries = recoveries_of(batch, layers)
  if batch.years.size == range.size {
    return ledger_rows.rows_of(range.first_year, batch.losses, recoveries)
  }

  var all_losses = List.filled(range.size, 0), all_recoveries = List.filled(range.size, 0)
  for i, year in batch.years {
    all_losses[year - range.first_year] = batch.losses[i]
    all_recoveries[year - range.first_year] = recoveries[i]
  }

  ledger_rows.rows_of(range.first_year, all_losses, all_recoveries)
}

// Returns the cents that the layers pay in each of the batch's years.
fn recoveries_of(batch: Batch, layers: [Layer]) -> List<Int> {
  proved require batch.is_sound()

  var recovered = List.filled(batch.years.size, 0)
  var lanes = Grid(batch.floor)
  var positions = List<Int>()
  var cursor = Cursor {}
  while batch.next_covered_year(edit cursor) is some((position, floods)) {
    invariant batch.is_at(cursor)

    loss = Amount.units(batch.losses[position])
    if not lanes.has_room_for(loss) {
      add_payouts(edit recovered, positions, lanes, layers)
      lanes.clear()
      positions.clear()
    }

    lanes.add_year(loss, floods)
    positions.push(position)
  }

  add_payouts(edit recovered, positions, lanes, layers)
  recovered
}

// `positions` says where each lane's year is in `recovered`.
fn add_payouts(edit recovered: [Int], positions: [Int], lanes: Grid, layers: [Layer]) {
  var payouts = [0; grid.lane_count]
  for layer in layers {
    if layer.from >= lanes.largest_flood { continue }
    lanes.find_payouts(layer, edit payouts)
    for lane, position in positions { recovered[position] += payouts[lane] }
  }
}
