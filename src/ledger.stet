// Lists each year's loss under one combination, from the same vector code that prices it.
import cores
import io
import ./batch { Batch, Cursor, listed_year, unlisted_year, year_matches }
import ./catalog { Catalog, Flood, Range }
import ./combination { Combination, is_stacked }
import ./grid { Grid, lane_count, pays_nothing_above }
import ./lane_recoveries { with_recoveries }
import ./ledger_rows { Entries }
import ./money { Amount }
import ./rules { FloodYear }
import ./stake { Stake }

const years_per_piece = 1 << 13

// Prints the ledger as CSV, with a row for every year, even one with no floods. All cores write
// pieces of it, and they're printed in order.
pub fn print(catalog: Catalog, combination: Combination, piece_size: Size = years_per_piece) {
  require catalog.floor <= combination.floor(), piece_size > 0

  io.with_stdout(add => add("year,loss,recovered,retained\n"))
  _ = cores.fold_stream(
    0,
    (edit years_done) => catalog.next_range(edit years_done, piece_size),
    :in_order,
    0,
    range => rows_of(catalog, range, combination),
    (edit _, take rows) => io.with_stdout(add => add(rows)),
  )
}

fn rows_of(catalog: Catalog, range: Range, combination: Combination) -> List<u8> {
  proved require catalog.floor <= combination.floor()

  // Each row has what the rules give for its year, from all of that year's floods.
  claim before ledger_rows.rows_of(first_year, entries) {
    first_year == range.first_year and entries.has_size(range.size) and every floods: List<Flood> {
      if catalog.holds(floods) {
        every row in 0..range.size {
          states(entries, row, rules.year_of(floods, first_year + row), combination.stakes)
        }
      }
    }
  }

  batch = catalog.batch(range)
  entries =
    with_quiet_years(entries_of(batch, combination.stakes), batch, range, combination.stakes)
  prove every floods: List<Flood> {
    every row in 0..range.size {
      if catalog.holds(floods) {
        states(entries, row, rules.year_of(floods, range.first_year + row), combination.stakes)
      }
    }
  } by {
    row_matches(entries, row, batch, floods, range.first_year + row, combination.stakes)
  }

  ledger_rows.rows_of(range.first_year, entries)
}

spec fn states(entries: Entries, row: Int, year: FloodYear, stakes: [Stake]) -> Bool {
  entries.losses.get(row) == year.loss
    and entries.recovered.get(row) == year.recovered(stakes)
    and entries.retained.get(row) == year.retained(stakes)
}

// The row is for the batch's year with this number, or is all zeros if the batch doesn't list it.
spec fn states_year(entries: Entries, row: Int, batch: Batch, year: Int, stakes: [Stake]) -> Bool {
  (every i, listed in batch.years {
    listed != year or states(entries, row, batch.year_at(i), stakes)
  }) and (batch.lists(year) or states(entries, row, FloodYear { loss: 0, floods: [] }, stakes))
}

proof fn row_matches(
  entries: Entries,
  row: Int,
  batch: Batch,
  floods: [Flood],
  year: Int,
  stakes: [Stake],
) {
  spec floor = batch.floor.units
  spec plain = rules.year_of(floods, year)

  require batch.is_sound(),
    is_stacked(stakes),
    every stake in stakes { stake.layer.from.units >= floor }
  require states_year(entries, row, batch, year, stakes), batch.has_year_of(floods, year)

  claim states(entries, row, plain, stakes)

  year_matches(batch, floods, year)
  rules.like_years_settle_alike(batch.year(year), plain, floor, stakes)
  if batch.years.find_where(listed => listed == year) is some(i) {
    listed_year(batch, i)
  } else {
    unlisted_year(batch, year)
  }
}

// Adds a row of zeros for each year of the range that the batch leaves out.
fn with_quiet_years(take listed: Entries, batch: Batch, range: Range, _stakes: [Stake]) -> Entries {
  proved require batch.is_sound(),
    listed.has_size(batch.years.size),
    range.size >= 0,
    listed.add_up()
  proved require every year in batch.years { 0 <= year - range.first_year < range.size }
  proved require every i in 0..batch.years.size { states(listed, i, batch.year_at(i), _stakes) }
  claim result.has_size(range.size) and result.add_up()
  claim every row in 0..range.size {
    states_year(result, row, batch, range.first_year + row, _stakes)
  }

  if batch.years.size == range.size {
    prove every i in 0..range.size { batch.years[i] >= range.first_year + i }
    prove every i in 1..=range.size {
      batch.years[range.size - i] <= range.first_year + range.size - i
    }

    return listed
  }

  zeros = List.filled(range.size, 0)
  var all = Entries { losses: zeros, recovered: zeros, retained: zeros }
  for i, year in batch.years {
    invariant every k in 0..i {
      states(all, batch.years[k] - range.first_year, batch.year_at(k), _stakes)
    }

    row = year - range.first_year
    all.losses[row] = listed.losses[i]
    all.recovered[row] = listed.recovered[i]
    all.retained[row] = listed.retained[i]
  }

  all
}

// Returns a row for each of the batch's years.
fn entries_of(batch: Batch, stakes: [Stake]) -> Entries {
  proved require batch.is_sound(), is_stacked(stakes)
  claim result.has_size(batch.years.size) and result.add_up()
  claim every i in 0..batch.years.size { states(result, i, batch.year_at(i), stakes) }

  recovered = List.filled(batch.years.size, 0)
  var entries = Entries { losses: batch.losses, recovered, retained: batch.losses }
  var grid = Grid(batch.floor), positions = List<Int>(), cursor = Cursor {}
  prove every i in 0..batch.years.size {
    batch.year_at(i).floods.size > 0 or states(entries, i, batch.year_at(i), stakes)
  }

  while batch.next_covered_year(edit cursor) is some((position, floods)) {
    invariant every i in 0..batch.years.size {
      states(entries, i, batch.year_at(i), stakes)
        or positions.has(i)
        or (i >= cursor.years_done and batch.year_at(i).floods.size > 0)
    }

    loss = Amount.units(batch.losses[position])
    if not grid.has_room_for(loss) {
      settle(edit entries, batch, positions, grid, stakes)
      grid.clear()
      positions.clear()
    }

    grid.add_year(loss, floods)
    positions.push(position)
  }

  settle(edit entries, batch, positions, grid, stakes)
  prove every i in 0..batch.years.size { entries.adds_up(i) } by {
    listed_year(batch, i)
    rules.amounts_add_up(batch.year_at(i), stakes)
  }

  entries
}

// `positions` says where each lane's year is in the batch.
spec fn are_in_lanes(batch: Batch, positions: [Int], grid: Grid) -> Bool {
  positions.size == grid.years.size and every lane, position in positions {
    0 <= position < batch.years.size and grid.years[lane] == batch.year_at(position)
  }
}

// Fills in the rows of the grid's years. What's recovered is added up from 0, and what's retained
// is worked down from the loss.
fn settle(edit entries: Entries, _batch: Batch, positions: [Int], grid: Grid, stakes: [Stake]) {
  proved require are_in_lanes(_batch, positions, grid), is_stacked(stakes)
  proved require entries.has_size(_batch.years.size), entries.losses == _batch.losses
  claim entries.has_size(_batch.years.size) and entries.losses == old entries.losses
  claim every i in 0.._batch.years.size {
    if positions.has(i) or states(old entries, i, _batch.year_at(i), stakes) {
      states(entries, i, _batch.year_at(i), stakes)
    }
  }

  var payouts = [0; lane_count], recovered = [0; lane_count], retained = copy grid.losses
  for n, stake in stakes {
    invariant every lane, year in grid.years {
      recovered[lane] == year.recovered(stakes[..n])
        and retained[lane] == year.loss - year.recovered(stakes[..n])
    }

    if stake.layer.from >= grid.largest_flood {
      proof pays_nothing_above(grid, stake.layer)
      continue
    }

    grid.find_payouts(stake.layer, edit payouts)
    with_recoveries(payouts, stake.share, recoveries => {
      for lane in 0..retained.size {
        recovered[lane] += recoveries[lane]
        retained[lane] -= recoveries[lane]
      }
    })
  }

  prove every lane, year in grid.years {
    recovered[lane] == year.recovered(stakes) and retained[lane] == year.retained(stakes)
  } by {
    rules.amounts_add_up(year, stakes)
  }

  for lane, position in positions {
    invariant every i in 0.._batch.years.size {
      if positions[..lane].has(i) or states(old entries, i, _batch.year_at(i), stakes) {
        states(entries, i, _batch.year_at(i), stakes)
      }
    }

    entries.recovered[position] = recovered[lane]
    entries.retained[position] = retained[lane]
  }
}
