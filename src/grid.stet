// Lays out a batch of years for vector code, with one year in each lane.
//
// Row k has the k-th flood of every year that has that many. The years with the most floods take
// the first lanes, so the rows get shorter but have no gaps, and need no padding.
//
//     lane    0  1  2  3
//     row 0   a  b  c  d
//     row 1   a  b
//     row 2   a
import ./catalog { Flood, Year }
import ./layer { Layer }
import ./money { Amount }

// One year's floods. `covered_count` of them are large enough for some layer to pay.
pub data FloodYear { year: Year, loss: Amount, floods: [Flood], covered_count: Size }

// `years` and `losses` have an item for each lane. Floods that are no larger than `floor` count in
// `losses`, but aren't in the rows. Most floods are that small.
pub type Grid {
  pub readonly years: List<Year>,
  pub readonly losses: List<Amount>,
  floor: Amount,
  cells: List<Amount>,
  row_ends: List<Size>,
}

// Returns the largest loss for which none of the layers pays anything.
pub fn floor_of(layers: [Layer]) -> Amount {
  layers.map(layer => layer.from).min() else money.largest
}

// The batch has to come from a Catalog.
pub fn years_of(batch: [Flood], floor: Amount) -> List<FloodYear> {
  var years = List<FloodYear>(), end = 0
  while end < batch.size {
    (start, year) = (end, batch[end].year)
    var loss: Amount = 0, covered_count: Size = 0
    while end < batch.size and batch[end].year == year {
      loss += batch[end].loss
      covered_count += Int(batch[end].loss > floor)
      end += 1
    }

    years.push(FloodYear { year, loss, floods: batch[start..end], covered_count })
  }

  years
}

// `floor` has to be the one that `years_of` was given.
pub fn Grid.new(take years: List<FloodYear>, floor: Amount) -> Grid {
  years.sort_by_int(year => -year.covered_count)

  var row_ends = List<Size>(), cell_count = 0, width = years.size
  loop {
    while width > 0 and years[width - 1].covered_count <= row_ends.size { width -= 1 }
    if width == 0 { break }
    cell_count += width
    row_ends.push(cell_count)
  }

  var cells = List.filled(cell_count, Amount(0))
  for lane, year in years {
    var row = 0, row_start = 0
    for flood in year.floods {
      if flood.loss <= floor { continue }
      cells[row_start + lane] = flood.loss
      row_start = row_ends[row]
      row += 1
    }
  }

  Grid {
    years: years.map(year => year.year),
    losses: years.map(year => year.loss),
    floor,
    cells,
    row_ends,
  }
}

// Returns what the layer pays in each lane's year, in cents.
pub simd fn Grid.payouts(self, layer: Layer) -> List<Int> {
  require layer.from >= @floor
  claim result.size == @years.size
  claim every cents in result { 0 <= cents <= layer.yearly_cap.units }

  var payouts = List.filled(@years.size, 0), row_start = 0
  for row_end in @row_ends {
    row = @cells[row_start..row_end]
    add_owed(edit payouts[..row.size], row, layer)
    row_start = row_end
  }

  for edit cents in payouts { cents = layer.paid_of(Amount.units(cents)).units }

  payouts
}

// Sets `retained` to the cents that are left of each lane's loss, after the `chosen` lists of
// `payouts`. Those have to come from this grid, and from layers that don't overlap.
pub simd fn Grid.find_retained(self, edit retained: [Int], payouts: [List<Int>], chosen: [Int]) {
  require retained.size == @losses.size

  for lane, loss in @losses { retained[lane] = loss.units }
  for position in chosen { subtract(edit retained, payouts[position]) }
}

inline fn subtract(edit retained: [Int], paid: [Int]) {
  require retained.size == paid.size

  // This can't wrap, as a combination never pays more than the loss.
  for lane, cents in paid { retained[lane] = retained[lane] -% cents }
}

inline fn add_owed(edit owed: [Int], row: [Amount], layer: Layer) {
  require owed.size == row.size

  // This can't wrap, as it's at most the year's loss.
  for lane, loss in row { owed[lane] = owed[lane] +% layer.owed_for(loss).units }
}
