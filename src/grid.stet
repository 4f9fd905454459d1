// Lays out some years' floods for vector code, with one year in each lane.
//
// Row k has the k-th flood of each year. The gaps hold losses of 0, for which no layer pays.
//
//     lane    0  1  2  3
//     row 0   a  b  c  d
//     row 1   a  0  c  0
//     row 2   0  0  c  0
import cpu/simd512
import ./catalog { Flood }
import ./layer { Layer }
import ./money { Amount }
import ./rules { FloodYear, owed_for }

pub const lane_count = 256

// A year's floods beyond this many go in a Tail, so that it can't fill the other lanes with gaps.
const max_rows = 32

// An amount in cents for each lane.
pub type Lanes = [Int; lane_count]

type Tail { lane: Size, losses: List<Amount> }

// `losses` has the whole loss of each lane's year, in cents. Floods up to `floor` may be missing
// from the rows. `years` is what the grid was given, for the claims.
pub type Grid {
  pub readonly floor: Amount,
  pub readonly losses: List<Int> = [],
  pub readonly largest_flood: Amount = 0,
  pub readonly years: ProofOnly<List<FloodYear>> = proof_only([]),
  total: Amount = 0,
  rows: List<[Amount; lane_count]> = [],
  tails: List<Tail> = [],
}
  claim @years.size == @losses.size and @years.size <= lane_count
  claim every lane, year in @years { year.is_sound() and year.loss == @losses[lane] }
  // The losses add up to an Amount, so no sum of payouts or retained amounts can overflow.
  claim @total.units == @losses.sum()
  claim every year in @years {
    every flood in year.floods { flood.loss <= @largest_flood }
  }
  // Each flood is in its year's lane, or in its year's tail.
  claim @rows.size <= max_rows
    and every year in @years { min(year.floods.size, max_rows) <= @rows.size }
  claim every k, row in @rows {
    every lane in 0..lane_count { row[lane].units == cell(floods_in(@years, lane), k) }
  }
  claim every lane in 0..lane_count {
    every layer: Layer {
      owed_in_tails(@tails, lane, layer) == owed_after(floods_in(@years, lane), max_rows, layer)
    }
  }

spec fn floods_in(years: [FloodYear], lane: Int) -> [Flood] {
  if 0 <= lane < years.size { years[lane].floods } else { [] }
}

spec fn cell(floods: [Flood], row: Int) -> Int {
  if 0 <= row < floods.size { floods[row].loss.units } else { 0 }
}

// What the layer owes for the first `count` floods, and for the rest.
spec fn owed_before(floods: [Flood], count: Int, layer: Layer) -> Int {
  claim result >= 0

  floods[..count.clamp(0, floods.size)].sum(flood => owed_for(layer, flood.loss.units))
}

spec fn owed_after(floods: [Flood], count: Int, layer: Layer) -> Int {
  claim result >= 0

  floods[count.clamp(0, floods.size)..].sum(flood => owed_for(layer, flood.loss.units))
}

spec fn owed_in_tails(tails: [Tail], lane: Int, layer: Layer) -> Int {
  tails.sum(tail => if tail.lane == lane { tail.owed(layer) } else { 0 })
}

spec fn Tail.owed(self, layer: Layer) -> Int {
  claim result >= 0

  @losses.sum(loss => owed_for(layer, loss.units))
}

// `payouts` has what the layer pays in each of the years by the rules, and 0 in the other lanes.
pub spec fn are_payouts(payouts: Lanes, years: [FloodYear], layer: Layer) -> Bool {
  every lane in 0..lane_count {
    payouts[lane] == if lane < years.size { years[lane].payout(layer) } else { 0 }
  }
}

pub fn Grid.new(floor: Amount) -> Grid {
  claim result.floor == floor and result.years.size == 0

  Grid { floor }
}

pub fn Grid.has_room_for(self, loss: Amount) -> Bool {
  @losses.size < lane_count and loss <= money.largest - @total
}

// `loss` includes `floods`, and any others that are too small for the layers.
pub inline fn Grid.add_year(edit self, loss: Amount, floods: [Flood]) {
  require @has_room_for(loss)
  spec year = FloodYear { loss: loss.units, floods }
  proved require year.is_sound()
  claim @years == old @years + [year] and @floor == old @floor

  lane = @losses.size
  for row, flood in floods {
    invariant @rows.size == max(old @rows.size, min(row, max_rows))

    // The lane has the floods so far, and the other lanes are as they were.
    invariant every k, cells in @rows {
      every other in 0..lane_count {
        cells[other].units
          == if other == lane and k < row {
            cell(floods, k)
          } else {
            cell(floods_in(@years, other), k)
          }
      }
    }

    @largest_flood = max(@largest_flood, flood.loss)
    if row >= max_rows { continue }
    if row == @rows.size { @rows.push([Amount(0); lane_count]) }
    @rows[row][lane] = flood.loss
  }

  if floods.size > max_rows {
    tail = Tail { lane, losses: floods[max_rows..].map(flood => flood.loss) }
    prove every layer: Layer { tail.owed(layer) == owed_after(floods, max_rows, layer) }
    @tails.push(tail)
  }

  @losses.push(loss.units)
  @total += loss
  @years = proof_only(@years + [year])
}

pub fn Grid.clear(edit self) {
  claim @years.size == 0 and @floor == old @floor

  @losses.clear()
  @rows.clear()
  @tails.clear()
  (@largest_flood, @total, @years) = (0, 0, proof_only([]))
}

// Sets `payouts` to what the layer pays in each lane's year.
pub simd fn Grid.find_payouts(self, layer: Layer, edit payouts: Lanes) {
  require layer.from >= @floor
  claim are_payouts(payouts, @years, layer)
  claim every cents in payouts { 0 <= cents <= layer.yearly_cap.units }

  simd512.enable()
  payouts.fill(0)

  // No sum wraps, as each is at most its year's loss.
  prove every lane in 0..lane_count {
    every count: Int {
      owed_before(floods_in(@years, lane), count, layer)
          + owed_after(floods_in(@years, lane), count, layer)
        == if lane < @years.size { @years[lane].owed(layer) } else { 0 }
    }
  }

  prove every year in @years { year.owed(layer) <= Int.max_value() }

  for k, row in @rows {
    invariant every lane in 0..lane_count {
      payouts[lane] == owed_before(floods_in(@years, lane), k, layer)
    }

    for lane, loss in row {
      invariant every other in 0..lane_count {
        payouts[other]
          == owed_before(floods_in(@years, other), if other < lane { k + 1 } else { k }, layer)
      }

      prove owed_before(floods_in(@years, lane), k + 1, layer)
        == payouts[lane] + owed_for(layer, loss.units)
      payouts[lane] = payouts[lane] +% layer.owed_for(loss).units
    }
  }

  for i, tail in @tails {
    invariant every lane in 0..lane_count {
      payouts[lane]
        == owed_before(floods_in(@years, lane), max_rows, layer)
          + owed_in_tails(@tails[..i], lane, layer)
    }

    prove tail.lane >= lane_count
      or tail.owed(layer) <= owed_in_tails(@tails, tail.lane, layer) <= Int.max_value()
    edit cents = payouts[tail.lane]
    var owed = 0
    for n, loss in tail.losses {
      invariant owed == tail.losses[..n].sum(done => owed_for(layer, done.units))

      prove 0 <= tail.losses[..n + 1].sum(done => owed_for(layer, done.units)) <= tail.owed(layer)
      owed = owed +% layer.owed_for(loss).units
    }

    cents += owed
  }

  spec uncapped = payouts
  for lane, edit cents in payouts {
    invariant every other in 0..lane_count {
      payouts[other]
        == if other < lane { min(uncapped[other], layer.yearly_cap.units) } else { uncapped[other] }
    }

    cents = layer.paid_of(Amount.units(cents)).units
  }
}

// A layer that starts at the largest flood, or above it, can be skipped.
pub proof fn pays_nothing_above(grid: Grid, layer: Layer) {
  require layer.from >= grid.largest_flood
  claim every year in grid.years { year.payout(layer) == 0 }
}
