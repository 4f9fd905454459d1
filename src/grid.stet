// Lays out some years' floods for vector code, with one year in each lane.
//
// Row k has the k-th flood of each year. The gaps hold losses of 0, for which no layer pays.
//
//     lane    0  1  2  3
//     row 0   a  b  c  d
//     row 1   a  0  c  0
//     row 2   0  0  c  0
import cpu/simd512
import ./catalog { Flood }
import ./layer { Layer }
import ./money { Amount }

pub const lane_count = 256

// A year's floods beyond this many go in a Tail, so that it can't fill the other lanes with gaps.
const max_rows = 32

// An amount in cents for each lane.
pub type Lanes = [Int; lane_count]

type Tail { lane: Size, losses: List<Amount> }

// `losses` has the whole loss of each lane's year, in cents. They add up to `total`, so no sum of
// payouts or retained amounts over the lanes can overflow. Floods up to `floor` may be missing
// from the rows.
pub type Grid {
  pub readonly floor: Amount,
  pub readonly losses: List<Int> = [],
  pub readonly largest_flood: Amount = 0,
  total: Amount = 0,
  rows: List<[Amount; lane_count]> = [],
  tails: List<Tail> = [],
}

pub fn Grid.new(floor: Amount) -> Grid { Grid { floor } }

pub fn Grid.has_room_for(self, loss: Amount) -> Bool {
  @losses.size < lane_count and loss <= money.largest - @total
}

// `loss` includes `floods`, and any others that are too small for the layers.
pub inline fn Grid.add_year(edit self, loss: Amount, floods: [Flood]) {
  require @has_room_for(loss)

  lane = @losses.size
  @losses.push(loss.units)
  @total += loss
  for row, flood in floods {
    @largest_flood = max(@largest_flood, flood.loss)
    if row >= max_rows { continue }
    if row == @rows.size { @rows.push([Amount(0); lane_count]) }
    @rows[row][lane] = flood.loss
  }

  if floods.size > max_rows {
    @tails.push(Tail { lane, losses: floods[max_rows..].map(flood => flood.loss) })
  }
}

pub fn Grid.clear(edit self) {
  @losses.clear()
  @rows.clear()
  @tails.clear()
  (@largest_flood, @total) = (0, 0)
}

// Sets `payouts` to what the layer pays in each lane's year.
pub simd fn Grid.find_payouts(self, layer: Layer, edit payouts: Lanes) {
  require layer.from >= @floor
  claim every cents in payouts { 0 <= cents <= layer.yearly_cap.units }

  simd512.enable()
  payouts.fill(0)

  // These sums can't wrap, as each is at most its year's loss.
  for row in @rows {
    for lane, loss in row { payouts[lane] = payouts[lane] +% layer.owed_for(loss).units }
  }

  for tail in @tails {
    var owed = 0
    for loss in tail.losses { owed = owed +% layer.owed_for(loss).units }
    payouts[tail.lane] += owed
  }

  for edit cents in payouts { cents = layer.paid_of(Amount.units(cents)).units }
}
