// Adds up what the pool recovers from each stake, once for all the combinations that buy it.
//
// A study may have thousands of different stakes. So only the whole layers' payouts are kept, and a
// stake's share of them is worked out wherever it's needed.
import cpu/simd512
import ./grid { Grid, Lanes, are_payouts, lane_count }
import ./lane_recoveries { with_recoveries }
import ./rules { FloodYear }
import ./share { Share }
import ./stake { Stake }
import ./tower_tree { TowerTree }

// A stake in one grid. `layer` says where its whole layer's payouts are. `most` is the most that it
// recovers in one lane, and `cents` is what it recovers in all.
pub data Paid { layer: Size, share: Share, most: Int, cents: Int }

pub spec fn Paid.is_for(self, stake: Stake, years: [FloodYear], payouts: [Lanes]) -> Bool {
  @layer < payouts.size
    and are_payouts(payouts[@layer], years, stake.layer)
    and @share == stake.share
    and @most >= 0
    and (every year in years { year.recovery(stake) <= @most })
    and @cents == years.sum(year => year.recovery(stake))
}

// `recoveries` has what the stake recovers in each of the years by the rules, and 0 in the other
// lanes.
pub spec fn are_recoveries(recoveries: Lanes, years: [FloodYear], stake: Stake) -> Bool {
  every lane in 0..lane_count {
    recoveries[lane] == if lane < years.size { years[lane].recovery(stake) } else { 0 }
  }
}

// Both lists are in the order of the tree's stakes. `cents` is for all the grids so far. `paid` is
// for the last one, and only has the stakes that its largest flood reaches.
pub type Recoveries { pub readonly cents: List<i128>, pub readonly paid: List<Paid> = [] }

pub spec fn are_paid(paid: [Paid], stakes: [Stake], grid: Grid, payouts: [Lanes]) -> Bool {
  paid.size <= stakes.size
    and (every rank, stake in stakes {
      (rank < paid.size) == (stake.layer.from < grid.largest_flood)
    })
    and every rank in 0..paid.size { paid[rank].is_for(stakes[rank], grid.years, payouts) }
}

pub spec fn Recoveries.are_for(self, stakes: [Stake], years: [FloodYear]) -> Bool {
  @cents.size == stakes.size
    and every rank, stake in stakes { @cents[rank] == years.sum(year => year.recovery(stake)) }
}

pub fn Recoveries.new(tree: TowerTree) -> Recoveries {
  claim result.are_for(tree.stakes, [])

  Recoveries { cents: List.filled(tree.stakes.size, i128(0)) }
}

// Adds the years of a grid to the `earlier` ones. `payouts` has what the tree's first layers pay in
// them, and no flood reaches the others.
pub simd fn Recoveries.add(
  edit self,
  tree: TowerTree,
  grid: Grid,
  payouts: [Lanes],
  earlier: ProofOnly<List<FloodYear>>,
) {
  proved require @are_for(tree.stakes, earlier)
  proved require every rank, layer in tree.layers {
    if layer.from < grid.largest_flood {
      rank < payouts.size and are_payouts(payouts[rank], grid.years, layer)
    }
  }

  claim @are_for(tree.stakes, earlier + grid.years)
  claim are_paid(@paid, tree.stakes, grid, payouts)

  simd512.enable()
  @paid.clear()
  paying_count = tree.stakes.partition_point(stake => stake.layer.from < grid.largest_flood)
  for rank, stake in tree.stakes[..paying_count] {
    layer = tree.layer_ranks[rank]
    (most, cents) = with_recoveries(
      payouts[layer],
      stake.share,
      recoveries => most_and_sum(recoveries, grid, stake),
    )
    @cents[rank] += cents
    @paid.push(Paid { layer, share: stake.share, most, cents })
  }
}

pub fn Recoveries.by_stake(
  self,
  stakes: [Stake],
  years: ProofOnly<List<FloodYear>>,
) -> Map<Stake, i128> {
  proved require @are_for(stakes, years)
  claim every stake: Stake { result.has(stake) == stakes.has(stake) }
  claim every stake, cents in result { cents == years.sum(year => year.recovery(stake)) }

  var sums = Map<Stake, i128>()
  for rank, stake in stakes { sums[stake] = @cents[rank] }
  sums
}

inline fn most_and_sum(recoveries: Lanes, _grid: Grid, _stake: Stake) -> (Int, Int) {
  spec years = _grid.years
  proved require are_recoveries(recoveries, years, _stake)
  claim result.0 >= 0 and every year in years { year.recovery(_stake) <= result.0 }
  claim result.1 == years.sum(year => year.recovery(_stake))

  // The sum doesn't wrap, as it's at most that of the losses.
  proof sum_le(years, year => year.recovery(_stake), year => year.loss)
  var most = 0, cents = 0
  for lane, recovered in recoveries {
    invariant cents == years[..min(lane, years.size)].sum(year => year.recovery(_stake))

    (most, cents) = (max(most, recovered), cents +% recovered)
  }

  (most, cents)
}
