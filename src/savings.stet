// Works out how far each combination leaves years over the reserves.
//
// Each node of the tree of combinations records what its stake saves. Floods seldom reach the high
// layers, which then save nothing, so most of the tree is skipped.
import cpu/simd512
import ./combination { is_stacked }
import ./grid { Grid, Lanes, lane_count, pays_nothing_above }
import ./lane_recoveries { with_recoveries }
import ./money { Amount }
import ./recoveries { Paid, are_paid, are_recoveries }
import ./rules { FloodYear }
import ./stake { Stake }
import ./tally { Excess, Unit }
import ./tower_tree { TowerTree }

// How many lanes are over the reserves, and by how many cents in all.
type Shortfall { years: Int = 0, cents: Int = 0 }

// What's known of a node on the way to the present one. `rank` is the node's. If `least_gap` is
// above 0, no year's gap is less. Otherwise it says nothing.
type Level { rank: Size = 0, shortfall: Shortfall = Shortfall {}, least_gap: Int = 0 }

// The way from the root to the present node. `levels` and `gaps` have an item for the root and for
// each depth below it. A lane's gap is how far it's over the reserves, and is negative if it's
// within them. The gaps are only worked out when they're needed, and those down to `known_depth`
// are up to date.
type Trail { levels: List<Level>, gaps: List<Lanes>, known_depth: Size = 0 }

// `of_node` has what each node's stake has taken off the shortfall that its parent leaves. The
// trail is only scratch space.
pub type Savings { pub readonly of_node: List<Excess>, trail: Trail }

// Some years, to be tried against the reserves under one tower or another.
pub spec data Trial { years: List<FloodYear>, reserves: Int }

spec fn gap_of(year: FloodYear, tower: [Stake], reserves: Int) -> Int {
  year.loss - year.recovered(tower) - reserves
}

// The years or the cents by which the tower leaves the years over the reserves.
pub spec fn Trial.shortfall(self, unit: Unit, tower: [Stake]) -> Int {
  claim result >= 0

  @years.sum(year => unit.of_gap(gap_of(year, tower, @reserves)))
}

// What a node's stake takes off that.
pub spec fn Trial.saved_at(self, unit: Unit, tree: TowerTree, at: Int) -> Int {
  require 0 <= at < tree.nodes.size

  @shortfall(unit, tree.base_of(at)) - @shortfall(unit, tree.towers[at])
}

// The years could be a grid's.
spec fn Trial.fits(self) -> Bool {
  @years.size <= lane_count
    and 0 <= @reserves <= Int.max_value()
    and (every year in @years { year.is_sound() and year.loss <= Int.max_value() })
    and @years.sum(year => year.loss) <= Int.max_value()
}

spec fn Trial.has_gaps(self, gaps: Lanes, tower: [Stake]) -> Bool {
  every lane in 0..lane_count {
    gaps[lane] == if lane < @years.size { gap_of(@years[lane], tower, @reserves) } else { 0 }
  }
}

spec fn Trial.has_shortfall(self, shortfall: Shortfall, tower: [Stake]) -> Bool {
  shortfall.years == @shortfall(:years, tower) and shortfall.cents == @shortfall(:cents, tower)
}

spec fn Trial.has_level(self, level: Level, tower: [Stake]) -> Bool {
  @has_shortfall(level.shortfall, tower)
    and (level.least_gap <= 0
      or every year in @years { gap_of(year, tower, @reserves) >= level.least_gap })
}

// The trail leads to this tower, whose stakes are all among `stakes`.
spec fn Trial.has_trail(self, trail: Trail, tower: [Stake], stakes: [Stake]) -> Bool {
  trail.known_depth <= tower.size
    and tower.size < trail.levels.size
    and trail.known_depth < trail.gaps.size
    and (every depth in 0..tower.size + 1 { @has_level(trail.levels[depth], tower[..depth]) })
    and (every depth in 0..trail.known_depth + 1 { @has_gaps(trail.gaps[depth], tower[..depth]) })
    and every depth, stake in tower { stakes.get(trail.levels[depth + 1].rank) == stake }
}

pub fn Savings.new(tree: TowerTree) -> Savings {
  claim result.of_node.size == tree.nodes.size
  claim every saved in result.of_node { saved == Excess {} }

  depth = tree.paths.map(path => path.size).max() else 0
  Savings {
    of_node: List.filled(tree.nodes.size, Excess {}),
    trail: Trail {
      levels: List.filled(depth + 1, Level {}),
      gaps: List.filled(depth + 1, [0; lane_count]),
    },
  }
}

// Adds the years of a grid. `paid` has what the tree's first stakes recover of the layers'
// `payouts`, and the other stakes recover nothing.
pub simd fn Savings.add(
  edit self,
  tree: TowerTree,
  grid: Grid,
  reserves: Amount,
  paid: [Paid],
  payouts: [Lanes],
) {
  spec trial = Trial { years: grid.years, reserves: reserves.units }
  proved require @of_node.size == tree.nodes.size, are_paid(paid, tree.stakes, grid, payouts)

  // Every node gets just what its stake saves, even one that's skipped.
  claim @of_node.size == tree.nodes.size
  claim every node in 0..tree.nodes.size { @has_added(node, trial, tree, old @of_node) }

  simd512.enable()
  spec paying = tree.stakes[..paid.size]
  uncovered = tally.excess_over(grid.losses, reserves.units)

  // That's the shortfall of the empty tower, at the tree's root.
  proof uncovered_shortfall(trial, grid.losses)
  if uncovered.years == 0 {
    prove every node in 0..tree.nodes.size { trial.saves_nothing(tree, node) } by {
      nothing_is_left_to_save(trial, [], tree, node)
    }

    return
  }

  shortfall = Shortfall { years: uncovered.years, cents: Int(uncovered.cents) }
  @trail.start(grid.losses, reserves, shortfall, proof_only(trial), proof_only(paying))

  var at = 0
  spec var tower: [Stake] = []
  while at < tree.nodes.size {
    invariant trial.has_trail(@trail, tower, paying)
    invariant at == tree.nodes.size or tree.base_of(at).is_prefix_of(tower)
    invariant every node in 0..at { @has_added(node, trial, tree, old @of_node) }
    invariant every node in at..tree.nodes.size { @of_node[node] == (old @of_node)[node] }
    decreases tree.nodes.size - at

    node = tree.nodes[at]
    if node.rank >= paid.size {
      proof tower_tree.siblings_are_higher(tree, at)
      prove every later in at..node.siblings_end { trial.saves_nothing(tree, later) } by {
        pays_nothing_above(grid, tree.stakes[tree.nodes[later].rank].layer)
        no_pay_saves_nothing(trial, tree, later)
      }

      at = node.siblings_end
      continue
    }

    prove tree.towers[at] == tower[..node.depth] + [paying[node.rank]]
      and tree.base_of(at) == tower[..node.depth]
    parent = copy @trail.levels[node.depth].shortfall
    prove trial.has_shortfall(parent, tree.base_of(at))
    left = @trail.climb(
      node.depth,
      node.rank,
      paid,
      payouts,
      proof_only(Climb { trial, tower, stakes: paying }),
    )
    spec tower = tree.towers[at]
    @of_node[at].add(Excess { years: parent.years - left.years, cents: parent.cents - left.cents })

    // Once every year is within the reserves, more stakes have nothing to save.
    proof tower_tree.next_nodes_stand_on(tree, at)
    prove every later in at + 1..node.end {
      if left.years == 0 { trial.saves_nothing(tree, later) }
    } by {
      nothing_is_left_to_save(trial, tower, tree, later)
    }

    at = if left.years == 0 { node.end } else { at + 1 }
  }
}

pub spec fn Savings.has_added(
  self,
  node: Int,
  trial: Trial,
  tree: TowerTree,
  before: [Excess],
) -> Bool {
  0 <= node < min(tree.nodes.size, min(@of_node.size, before.size))
    and @of_node[node].years == before[node].years + trial.saved_at(:years, tree, node)
    and @of_node[node].cents == before[node].cents + trial.saved_at(:cents, tree, node)
}

spec fn Trial.saves_nothing(self, tree: TowerTree, node: Int) -> Bool {
  require 0 <= node < tree.nodes.size

  @saved_at(:years, tree, node) == 0 and @saved_at(:cents, tree, node) == 0
}

// Goes back to the root, where there's no cover.
inline fn Trail.start(
  edit self,
  losses: [Int],
  reserves: Amount,
  shortfall: Shortfall,
  trial: ProofOnly<Trial>,
  stakes: ProofOnly<List<Stake>>,
) {
  proved require trial.fits(), trial.reserves == reserves.units, trial.has_shortfall(shortfall, [])
  proved require losses.size == trial.years.size,
    every lane, year in trial.years { year.loss == losses[lane] }
  claim trial.has_trail(self, [], stakes)

  edit gaps = @gaps[0]
  gaps.fill(0)
  var least_gap = Int.max_value()
  for lane, loss in losses {
    invariant every other in 0..lane_count {
      gaps[other] == if other < lane { losses[other] - reserves.units } else { 0 }
    }

    invariant every done in 0..lane { least_gap <= losses[done] - reserves.units }

    gaps[lane] = loss - reserves.units
    least_gap = min(least_gap, loss - reserves.units)
  }

  @levels[0] = Level { shortfall, least_gap }
  @known_depth = 0
}

// What a trail stands for: its years, its tower, and the stakes that its ranks refer to.
spec data Climb { trial: Trial, tower: List<Stake>, stakes: List<Stake> }

spec fn Climb.has_paid(self, paid: [Paid], payouts: [Lanes]) -> Bool {
  paid.size == @stakes.size
    and every rank, stake in @stakes { paid[rank].is_for(stake, @trial.years, payouts) }
}

// Keeps the lowest `depth` stakes, puts the one with this rank on top, and returns what's left.
inline fn Trail.climb(
  edit self,
  depth: Size,
  rank: Size,
  paid: [Paid],
  payouts: [Lanes],
  known: ProofOnly<Climb>,
) -> Shortfall {
  spec trial = known.trial
  proved require trial.fits(),
    known.has_paid(paid, payouts),
    trial.has_trail(self, known.tower, known.stakes)
  proved require depth <= known.tower.size, rank < known.stakes.size
  spec tower = known.tower[..depth] + [known.stakes[rank]]
  proved require is_stacked(tower)
  claim trial.has_trail(self, tower, known.stakes) and trial.has_shortfall(result, tower)

  parent = copy @levels[depth]
  @known_depth = min(@known_depth, depth)
  var level = Level { rank }
  if parent.least_gap > paid[rank].most {
    // Every year stays over the reserves, so all that the stake pays is saved.
    proof all_is_saved(trial, tower[..depth], known.stakes[rank])
    level.least_gap = parent.least_gap - paid[rank].most
    level.shortfall = Shortfall {
      ..parent.shortfall,
      cents: parent.shortfall.cents - paid[rank].cents,
    }
  } else {
    for lower in @known_depth..depth {
      invariant lower < @gaps.size
        and every done in 0..lower + 1 { trial.has_gaps(@gaps[done], tower[..done]) }

      below = @levels[lower + 1].rank
      _ = subtract(
        edit @gaps[lower + 1],
        @gaps[lower],
        paid[below],
        payouts,
        proof_only(Step { trial, base: tower[..lower], stake: known.stakes[below] }),
      )
    }

    level.shortfall = subtract(
      edit @gaps[depth + 1],
      @gaps[depth],
      paid[rank],
      payouts,
      proof_only(Step { trial, base: tower[..depth], stake: known.stakes[rank] }),
    )
    @known_depth = depth + 1
  }

  @levels[depth + 1] = level
  level.shortfall
}

// A stake that's put on top of `base`.
spec data Step { trial: Trial, base: List<Stake>, stake: Stake }

inline fn subtract(
  edit left: Lanes,
  gaps: Lanes,
  paid: Paid,
  payouts: [Lanes],
  step: ProofOnly<Step>,
) -> Shortfall {
  spec trial = step.trial
  spec tower = step.base + [step.stake]
  proved require trial.fits(), is_stacked(tower)
  proved require trial.has_gaps(gaps, step.base), paid.is_for(step.stake, trial.years, payouts)
  claim trial.has_gaps(left, tower) and trial.has_shortfall(result, tower)

  with_recoveries(
    payouts[paid.layer],
    paid.share,
    recoveries => subtract_recoveries(edit left, gaps, recoveries, step),
  )
}

inline fn subtract_recoveries(
  edit left: Lanes,
  gaps: Lanes,
  recoveries: Lanes,
  step: ProofOnly<Step>,
) -> Shortfall {
  spec trial = step.trial
  spec tower = step.base + [step.stake]
  proved require trial.fits(), is_stacked(tower)
  proved require trial.has_gaps(gaps, step.base),
    are_recoveries(recoveries, trial.years, step.stake)
  claim trial.has_gaps(left, tower) and trial.has_shortfall(result, tower)

  // Nothing wraps, as a tower never pays more than the loss, and the losses add up to an Amount.
  proof gaps_fit(trial, step.base, step.stake)
  var years = 0, cents = 0
  for lane in 0..lane_count {
    spec done = Trial { ..trial, years: trial.years[..min(lane, trial.years.size)] }

    invariant years == done.shortfall(:years, tower) and cents == done.shortfall(:cents, tower)

    gap = gaps[lane] -% recoveries[lane]
    prove gap
      == if lane < trial.years.size { gap_of(trial.years[lane], tower, trial.reserves) } else { 0 }
    prove cents + max(gap, 0) <= trial.shortfall(:cents, tower)
    left[lane] = gap
    years += Int(gap > 0)
    cents = cents +% if gap > 0 { gap } else { 0 }
  }

  Shortfall { years, cents }
}

proof fn gaps_fit(trial: Trial, base: [Stake], stake: Stake) {
  spec tower = base + [stake]

  require trial.fits(), is_stacked(tower)

  claim every year in trial.years {
    gap_of(year, tower, trial.reserves) == gap_of(year, base, trial.reserves) - year.recovery(stake)
  }

  claim every year in trial.years {
    -trial.reserves <= gap_of(year, tower, trial.reserves) <= year.loss
  }

  claim trial.shortfall(:cents, tower) <= Int.max_value()

  prove every year in trial.years { year.recovered(tower) <= year.loss } by {
    rules.amounts_add_up(year, tower)
  }
}

proof fn uncovered_shortfall(trial: Trial, losses: [Int]) {
  require losses.size == trial.years.size,
    every lane, year in trial.years { year.loss == losses[lane] }
  claim trial.shortfall(:years, []) == losses.count(cents => cents > trial.reserves)
  claim trial.shortfall(:cents, []) == losses.sum(cents => max(cents - trial.reserves, 0))

  last = losses.size - 1
  if last >= 0 {
    uncovered_shortfall(Trial { ..trial, years: trial.years[..last] }, losses[..last])
  }
}

proof fn all_is_saved(trial: Trial, base: [Stake], stake: Stake) {
  require every year in trial.years { gap_of(year, base, trial.reserves) > year.recovery(stake) }
  claim every year in trial.years {
    gap_of(year, base + [stake], trial.reserves)
      == gap_of(year, base, trial.reserves) - year.recovery(stake)
  }

  claim trial.shortfall(:years, base + [stake]) == trial.shortfall(:years, base)
  claim trial.shortfall(:cents, base + [stake])
    == trial.shortfall(:cents, base) - trial.years.sum(year => year.recovery(stake))
}

proof fn no_pay_saves_nothing(trial: Trial, tree: TowerTree, node: Int) {
  require 0 <= node < tree.nodes.size

  spec stake = tree.stakes[tree.nodes[node].rank]

  require every year in trial.years { year.recovery(stake) == 0 }

  claim trial.saves_nothing(tree, node)

  prove every year in trial.years {
    year.recovered(tree.towers[node]) == year.recovered(tree.base_of(node))
  }
}

proof fn nothing_is_left_to_save(trial: Trial, tower: [Stake], tree: TowerTree, node: Int) {
  require 0 <= node < tree.nodes.size, tower.is_prefix_of(tree.base_of(node))
  require trial.shortfall(:years, tower) == 0
  claim trial.saves_nothing(tree, node)

  stays_within(trial, tower, tree.towers[node])
}

proof fn stays_within(trial: Trial, tower: [Stake], taller: [Stake]) {
  require tower.is_prefix_of(taller), trial.shortfall(:years, tower) == 0
  claim trial.shortfall(:years, taller) == 0 and trial.shortfall(:cents, taller) == 0
}
