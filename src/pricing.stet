// Runs years through the layers and combinations, and adds up what happens in them.
import parallel
import ./batch { Batch, Cursor }
import ./catalog { Catalog, Flood, Year }
import ./combination { Combination }
import ./grid { Grid, Lanes, are_payouts, lane_count }
import ./layer { Layer, floor_of }
import ./money { Amount }
import ./rules { FloodYear }
import ./savings { Savings, Trial }
import ./tally { Excess }
import ./tower_tree { TowerTree }

pub const years_per_batch = 1 << 13

// Years are grouped by their largest flood, by how many floods they have, and by whether they're
// over the reserves.
const size_classes = 64 * 8
const count_classes = 4
const group_count = size_classes * count_classes * 2

// `paid` has the years in which the layer pays anything, and the sum of its payouts.
pub data LayerTotals { paid: Excess = Excess {}, years_exhausted: Int = 0 }

// `over_reserves` compares each year's retained loss with the reserves.
pub data Risk { retained_cents: i128 = 0, over_reserves: Excess = Excess {} }

// Years with no floods are within the reserves too.
pub fn Risk.years_within(self, year_count: Year) -> Int { year_count - @over_reserves.years }

// Sums over all the years. The lists are in the order of the question's.
pub data Totals { uncovered: Risk, layers: List<LayerTotals>, combinations: List<Risk> }

pub data Priced { year_count: Year, flood_count: Size, totals: Totals }

// Every layer of a combination has to be one of `layers`.
pub data Question { layers: List<Layer>, combinations: List<Combination>, reserves: Amount }

// A pricer holds years back until it has a grid of similar ones. Such a grid has few gaps, and
// most of the layers are above its largest flood, so they can be skipped.
//
// `grid_of_group` has each group's position in `grids`, once it has one.
pub type Pricer {
  tree: TowerTree,
  reserves: Amount,
  grid_of_group: List<u16?>,
  grids: List<Grid>,
  uncovered: Risk = Risk {},
  sums: Sums,
}
  claim @sums.are_exact(@tree, @reserves)

// What the layers do in `years`, which are those of the grids that have been added. `layers` and
// `payouts` are in the tree's order. `payouts` is only scratch space.
type Sums {
  layers: List<LayerTotals>,
  savings: Savings,
  payouts: List<Lanes> = [],
  years: ProofOnly<List<FloodYear>> = proof_only([]),
}

spec fn Sums.are_exact(self, tree: TowerTree, reserves: Amount) -> Bool {
  trial = Trial { years: @years, reserves: reserves.units }
  @layers.size == tree.layers.size
    and (every rank, layer in tree.layers { @layers[rank].are_for(layer, @years) })
    and @savings.of_node.size == tree.nodes.size
    and every node, saved in @savings.of_node {
      saved.years == trial.saved_at(:years, tree, node)
        and saved.cents == trial.saved_at(:cents, tree, node)
    }
}

spec fn LayerTotals.are_for(self, layer: Layer, years: [FloodYear]) -> Bool {
  @paid.cents == years.sum(year => year.payout(layer))
    and @paid.years == years.count(year => year.payout(layer) > 0)
    and @years_exhausted == years.count(year => year.payout(layer) == layer.yearly_cap.units)
}

pub fn Pricer.new(question: Question) -> Pricer {
  tree = TowerTree(question.layers, question.combinations)
  sums = Sums { layers: List.filled(question.layers.size, LayerTotals {}), savings: Savings(tree) }

  grid_of_group = List<u16?>.filled(group_count, none)
  Pricer { tree, reserves: question.reserves, grid_of_group, grids: [], sums }
}

// Each of the parts is priced on one core, by a copy of this pricer, which has to be empty. The
// answer doesn't depend on the parts, or on `batch_size`.
pub fn Pricer.price(
  self,
  catalog: Catalog,
  part_count: Size,
  batch_size: Size = years_per_batch,
) -> Priced {
  require part_count > 0, catalog.floor <= @floor()

  ranges = catalog.ranges(batch_size)
  var parts = parallel.filled_by(min(part_count, ranges.size), part => {
    var pricer = copy self
    for i in part..ranges.size by part_count { pricer.add(catalog.batch(ranges[i])) }
    pricer.finish()
  })

  var totals = parts.pop() else panic("a catalog has at least one year")
  for part in parts { totals.add(part) }
  Priced { year_count: catalog.year_count, flood_count: catalog.flood_count, totals }
}

pub fn Pricer.floor(self) -> Amount { floor_of(@tree.layers) }

pub fn Pricer.add(edit self, batch: Batch) {
  require batch.floor <= @floor(), "no layer may pay for a flood that the batch left out"
  proved require batch.is_sound()

  @uncovered.retained_cents += tally.excess_over(batch.losses, 0).cents
  @uncovered.over_reserves.add(tally.excess_over(batch.losses, @reserves.units))

  var cursor = Cursor {}
  while batch.next_covered_year(edit cursor) is some((position, floods)) {
    invariant batch.is_at(cursor)

    @add_year(Amount.units(batch.losses[position]), floods)
  }
}

// Returns the totals for all the batches that were added.
pub fn Pricer.finish(take self) -> Totals {
  for lanes in @grids { @sums.add_grid(lanes, @tree, @reserves) }

  var layers = List.filled(@tree.layers.size, LayerTotals {})
  for rank, position in @tree.positions { layers[position] = @sums.layers[rank] }

  uncovered = @uncovered
  combinations = @tree.paths.map(path => Risk {
    // Layers pay independently, so this sum needs no pass over the years.
    retained_cents: uncovered.retained_cents
      - path.sum(node => @sums.layers[@tree.rank_at(node)].paid.cents),
    over_reserves: @sums.savings.left_of(uncovered.over_reserves, path),
  })

  Totals { uncovered, layers, combinations }
}

inline fn Pricer.add_year(edit self, loss: Amount, floods: [Flood]) {
  proved require FloodYear { loss: loss.units, floods }.is_sound()

  group = group_of(floods, is_over_reserves: loss > @reserves)
  position = @grid_of_group[group] else {
    @grid_of_group[group] = u16(@grids.size)
    @grids.push(Grid(@floor()))
    u16(@grids.size - 1)
  }

  edit lanes = @grids[position]
  if not lanes.has_room_for(loss) {
    @sums.add_grid(lanes, @tree, @reserves)
    lanes.clear()
  }

  lanes.add_year(loss, floods)
}

// The groups only affect the speed. There are eight size classes for each power of two.
inline fn group_of(floods: [Flood], is_over_reserves: Bool) -> Int {
  var largest = 0
  for flood in floods { largest = max(largest, flood.loss.units) }
  dropped_bits = max(largest.bit_width() - 4, 0)
  size_class = dropped_bits * 8 + (largest >> dropped_bits)
  count_class = min(floods.size.bit_width(), count_classes) - 1
  (size_class * count_classes + count_class) * 2 + Int(is_over_reserves)
}

fn Sums.add_grid(edit self, lanes: Grid, tree: TowerTree, reserves: Amount) {
  proved require @are_exact(tree, reserves)
  claim @are_exact(tree, reserves) and @years == old @years + lanes.years

  paying_count = tree.layers.partition_point(layer => layer.from < lanes.largest_flood)
  prove every rank in paying_count..tree.layers.size {
    every year in lanes.years { year.payout(tree.layers[rank]) == 0 }
  } by {
    grid.pays_nothing_above(lanes, tree.layers[rank])
  }

  spec all = @years + lanes.years
  @payouts.grow_to(paying_count, [0; lane_count])
  for rank, layer in tree.layers[..paying_count] {
    invariant @payouts.size >= paying_count and @layers.size == tree.layers.size
    invariant every done in 0..rank { are_payouts(@payouts[done], lanes.years, tree.layers[done]) }
    invariant every done in 0..rank { @layers[done].are_for(tree.layers[done], all) }
    invariant every later in rank..tree.layers.size {
      @layers[later].are_for(tree.layers[later], @years)
    }

    lanes.find_payouts(layer, edit @payouts[rank])
    proof lanes_add_up(@payouts[rank], lanes.years, layer, lane_count)
    @layers[rank].add_payouts(@payouts[rank], layer)
  }

  prove every rank, layer in tree.layers { @layers[rank].are_for(layer, all) }
  @savings.add(tree, lanes, reserves, @payouts[..paying_count])
  prove every node, saved in @savings.of_node {
    saved.years == Trial { years: all, reserves: reserves.units }.saved_at(:years, tree, node)
      and saved.cents == Trial { years: all, reserves: reserves.units }.saved_at(:cents, tree, node)
  }

  @years = proof_only(all)
}

proof fn lanes_add_up(payouts: Lanes, years: [FloodYear], layer: Layer, count: Int) {
  require are_payouts(payouts, years, layer), 0 <= count <= lane_count

  spec counted = years[..min(count, years.size)]

  decreases count

  claim payouts[..count].sum(cents => max(cents, 0)) == counted.sum(year => year.payout(layer))
  claim payouts[..count].count(cents => cents > 0) == counted.count(year => year.payout(layer) > 0)
  claim payouts[..count].count(cents => cents >= layer.yearly_cap.units)
    == counted.count(year => year.payout(layer) == layer.yearly_cap.units)

  if count > 0 { lanes_add_up(payouts, years, layer, count - 1) }
}

pub fn Totals.add(edit self, other: Totals) {
  @uncovered.add(other.uncovered)
  for i, layer in other.layers { @layers[i].add(layer) }
  for i, risk in other.combinations { @combinations[i].add(risk) }
}

fn Risk.add(edit self, other: Risk) {
  @retained_cents += other.retained_cents
  @over_reserves.add(other.over_reserves)
}

fn LayerTotals.add(edit self, other: LayerTotals) {
  @paid.add(other.paid)
  @years_exhausted += other.years_exhausted
}

fn LayerTotals.add_payouts(edit self, payouts: [Int], layer: Layer) {
  @paid.add(tally.excess_over(payouts, 0))
  @years_exhausted += tally.count_reaching(payouts, layer.yearly_cap.units)
}
