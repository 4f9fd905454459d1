// Runs years through the layers and combinations, and adds up what happens in them.
import ./batch { Batch, Cursor }
import ./catalog { Flood }
import ./effects {
  batch_adds_up, batch_effect, effect_in, effect_of, no_effect_between, without_layers,
}
import ./grid { Grid, Lanes, are_payouts, lane_count, pays_nothing_above }
import ./layer { Layer, floor_of }
import ./money { Amount }
import ./recoveries { Recoveries }
import ./rules { FloodYear }
import ./savings { Savings, Trial }
import ./stake { Stake }
import ./tally { Unit }
import ./totals { Figure, LayerFigure, LayerTotals, Priced, Question, Risk, RiskFigure, Totals }
import ./tower_tree { TowerTree, is_path }

// Years are grouped by their largest flood, by how many floods they have, and by whether they're
// over the reserves.
const size_classes = 64 * 8
const count_classes = 4
const group_count = size_classes * count_classes * 2

// A pricer holds years back until it has a grid of similar ones. Such a grid has few gaps, and
// most of the layers are above its largest flood, so they can be skipped.
//
// `grid_of_group` has each group's position in `grids`, once it has one.
pub type Pricer {
  pub readonly question: ProofOnly<Question>,
  tree: TowerTree,
  reserves: Amount,
  grid_of_group: List<u16?>,
  grids: List<Grid>,
  uncovered: Risk = Risk {},
  sums: Sums,
}
  claim @tree.is_for(@question.layers, @question.combinations) and @reserves == @question.reserves
  claim @sums.are_exact(@tree, @reserves)

// What the layers do in `years`, which are those of the grids that have been added. `layers` and
// `payouts` are in the tree's order. `payouts` is only scratch space.
type Sums {
  layers: List<LayerTotals>,
  recoveries: Recoveries,
  savings: Savings,
  payouts: List<Lanes> = [],
  years: ProofOnly<List<FloodYear>> = proof_only([]),
}

spec fn Sums.are_exact(self, tree: TowerTree, reserves: Amount) -> Bool {
  trial = Trial { years: @years, reserves: reserves.units }
  (every year in @years { year.is_sound() })
    and @layers.size == tree.layers.size
    and (every rank, layer in tree.layers { are_totals(@layers[rank], layer, @years) })
    and @recoveries.are_for(tree.stakes, @years)
    and @savings.of_node.size == tree.nodes.size
    and every node, saved in @savings.of_node {
      saved.years == trial.saved_at(:years, tree, node)
        and saved.cents == trial.saved_at(:cents, tree, node)
    }
}

spec fn are_totals(totals: LayerTotals, layer: Layer, years: [FloodYear]) -> Bool {
  totals.paid.cents == years.sum(year => year.payout(layer))
    and totals.paid.years == years.count(year => year.payout(layer) > 0)
    and totals.years_exhausted == years.count(year => year.payout(layer) == layer.yearly_cap.units)
}

// What a figure comes to for all the years that have been added, even those that are held back.
pub spec fn Pricer.value(self, figure: Figure) -> Int {
  without_layers(@question, figure, @uncovered)
    + effect_in(@question, figure, @sums.years)
    + @grids.sum(grid => effect_in(@question, figure, grid.years))
}

pub spec fn Pricer.is_empty(self) -> Bool {
  every figure: Figure { @value(figure) == 0 }
}

pub fn Pricer.new(question: Question) -> Pricer {
  claim result.question == question and result.is_empty()

  tree = TowerTree(question.layers, question.combinations)
  sums = Sums {
    layers: List.filled(question.layers.size, LayerTotals {}),
    recoveries: Recoveries(tree),
    savings: Savings(tree),
  }

  grid_of_group = List<u16?>.filled(group_count, none)
  Pricer {
    question: proof_only(question),
    tree,
    reserves: question.reserves,
    grid_of_group,
    grids: [],
    sums,
  }
}

pub fn Pricer.floor(self) -> Amount {
  claim @question.has_no_layer_below(result)

  floor_of(@tree.layers)
}

pub fn Pricer.add(edit self, batch: Batch) {
  require batch.floor <= @floor(), "no layer may pay for a flood that the batch left out"
  proved require batch.is_sound()
  claim @question == old @question and @question.has_no_layer_below(batch.floor)
  claim every figure: Figure {
    @value(figure)
      == (old self).value(figure) + @question.batch_total(figure, batch, batch.years.size)
  }

  spec question = @question
  @uncovered.retained_cents += tally.excess_over(batch.losses, 0).cents
  @uncovered.over_reserves.add(tally.excess_over(batch.losses, @reserves.units))
  spec uncovered = @uncovered

  var cursor = Cursor {}
  spec var done = 0
  while batch.next_covered_year(edit cursor) is some((position, floods)) {
    invariant batch.is_at(cursor) and done == cursor.years_done and @question == question
    invariant every figure: Figure {
      @value(figure) - (old self).value(figure)
        == without_layers(question, figure, uncovered)
          - without_layers(question, figure, old @uncovered)
          + batch_effect(question, figure, batch, done)
    }

    proof no_effect_between(question, batch, done, position)
    @add_year(Amount.units(batch.losses[position]), floods)
    spec done = position + 1
    prove every figure: Figure {
      batch_effect(question, figure, batch, position + 1)
        == batch_effect(question, figure, batch, position)
          + effect_of(question, figure, batch.year_at(position))
    }
  }

  proof no_effect_between(question, batch, done, batch.years.size)
  prove every figure: Figure {
    @value(figure)
      == (old self).value(figure) + question.batch_total(figure, batch, batch.years.size)
  } by {
    batch_adds_up(question, figure, batch, batch.years.size)
  }
}

// Returns the totals for all the batches that were added.
pub fn Pricer.finish(take self) -> Totals {
  claim result.is_for(@question) and every figure: Figure { result.value(figure) == @value(figure) }

  for i, grid in @grids {
    invariant @sums.are_exact(@tree, @reserves)
    invariant every figure: Figure {
      effect_in(@question, figure, @sums.years)
        == effect_in(@question, figure, old @sums.years)
          + @grids[..i].sum(done => effect_in(@question, figure, done.years))
    }

    @sums.add_grid(grid, @tree, @reserves)
  }

  layers = @sums.layer_totals(@tree, @question)
  combinations = List.filled_by(@tree.paths.size, i => @risk_of(i))
  prove every i in 0..layers.size {
    every which: LayerFigure {
      layers[i].value(which) == effect_in(@question, :layer(i, which), @sums.years)
    }
  }

  recoveries = @sums.recoveries.by_stake(@tree.stakes, @sums.years)
  Totals { uncovered: @uncovered, layers, combinations, recoveries }
}

// Returns them in the order of the question's layers.
fn Sums.layer_totals(self, tree: TowerTree, question: ProofOnly<Question>) -> List<LayerTotals> {
  proved require tree.is_for(question.layers, question.combinations),
    @are_exact(tree, question.reserves)
  claim result.size == question.layers.size
  claim every i, layer in question.layers { are_totals(result[i], layer, @years) }

  var layers = List.filled(tree.layers.size, LayerTotals {})
  for rank, position in tree.positions {
    invariant every i in tree.positions[..rank] {
      are_totals(layers[i], question.layers[i], @years)
    }

    layers[position] = @layers[rank]
  }

  layers
}

// Layers pay independently, so a combination's sums need no pass over the years.
fn Pricer.risk_of(self, combination: Int) -> Risk {
  require 0 <= combination < @tree.paths.size
  claim every which: RiskFigure {
    result.value(which)
      == @uncovered.value(which)
        + effect_in(@question, :combination(combination, which), @sums.years)
  }

  spec tower = @question.combinations[combination].stakes
  spec years = @sums.years
  spec trial = Trial { years, reserves: @reserves.units }
  path = @tree.paths[combination]
  var risk = copy @uncovered
  for depth, node in path {
    invariant risk.retained_cents
      == @uncovered.retained_cents - years.sum(year => year.recovered(tower[..depth]))
    invariant every unit: Unit {
      risk.over_reserves.amount(unit) - @uncovered.over_reserves.amount(unit)
        == trial.shortfall(unit, tower[..depth]) - trial.shortfall(unit, [])
    }

    proof path_has_stake(@tree, path, tower, depth)
    prove every year in years {
      year.recovered(tower[..depth + 1])
        == year.recovered(tower[..depth]) + year.recovery(tower[depth])
    }

    risk.retained_cents -= @sums.recoveries.cents[@tree.nodes[node].rank]
    risk.over_reserves.years -= @sums.savings.of_node[node].years
    risk.over_reserves.cents -= @sums.savings.of_node[node].cents
  }

  prove tower[..path.size] == tower
  proof effect_of_tower(@question, combination, years)
  risk
}

proof fn effect_of_tower(question: Question, combination: Int, years: [FloodYear]) {
  require 0 <= combination < question.combinations.size, every year in years { year.is_sound() }

  spec tower = question.combinations[combination].stakes
  spec trial = Trial { years, reserves: question.reserves.units }
  claim effect_in(question, :combination(combination, :retained), years)
    == -years.sum(year => year.recovered(tower))
  claim every unit: Unit {
    effect_in(question, :combination(combination, :over_reserves(unit)), years)
      == trial.shortfall(unit, tower) - trial.shortfall(unit, [])
  }

  if years.last() is some(year) {
    effect_of_tower(question, combination, years[..years.size - 1])
    rules.amounts_add_up(year, tower)
  }
}

proof fn path_has_stake(tree: TowerTree, path: [Int], tower: [Stake], depth: Int) {
  require is_path(path, tower, tree.towers), 0 <= depth < path.size

  spec node = path[depth]
  claim 0 <= node < tree.nodes.size and tree.stakes.get(tree.nodes[node].rank) == tower[depth]
  claim tree.base_of(node) == tower[..depth] and tree.towers[node] == tower[..depth + 1]
}

inline fn Pricer.add_year(edit self, loss: Amount, floods: [Flood]) {
  spec year = FloodYear { loss: loss.units, floods }
  proved require year.is_sound()
  claim @question == old @question
  claim every figure: Figure {
    @value(figure) == (old self).value(figure) + effect_of(@question, figure, year)
  }

  group = group_of(floods, is_over_reserves: loss > @reserves)
  position = @grid_of_group[group] else {
    @grid_of_group[group] = u16(@grids.size)
    @grids.push(Grid(@floor()))
    u16(@grids.size - 1)
  }

  prove every figure: Figure { @value(figure) == (old self).value(figure) }
  spec held = @grids
  edit grid = @grids[position]
  if not grid.has_room_for(loss) {
    @sums.add_grid(grid, @tree, @reserves)
    grid.clear()
  }

  grid.add_year(loss, floods)
  prove every figure: Figure {
    effect_in(@question, figure, @sums.years) + effect_in(@question, figure, @grids[position].years)
      == effect_in(@question, figure, old @sums.years)
        + effect_in(@question, figure, held[position].years)
        + effect_of(@question, figure, year)
  }
}

// The groups only affect the speed. There are eight size classes for each power of two.
inline fn group_of(floods: [Flood], is_over_reserves: Bool) -> Int {
  var largest = 0
  for flood in floods { largest = max(largest, flood.loss.units) }
  dropped_bits = max(largest.bit_width() - 4, 0)
  size_class = dropped_bits * 8 + (largest >> dropped_bits)
  count_class = min(floods.size.bit_width(), count_classes) - 1
  (size_class * count_classes + count_class) * 2 + Int(is_over_reserves)
}

fn Sums.add_grid(edit self, grid: Grid, tree: TowerTree, reserves: Amount) {
  proved require @are_exact(tree, reserves)
  claim @are_exact(tree, reserves) and @years == old @years + grid.years

  paying_count = tree.layers.partition_point(layer => layer.from < grid.largest_flood)
  prove every rank in paying_count..tree.layers.size {
    every year in grid.years { year.payout(tree.layers[rank]) == 0 }
  } by {
    pays_nothing_above(grid, tree.layers[rank])
  }

  spec all = @years + grid.years
  @payouts.grow_to(paying_count, [0; lane_count])
  for rank, layer in tree.layers[..paying_count] {
    invariant @payouts.size >= paying_count and @layers.size == tree.layers.size
    invariant every done in 0..rank { are_payouts(@payouts[done], grid.years, tree.layers[done]) }
    invariant every done in 0..rank { are_totals(@layers[done], tree.layers[done], all) }
    invariant every later in rank..tree.layers.size {
      are_totals(@layers[later], tree.layers[later], @years)
    }

    grid.find_payouts(layer, edit @payouts[rank])
    proof lanes_add_up(@payouts[rank], grid.years, layer, lane_count)
    add_payouts(edit @layers[rank], @payouts[rank], layer)
  }

  prove every rank, layer in tree.layers { are_totals(@layers[rank], layer, all) }
  @recoveries.add(tree, grid, @payouts, @years)
  @savings.add(tree, grid, reserves, @recoveries.paid, @payouts)
  prove every node, saved in @savings.of_node {
    saved.years == Trial { years: all, reserves: reserves.units }.saved_at(:years, tree, node)
      and saved.cents == Trial { years: all, reserves: reserves.units }.saved_at(:cents, tree, node)
  }

  @years = proof_only(all)
}

proof fn lanes_add_up(payouts: Lanes, years: [FloodYear], layer: Layer, count: Int) {
  require are_payouts(payouts, years, layer), 0 <= count <= lane_count

  spec counted = years[..min(count, years.size)]

  decreases count

  claim payouts[..count].sum(cents => max(cents, 0)) == counted.sum(year => year.payout(layer))
  claim payouts[..count].count(cents => cents > 0) == counted.count(year => year.payout(layer) > 0)
  claim payouts[..count].count(cents => cents >= layer.yearly_cap.units)
    == counted.count(year => year.payout(layer) == layer.yearly_cap.units)

  if count > 0 { lanes_add_up(payouts, years, layer, count - 1) }
}

fn add_payouts(edit totals: LayerTotals, payouts: [Int], layer: Layer) {
  totals.paid.add(tally.excess_over(payouts, 0))
  totals.years_exhausted += tally.count_reaching(payouts, layer.yearly_cap.units)
}
