// Adds up what the layers, the stakes and the towers do, a grid of years at a time.
import ./effects { effect_in, without_layers }
import ./grid { Grid, Lanes, are_payouts, lane_count, pays_nothing_above }
import ./layer { Layer }
import ./money { Amount }
import ./recoveries { Recoveries }
import ./risk { risk_of }
import ./rules { FloodYear }
import ./savings { Savings, Trial }
import ./tally
import ./totals { Figure, LayerFigure, LayerTotals, Question, Risk, Totals }
import ./tower_tree { TowerTree }

// The sums are for `years`, which are those of the grids that have been added. `layers` and
// `payouts` are in the tree's order. `payouts` is only scratch space.
pub type Sums {
  pub readonly question: ProofOnly<Question>,
  pub readonly tree: TowerTree,
  pub readonly reserves: Amount,
  pub readonly years: ProofOnly<List<FloodYear>> = proof_only([]),
  pub readonly recoveries: Recoveries,
  pub readonly savings: Savings,
  layers: List<LayerTotals>,
  payouts: List<Lanes> = [],
}
  claim @tree.is_for(@question.layers, @question.combinations) and @reserves == @question.reserves
  claim every year in @years { year.is_sound() }
  claim @layers.size == @tree.layers.size
    and every rank, layer in @tree.layers { are_totals(@layers[rank], layer, @years) }
  claim @recoveries.are_for(@tree.stakes, @years)
  claim are_savings(@savings, @tree, Trial { years: @years, reserves: @reserves.units })

spec fn are_totals(totals: LayerTotals, layer: Layer, years: [FloodYear]) -> Bool {
  totals.paid.cents == years.sum(year => year.payout(layer))
    and totals.paid.years == years.count(year => year.payout(layer) > 0)
    and totals.years_exhausted == years.count(year => year.payout(layer) == layer.yearly_cap.units)
}

spec fn are_savings(savings: Savings, tree: TowerTree, trial: Trial) -> Bool {
  savings.of_node.size == tree.nodes.size and every node, saved in savings.of_node {
    saved.years == trial.saved_at(:years, tree, node)
      and saved.cents == trial.saved_at(:cents, tree, node)
  }
}

pub fn Sums.new(question: Question) -> Sums {
  claim result.question == question and result.years.size == 0

  tree = TowerTree(question.layers, question.combinations)
  (recoveries, savings) = (Recoveries(tree), Savings(tree))
  layers = List.filled(question.layers.size, LayerTotals {})
  Sums {
    question: proof_only(question),
    tree,
    reserves: question.reserves,
    recoveries,
    savings,
    layers,
  }
}

pub fn Sums.add_grid(edit self, grid: Grid) {
  claim @question == old @question and @years == old @years + grid.years

  paying_count = @tree.layers.partition_point(layer => layer.from < grid.largest_flood)
  prove every rank in paying_count..@tree.layers.size {
    every year in grid.years { year.payout(@tree.layers[rank]) == 0 }
  } by {
    pays_nothing_above(grid, @tree.layers[rank])
  }

  spec all = @years + grid.years
  @payouts.grow_to(paying_count, [0; lane_count])
  for rank, layer in @tree.layers[..paying_count] {
    invariant @payouts.size >= paying_count and @layers.size == @tree.layers.size
    invariant every done in 0..rank { are_payouts(@payouts[done], grid.years, @tree.layers[done]) }
    invariant every done in 0..rank { are_totals(@layers[done], @tree.layers[done], all) }
    invariant every later in rank..@tree.layers.size {
      are_totals(@layers[later], @tree.layers[later], @years)
    }

    grid.find_payouts(layer, edit @payouts[rank])
    proof lanes_add_up(@payouts[rank], grid.years, layer, lane_count)
    add_payouts(edit @layers[rank], @payouts[rank], layer)
  }

  prove every rank, layer in @tree.layers { are_totals(@layers[rank], layer, all) }
  @recoveries.add(@tree, grid, @payouts, @years)
  @savings.add(@tree, grid, @reserves, @recoveries.paid, @payouts)
  prove every node, saved in @savings.of_node {
    saved.years == Trial { years: all, reserves: @reserves.units }.saved_at(:years, @tree, node)
      and saved.cents
        == Trial { years: all, reserves: @reserves.units }.saved_at(:cents, @tree, node)
  }

  @years = proof_only(all)
}

fn add_payouts(edit totals: LayerTotals, payouts: [Int], layer: Layer) {
  totals.paid.add(tally.excess_over(payouts, 0))
  totals.years_exhausted += tally.count_reaching(payouts, layer.yearly_cap.units)
}

// `uncovered` is the risk with no layers, in all the years and not just those of the grids.
pub fn Sums.totals(self, uncovered: Risk) -> Totals {
  claim result.is_for(@question)
  claim every figure: Figure {
    result.value(figure)
      == without_layers(@question, figure, uncovered) + effect_in(@question, figure, @years)
  }

  layers = @layer_totals()
  combinations = List.filled_by(@tree.paths.size, i => risk_of(i, uncovered, self))
  prove every i in 0..layers.size {
    every which: LayerFigure {
      layers[i].value(which) == effect_in(@question, :layer(i, which), @years)
    }
  }

  recoveries = @recoveries.by_stake(@tree.stakes, @years)
  Totals { uncovered, layers, combinations, recoveries }
}

// Returns them in the order of the question's layers.
fn Sums.layer_totals(self) -> List<LayerTotals> {
  claim result.size == @question.layers.size
  claim every i, layer in @question.layers { are_totals(result[i], layer, @years) }

  var layers = List.filled(@tree.layers.size, LayerTotals {})
  for rank, position in @tree.positions {
    invariant every i in @tree.positions[..rank] {
      are_totals(layers[i], @question.layers[i], @years)
    }

    layers[position] = @layers[rank]
  }

  layers
}

proof fn lanes_add_up(payouts: Lanes, years: [FloodYear], layer: Layer, count: Int) {
  require are_payouts(payouts, years, layer), 0 <= count <= lane_count

  spec counted = years[..min(count, years.size)]

  decreases count

  claim payouts[..count].sum(cents => max(cents, 0)) == counted.sum(year => year.payout(layer))
  claim payouts[..count].count(cents => cents > 0) == counted.count(year => year.payout(layer) > 0)
  claim payouts[..count].count(cents => cents >= layer.yearly_cap.units)
    == counted.count(year => year.payout(layer) == layer.yearly_cap.units)

  if count > 0 { lanes_add_up(payouts, years, layer, count - 1) }
}
