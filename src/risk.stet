// Works out the risk that a combination leaves to the pool.
import ./effects { effect_in }
import ./rules { FloodYear }
import ./savings { Trial }
import ./stake { Stake }
import ./sums { Sums }
import ./tally { Unit }
import ./totals { Question, Risk, RiskFigure }
import ./tower_tree { TowerTree, is_path }

// Layers pay independently, so this needs no pass over the years. It takes what each of the
// combination's stakes recovers and saves off the risk with no cover.
pub fn risk_of(combination: Int, uncovered: Risk, sums: Sums) -> Risk {
  require 0 <= combination < sums.tree.paths.size
  claim every which: RiskFigure {
    result.value(which)
      == uncovered.value(which)
        + effect_in(sums.question, :combination(combination, which), sums.years)
  }

  spec tower = sums.question.combinations[combination].stakes
  spec years = sums.years
  spec trial = Trial { years, reserves: sums.reserves.units }
  path = sums.tree.paths[combination]
  var risk = copy uncovered
  for depth, node in path {
    invariant risk.retained_cents
      == uncovered.retained_cents - years.sum(year => year.recovered(tower[..depth]))
    invariant every unit: Unit {
      risk.over_reserves.amount(unit) - uncovered.over_reserves.amount(unit)
        == trial.shortfall(unit, tower[..depth]) - trial.shortfall(unit, [])
    }

    proof path_has_stake(sums.tree, path, tower, depth)
    prove every year in years {
      year.recovered(tower[..depth + 1])
        == year.recovered(tower[..depth]) + year.recovery(tower[depth])
    }

    risk.retained_cents -= sums.recoveries.cents[sums.tree.nodes[node].rank]
    risk.over_reserves.years -= sums.savings.of_node[node].years
    risk.over_reserves.cents -= sums.savings.of_node[node].cents
  }

  prove tower[..path.size] == tower
  proof effect_of_tower(sums.question, combination, years)
  risk
}

proof fn effect_of_tower(question: Question, combination: Int, years: [FloodYear]) {
  require 0 <= combination < question.combinations.size, every year in years { year.is_sound() }

  spec tower = question.combinations[combination].stakes
  spec trial = Trial { years, reserves: question.reserves.units }
  claim effect_in(question, :combination(combination, :retained), years)
    == -years.sum(year => year.recovered(tower))
  claim every unit: Unit {
    effect_in(question, :combination(combination, :over_reserves(unit)), years)
      == trial.shortfall(unit, tower) - trial.shortfall(unit, [])
  }

  if years.last() is some(year) {
    effect_of_tower(question, combination, years[..years.size - 1])
    rules.amounts_add_up(year, tower)
  }
}

proof fn path_has_stake(tree: TowerTree, path: [Int], tower: [Stake], depth: Int) {
  require is_path(path, tower, tree.towers), 0 <= depth < path.size

  spec node = path[depth]
  claim 0 <= node < tree.nodes.size and tree.stakes.get(tree.nodes[node].rank) == tower[depth]
  claim tree.base_of(node) == tower[..depth] and tree.towers[node] == tower[..depth + 1]
}
