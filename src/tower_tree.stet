// Works out how far each combination leaves years over the reserves.
//
// A combination is a tower of layers, from the lowest to the highest. Towers that start with the
// same layers share a path in a tree, whose root is no cover at all. Each node adds one layer, and
// records what that saves. Floods seldom reach the high layers, which then save nothing, so most of
// the tree is skipped.
import cpu/simd512
import ./combination { Combination }
import ./grid { Lanes, lane_count }
import ./layer { Layer }
import ./money { Amount }
import ./tally { Excess }

// `rank` is its layer's place in the tree's `layers`, and `depth` counts the nodes above it. Its
// descendants follow it, up to `end`. Its siblings with higher ranks follow those.
type Node { rank: Size, depth: Size, end: Size = 0, siblings_end: Size = 0 }

// `layers` are in order of where they start, and `positions` says where each was among the quotes.
// `paths` has the nodes of each combination.
pub type TowerTree {
  pub readonly layers: List<Layer>,
  pub readonly positions: List<Int>,
  pub readonly paths: List<List<Int>>,
  nodes: List<Node>,
}

// How many lanes are over the reserves, and by how many cents in all.
type Shortfall { years: Int, cents: Int }

// How far each lane is over the reserves, under the layers down to some node. It's negative for a
// year that's within them.
type Level { gaps: Lanes, shortfall: Shortfall }

// What each node's layer has taken off the shortfall that its parent leaves. `levels` is only
// scratch space.
pub type Savings { of_node: List<Excess>, levels: List<Level> }

// Every layer of a combination has to be one of `quotes`.
pub fn TowerTree.new(quotes: [Layer], combinations: [Combination]) -> TowerTree {
  positions = quotes.sorted_indexes((a, b) => a.from < b.from)
  var ranks = Map<Layer, Int>()
  for rank, position in positions { ranks[quotes[position]] = rank }
  towers = combinations.map(combination => {
    combination.layers.map(layer => ranks.get(layer) else panic("a layer has no quote"))
  })

  // In sorted order, each tower shares as much as it can with the one before.
  var nodes = List<Node>(), paths = List.filled(towers.size, List<Int>()), path = List<Int>()
  for i in towers.sorted_indexes((a, b) => a < b) {
    tower = towers[i]
    path.truncate(path.map(node => Int(nodes[node].rank)).common_prefix(tower).size)
    for depth in path.size..tower.size {
      path.push(nodes.size)
      nodes.push(Node { rank: tower[depth], depth })
    }

    for node in path { nodes[node].end = nodes.size }
    paths[i] = path
  }

  for nodes_down in paths {
    var parent_end = nodes.size
    for node in nodes_down {
      nodes[node].siblings_end = parent_end
      parent_end = nodes[node].end
    }
  }

  TowerTree { layers: positions.map(position => quotes[position]), positions, paths, nodes }
}

pub fn TowerTree.rank_at(self, node: Int) -> Size { @nodes[node].rank }

pub fn Savings.new(tree: TowerTree) -> Savings {
  depth = tree.paths.map(path => path.size).max() else 0
  level = Level { gaps: [0; lane_count], shortfall: Shortfall { years: 0, cents: 0 } }
  Savings {
    of_node: List.filled(tree.nodes.size, Excess {}),
    levels: List.filled(depth + 1, level),
  }
}

// Adds the years of a grid, given its `losses`. `payouts` has what the tree's first layers pay in
// them, and the other layers have to pay nothing.
pub simd fn Savings.add(
  edit self,
  tree: TowerTree,
  losses: [Int],
  reserves: Amount,
  payouts: [Lanes],
) {
  require losses.size <= lane_count

  simd512.enable()
  uncovered = tally.excess_over(losses, reserves.units)
  if uncovered.years == 0 { return }
  @levels[0].shortfall = Shortfall { years: uncovered.years, cents: Int(uncovered.cents) }
  @levels[0].gaps.fill(0)
  for lane, loss in losses { @levels[0].gaps[lane] = loss - reserves.units }

  var at = 0
  while at < tree.nodes.size {
    node = tree.nodes[at]
    if node.rank >= payouts.size {
      at = node.siblings_end
      continue
    }

    before = @levels[node.depth].shortfall
    after = @levels[node.depth + 1].set(@levels[node.depth].gaps, payouts[node.rank])
    @of_node[at].add(Excess {
      years: before.years - after.years,
      cents: before.cents - after.cents,
    })

    // Once every year is within the reserves, more layers have nothing to save.
    at = if after.years == 0 { node.end } else { at + 1 }
  }
}

// Returns the shortfall that's left under the layers on `path`.
pub fn Savings.left_of(self, uncovered: Excess, path: [Int]) -> Excess {
  Excess {
    years: uncovered.years - path.sum(node => @of_node[node].years),
    cents: uncovered.cents - path.sum(node => @of_node[node].cents),
  }
}

// Nothing wraps, as a tower never pays more than the loss, and a grid's losses add up to an Amount.
inline fn Level.set(edit self, gaps: Lanes, payouts: Lanes) -> Shortfall {
  var years = 0, cents = 0
  for lane in 0..lane_count {
    gap = gaps[lane] -% payouts[lane]
    @gaps[lane] = gap
    years += Int(gap > 0)
    cents = cents +% max(gap, 0)
  }

  @shortfall = Shortfall { years, cents }
  @shortfall
}
