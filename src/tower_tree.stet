// Works out how far each combination leaves years over the reserves.
//
// A combination is a tower of layers, from the lowest to the highest. Towers that start with the
// same layers share a path in a tree, whose root is no cover at all. Each node adds one layer, and
// records what that saves. Floods seldom reach the high layers, which then save nothing, so most of
// the tree is skipped.
import cpu/simd512
import ./combination { Combination }
import ./grid { Lanes, lane_count }
import ./layer { Layer }
import ./money { Amount }
import ./tally { Excess }

// `rank` is its layer's place in the tree's `layers`, and `depth` counts the nodes above it. Its
// descendants follow it, up to `end`. Its siblings with higher ranks follow those.
type Node { rank: Size, depth: Size, end: Size = 0, siblings_end: Size = 0 }

// `layers` are in order of where they start, and `positions` says where each was among the quotes.
// `paths` has the nodes of each combination.
pub type TowerTree {
  pub readonly layers: List<Layer>,
  pub readonly positions: List<Int>,
  pub readonly paths: List<List<Int>>,
  nodes: List<Node>,
}

// How many lanes are over the reserves, and by how many cents in all.
type Shortfall { years: Int = 0, cents: Int = 0 }

// What's known of a node on the way to the present one. `rank` is the node's. If `least_gap` is
// above 0, no year's gap is less. Otherwise it says nothing.
type Level { rank: Size = 0, shortfall: Shortfall = Shortfall {}, least_gap: Int = 0 }

// The most that a layer pays in one lane, and what it pays in all.
type Paid { most: Int, cents: Int }

// `of_node` has what each node's layer has taken off the shortfall that its parent leaves. The rest
// is only scratch space. `levels` and `gaps` have an item for the root and for each depth below it.
// A lane's gap is how far it's over the reserves, and is negative if it's within them.
pub type Savings {
  of_node: List<Excess>,
  levels: List<Level>,
  gaps: List<Lanes>,
  paid: List<Paid> = [],
}

// Every layer of a combination has to be one of `quotes`.
pub fn TowerTree.new(quotes: [Layer], combinations: [Combination]) -> TowerTree {
  positions = quotes.sorted_indexes((a, b) => a.from < b.from)
  var ranks = Map<Layer, Int>()
  for rank, position in positions { ranks[quotes[position]] = rank }
  towers = combinations.map(combination => {
    combination.layers.map(layer => ranks.get(layer) else panic("a layer has no quote"))
  })

  // In sorted order, each tower shares as much as it can with the one before.
  var nodes = List<Node>(), paths = List.filled(towers.size, List<Int>()), path = List<Int>()
  for i in towers.sorted_indexes((a, b) => a < b) {
    tower = towers[i]
    path.truncate(path.map(node => Int(nodes[node].rank)).common_prefix(tower).size)
    for depth in path.size..tower.size {
      path.push(nodes.size)
      nodes.push(Node { rank: tower[depth], depth })
    }

    for node in path { nodes[node].end = nodes.size }
    paths[i] = path
  }

  for nodes_down in paths {
    var parent_end = nodes.size
    for node in nodes_down {
      nodes[node].siblings_end = parent_end
      parent_end = nodes[node].end
    }
  }

  TowerTree { layers: positions.map(position => quotes[position]), positions, paths, nodes }
}

pub fn TowerTree.rank_at(self, node: Int) -> Size { @nodes[node].rank }

pub fn Savings.new(tree: TowerTree) -> Savings {
  depth = tree.paths.map(path => path.size).max() else 0
  Savings {
    of_node: List.filled(tree.nodes.size, Excess {}),
    levels: List.filled(depth + 1, Level {}),
    gaps: List.filled(depth + 1, [0; lane_count]),
  }
}

// Adds the years of a grid, given its `losses`. `payouts` has what the tree's first layers pay in
// them, and the other layers have to pay nothing.
pub simd fn Savings.add(
  edit self,
  tree: TowerTree,
  losses: [Int],
  reserves: Amount,
  payouts: [Lanes],
) {
  require losses.size <= lane_count

  simd512.enable()
  uncovered = tally.excess_over(losses, reserves.units)
  if uncovered.years == 0 { return }
  @gaps[0].fill(0)
  var least_gap = Int.max_value()
  for lane, loss in losses {
    @gaps[0][lane] = loss - reserves.units
    least_gap = min(least_gap, loss - reserves.units)
  }

  @levels[0] = Level {
    shortfall: Shortfall { years: uncovered.years, cents: Int(uncovered.cents) },
    least_gap,
  }

  @paid.clear()
  for lanes in payouts { @paid.push(paid_in(lanes)) }

  // The gaps are only worked out when they're needed. Those down to `known_depth` are up to date.
  var at = 0, known_depth = 0
  while at < tree.nodes.size {
    node = tree.nodes[at]
    if node.rank >= payouts.size {
      at = node.siblings_end
      continue
    }

    (parent, paid) = (@levels[node.depth], @paid[node.rank])
    known_depth = min(known_depth, node.depth)
    var level = Level { rank: node.rank }
    if parent.least_gap > paid.most {
      // Every year stays over the reserves, so all that the layer pays is saved.
      level.least_gap = parent.least_gap - paid.most
      level.shortfall = Shortfall { ..parent.shortfall, cents: parent.shortfall.cents - paid.cents }
    } else {
      for depth in known_depth..node.depth {
        _ = subtract(edit @gaps[depth + 1], @gaps[depth], payouts[@levels[depth + 1].rank])
      }

      level.shortfall = subtract(edit @gaps[node.depth + 1], @gaps[node.depth], payouts[node.rank])
      known_depth = node.depth + 1
    }

    @levels[node.depth + 1] = level
    @of_node[at].add(Excess {
      years: parent.shortfall.years - level.shortfall.years,
      cents: parent.shortfall.cents - level.shortfall.cents,
    })

    // Once every year is within the reserves, more layers have nothing to save.
    at = if level.shortfall.years == 0 { node.end } else { at + 1 }
  }
}

// Returns the shortfall that's left under the layers on `path`.
pub fn Savings.left_of(self, uncovered: Excess, path: [Int]) -> Excess {
  Excess {
    years: uncovered.years - path.sum(node => @of_node[node].years),
    cents: uncovered.cents - path.sum(node => @of_node[node].cents),
  }
}

// This can't wrap, as a grid's losses add up to an Amount.
inline fn paid_in(payouts: Lanes) -> Paid {
  var most = 0, cents = 0
  for payout in payouts { (most, cents) = (max(most, payout), cents +% payout) }
  Paid { most, cents }
}

// Nothing wraps, as a tower never pays more than the loss, and a grid's losses add up to an Amount.
inline fn subtract(edit left: Lanes, gaps: Lanes, payouts: Lanes) -> Shortfall {
  var years = 0, cents = 0
  for lane in 0..lane_count {
    gap = gaps[lane] -% payouts[lane]
    left[lane] = gap
    years += Int(gap > 0)
    cents = cents +% if gap > 0 { gap } else { 0 }
  }

  Shortfall { years, cents }
}
