// Works out how far each combination leaves years over the reserves.
//
// A combination is a tower of layers, from the lowest to the highest. Towers that start with the
// same layers share a path in a tree, whose root is no cover at all. Each node adds one layer, and
// records what that saves. Floods seldom reach the high layers, which then save nothing, so most of
// the tree is skipped.
import cpu/simd512
import ./combination { Combination, is_stacked }
import ./grid { Lanes, lane_count }
import ./layer { Layer }
import ./money { Amount }
import ./rules
import ./tally { Excess }

// `rank` is its layer's place in the tree's `layers`, and `depth` counts the nodes above it. Its
// descendants follow it, up to `end`. Its siblings with higher ranks follow those.
pub data Node { rank: Size, depth: Size, end: Size = 0, siblings_end: Size = 0 }

// `layers` are in order of where they start, and `positions` says where each was among the quotes.
// `paths` has the nodes of each combination. `towers` has the layers from the root to each node.
pub type TowerTree {
  pub readonly layers: List<Layer>,
  pub readonly positions: List<Int>,
  pub readonly paths: List<List<Int>>,
  pub readonly nodes: List<Node>,
  pub readonly towers: ProofOnly<List<List<Layer>>>,
}
  claim is_by_start(@layers)
  claim are_towers(@nodes, @towers, @layers)
  claim every at in 0..@nodes.size { has_ends(@nodes, at) }

spec fn is_by_start(layers: [Layer]) -> Bool {
  every j in 0..layers.size {
    every i in 0..j { layers[i].from <= layers[j].from }
  }
}

// Each node's tower is some of the one before it, with the node's layer on top.
spec fn are_towers(nodes: [Node], towers: [List<Layer>], layers: [Layer]) -> Bool {
  towers.size == nodes.size
    and (every at, node in nodes {
      node.rank < layers.size
        and towers[at].size == node.depth + 1
        and towers[at][node.depth] == layers[node.rank]
        and is_stacked(towers[at])
    })
    and (nodes.size == 0 or nodes[0].depth == 0)
    and every at in 1..nodes.size { towers[at][..nodes[at].depth].is_prefix_of(towers[at - 1]) }
}

// A jump to `end` only passes over the node's descendants, and one to `siblings_end` only over
// layers that start no lower. Neither lands deeper in the tree.
spec fn has_ends(nodes: [Node], at: Int) -> Bool {
  require 0 <= at < nodes.size

  node = nodes[at]
  at < node.end <= nodes.size
    and (every later in at + 1..node.end { nodes[later].depth > node.depth })
    and (node.end == nodes.size or nodes[node.end].depth <= node.depth)
    and at < node.siblings_end <= nodes.size
    and (every later in at..node.siblings_end {
      nodes[later].depth >= node.depth and nodes[later].rank >= node.rank
    })
    and (node.siblings_end == nodes.size or nodes[node.siblings_end].depth <= node.depth)
}

// The nodes on `path` add these layers, one at a time.
pub spec fn is_path(path: [Int], layers: [Layer], towers: [List<Layer>]) -> Bool {
  path.size == layers.size and every depth, node in path {
    0 <= node < towers.size and towers[node] == layers[..depth + 1]
  }
}

pub spec fn TowerTree.is_for(self, quotes: [Layer], combinations: [Combination]) -> Bool {
  @layers.size == quotes.size
    and @positions.size == quotes.size
    and (every rank, position in @positions {
      0 <= position < quotes.size and @layers[rank] == quotes[position]
    })
    and (every position in 0..quotes.size { @positions.has(position) })
    and @paths.size == combinations.size
    and every i, path in @paths { is_path(path, combinations[i].layers, @towers) }
}

// How many lanes are over the reserves, and by how many cents in all.
type Shortfall { years: Int = 0, cents: Int = 0 }

// What's known of a node on the way to the present one. `rank` is the node's. If `least_gap` is
// above 0, no year's gap is less. Otherwise it says nothing.
type Level { rank: Size = 0, shortfall: Shortfall = Shortfall {}, least_gap: Int = 0 }

// The most that a layer pays in one lane, and what it pays in all.
type Paid { most: Int, cents: Int }

// `of_node` has what each node's layer has taken off the shortfall that its parent leaves. The rest
// is only scratch space. `levels` and `gaps` have an item for the root and for each depth below it.
// A lane's gap is how far it's over the reserves, and is negative if it's within them.
pub type Savings {
  of_node: List<Excess>,
  levels: List<Level>,
  gaps: List<Lanes>,
  paid: List<Paid> = [],
}

// Every layer of a combination has to be one of `quotes`.
pub fn TowerTree.new(quotes: [Layer], combinations: [Combination]) -> TowerTree {
  claim result.is_for(quotes, combinations)

  positions = quotes.sorted_indexes((a, b) => a.from < b.from)
  layers = positions.map(position => quotes[position])
  prove is_by_start(layers)
  all_ranks = ranks_of(combinations, layers)

  // In sorted order, each tower shares as much as it can with the one before.
  var branch = Branch {}, paths = List.filled(all_ranks.size, List<Int>())
  order = all_ranks.sorted_indexes((a, b) => a < b)
  for n, i in order {
    invariant branch.is_sound(layers) and paths.size == combinations.size
    invariant every done in order[..n] {
      is_path(paths[done], combinations[done].layers, branch.towers)
    }

    branch.grow_to(all_ranks[i], proof_only(combinations[i].layers), proof_only(layers))
    paths[i] = branch.path
  }

  prove every i in 0..paths.size {
    order.has(i) and is_path(paths[i], combinations[i].layers, branch.towers)
  }

  Branch { nodes, towers, .. } = take branch
  TowerTree {
    layers,
    positions,
    paths,
    nodes: with_ends(nodes, towers, proof_only(layers)),
    towers,
  }
}

spec fn are_ranks(ranks: [Int], tower: [Layer], layers: [Layer]) -> Bool {
  ranks.size == tower.size
    and every i, rank in ranks { 0 <= rank < layers.size and layers[rank] == tower[i] }
}

// Returns where each combination's layers are among `layers`.
fn ranks_of(combinations: [Combination], layers: [Layer]) -> List<List<Int>> {
  claim result.size == combinations.size
  claim every i, ranks in result { are_ranks(ranks, combinations[i].layers, layers) }

  var ranks = Map<Layer, Int>()
  for rank, layer in layers {
    invariant every key, value in ranks { 0 <= value < layers.size and layers[value] == key }

    ranks[layer] = rank
  }

  combinations.map(combination => {
    combination.layers.map(layer => ranks.get(layer) else panic("a layer has no quote"))
  })
}

// The tree as it's built. `path` has the nodes of `tower`, which was the last to be added.
type Branch {
  nodes: List<Node> = [],
  path: List<Int> = [],
  towers: ProofOnly<List<List<Layer>>> = proof_only([]),
  tower: ProofOnly<List<Layer>> = proof_only([]),
}

spec fn Branch.is_sound(self, layers: [Layer]) -> Bool {
  are_towers(@nodes, @towers, layers)
    and is_path(@path, @tower, @towers)
    and (@tower.size == 0 or (@towers.size > 0 and @tower.is_prefix_of(@towers[@towers.size - 1])))
}

fn Branch.grow_to(
  edit self,
  ranks: [Int],
  tower: ProofOnly<List<Layer>>,
  layers: ProofOnly<List<Layer>>,
) {
  proved require @is_sound(layers), are_ranks(ranks, tower, layers), is_stacked(tower)
  claim @is_sound(layers) and @tower == tower and (old @towers).is_prefix_of(@towers)

  shared = @path.map(node => Int(@nodes[node].rank)).common_prefix(ranks).size
  prove every depth in 0..shared {
    @nodes[@path[depth]].depth == depth
      and @nodes[@path[depth]].rank == ranks[depth]
      and @tower[depth] == tower[depth]
  }

  prove @tower[..shared] == tower[..shared]
  @path.truncate(shared)
  @tower = proof_only(tower[..shared])
  for depth in shared..ranks.size {
    invariant @is_sound(layers) and @tower == tower[..depth] and (old @towers).is_prefix_of(@towers)

    @path.push(@nodes.size)
    @nodes.push(Node { rank: ranks[depth], depth })
    @tower = proof_only(tower[..depth + 1])
    @towers = proof_only(@towers + [@tower])
  }
}

// Sets each node's `end` and `siblings_end` from those of the nodes after it.
fn with_ends(
  take nodes: List<Node>,
  towers: ProofOnly<List<List<Layer>>>,
  layers: ProofOnly<List<Layer>>,
) -> List<Node> {
  proved require are_towers(nodes, towers, layers), is_by_start(layers)
  claim are_towers(result, towers, layers) and every at in 0..result.size { has_ends(result, at) }

  for at in reverse 0..nodes.size {
    invariant are_towers(nodes, towers, layers)
      and every later in at..nodes.size { has_ends(nodes, later) }

    node = copy nodes[at]
    var end = at + 1
    while end < nodes.size and nodes[end].depth > node.depth {
      invariant at < end <= nodes.size
        and every later in at + 1..end { nodes[later].depth > node.depth }

      prove has_ends(nodes, end)
      end = nodes[end].end
    }

    prove every later in at + 1..end { nodes[later].rank >= node.rank } by {
      stays_on_branch(nodes, towers, layers, at, later, node.depth + 1)
      rules.stack_is_apart(towers[later])
      prove towers[later][node.depth] == layers[node.rank]
    }

    has_higher_sibling =
      end < nodes.size and nodes[end].depth == node.depth and nodes[end].rank >= node.rank
    siblings_end = if has_higher_sibling { nodes[end].siblings_end } else { end }
    prove end == nodes.size or has_ends(nodes, end)
    spec before = nodes
    nodes[at] = Node { ..node, end, siblings_end }
    prove every later in at + 1..nodes.size { has_ends(before, later) and has_ends(nodes, later) }
    prove has_ends(nodes, at)
  }

  nodes
}

// Towers keep their lowest `depth` layers until a node is less deep than that.
proof fn stays_on_branch(
  nodes: [Node],
  towers: [List<Layer>],
  layers: [Layer],
  first: Int,
  last: Int,
  depth: Int,
) {
  require are_towers(nodes, towers, layers), 0 <= first <= last < nodes.size
  require 0 <= depth <= towers[first].size,
    every at in first + 1..last + 1 { nodes[at].depth >= depth }
  decreases last
  claim towers[first][..depth].is_prefix_of(towers[last])

  if last > first {
    stays_on_branch(nodes, towers, layers, first, last - 1, depth)
  }
}

pub fn TowerTree.rank_at(self, node: Int) -> Size { @nodes[node].rank }

pub fn Savings.new(tree: TowerTree) -> Savings {
  depth = tree.paths.map(path => path.size).max() else 0
  Savings {
    of_node: List.filled(tree.nodes.size, Excess {}),
    levels: List.filled(depth + 1, Level {}),
    gaps: List.filled(depth + 1, [0; lane_count]),
  }
}

// Adds the years of a grid, given its `losses`. `payouts` has what the tree's first layers pay in
// them, and the other layers have to pay nothing.
pub simd fn Savings.add(
  edit self,
  tree: TowerTree,
  losses: [Int],
  reserves: Amount,
  payouts: [Lanes],
) {
  require losses.size <= lane_count

  simd512.enable()
  uncovered = tally.excess_over(losses, reserves.units)
  if uncovered.years == 0 { return }
  @gaps[0].fill(0)
  var least_gap = Int.max_value()
  for lane, loss in losses {
    @gaps[0][lane] = loss - reserves.units
    least_gap = min(least_gap, loss - reserves.units)
  }

  @levels[0] = Level {
    shortfall: Shortfall { years: uncovered.years, cents: Int(uncovered.cents) },
    least_gap,
  }

  @paid.clear()
  for lanes in payouts { @paid.push(paid_in(lanes)) }

  // The gaps are only worked out when they're needed. Those down to `known_depth` are up to date.
  var at = 0, known_depth = 0
  while at < tree.nodes.size {
    node = tree.nodes[at]
    if node.rank >= payouts.size {
      at = node.siblings_end
      continue
    }

    (parent, paid) = (@levels[node.depth], @paid[node.rank])
    known_depth = min(known_depth, node.depth)
    var level = Level { rank: node.rank }
    if parent.least_gap > paid.most {
      // Every year stays over the reserves, so all that the layer pays is saved.
      level.least_gap = parent.least_gap - paid.most
      level.shortfall = Shortfall { ..parent.shortfall, cents: parent.shortfall.cents - paid.cents }
    } else {
      for depth in known_depth..node.depth {
        _ = subtract(edit @gaps[depth + 1], @gaps[depth], payouts[@levels[depth + 1].rank])
      }

      level.shortfall = subtract(edit @gaps[node.depth + 1], @gaps[node.depth], payouts[node.rank])
      known_depth = node.depth + 1
    }

    @levels[node.depth + 1] = level
    @of_node[at].add(Excess {
      years: parent.shortfall.years - level.shortfall.years,
      cents: parent.shortfall.cents - level.shortfall.cents,
    })

    // Once every year is within the reserves, more layers have nothing to save.
    at = if level.shortfall.years == 0 { node.end } else { at + 1 }
  }
}

// Returns the shortfall that's left under the layers on `path`.
pub fn Savings.left_of(self, uncovered: Excess, path: [Int]) -> Excess {
  Excess {
    years: uncovered.years - path.sum(node => @of_node[node].years),
    cents: uncovered.cents - path.sum(node => @of_node[node].cents),
  }
}

// This can't wrap, as a grid's losses add up to an Amount.
inline fn paid_in(payouts: Lanes) -> Paid {
  var most = 0, cents = 0
  for payout in payouts { (most, cents) = (max(most, payout), cents +% payout) }
  Paid { most, cents }
}

// Nothing wraps, as a tower never pays more than the loss, and a grid's losses add up to an Amount.
inline fn subtract(edit left: Lanes, gaps: Lanes, payouts: Lanes) -> Shortfall {
  var years = 0, cents = 0
  for lane in 0..lane_count {
    gap = gaps[lane] -% payouts[lane]
    left[lane] = gap
    years += Int(gap > 0)
    cents = cents +% if gap > 0 { gap } else { 0 }
  }

  Shortfall { years, cents }
}
