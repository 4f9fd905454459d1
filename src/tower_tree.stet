// Arranges the combinations so that they can share their work.
//
// A combination is a tower of stakes, from the lowest to the highest. Towers that start with the
// same stakes share a path in a tree, whose root is no cover at all. Each node adds one stake.
import ./combination { Combination, is_bought, is_stacked }
import ./layer { Layer }
import ./stake { Stake, is_in_order }

// `rank` is its stake's place in the tree's `stakes`, and `depth` counts the nodes above it. Its
// descendants follow it, up to `end`. Its siblings with higher ranks follow those.
pub data Node { rank: Size, depth: Size, end: Size = 0, siblings_end: Size = 0 }

// `layers` are in order of where they start, and `positions` says where each was among the quotes.
// `stakes` has each one that a combination buys, once and in order of where they start, and
// `layer_ranks` says where their layers are in `layers`.
//
// `paths` has the nodes of each combination. `towers` has the stakes from the root to each node.
pub type TowerTree {
  pub readonly layers: List<Layer>,
  pub readonly positions: List<Int>,
  pub readonly stakes: List<Stake>,
  pub readonly layer_ranks: List<Int>,
  pub readonly paths: List<List<Int>>,
  pub readonly nodes: List<Node>,
  pub readonly towers: ProofOnly<List<List<Stake>>>,
}
  claim is_by_start(@layers) and is_in_order(@stakes)
  claim @layer_ranks.size == @stakes.size
    and every rank, stake in @stakes { @layers.get(@layer_ranks[rank]) == stake.layer }
  claim are_towers(@nodes, @towers, @stakes)
  claim every at in 0..@nodes.size { has_ends(@nodes, @stakes, at) }

spec fn is_by_start(layers: [Layer]) -> Bool {
  every j in 0..layers.size {
    every i in 0..j { layers[i].from <= layers[j].from }
  }
}

// Each node's tower is some of the one before it, with the node's stake on top.
spec fn are_towers(nodes: [Node], towers: [List<Stake>], stakes: [Stake]) -> Bool {
  towers.size == nodes.size
    and (every at, node in nodes {
      node.rank < stakes.size
        and towers[at].size == node.depth + 1
        and towers[at][node.depth] == stakes[node.rank]
        and is_stacked(towers[at])
    })
    and (nodes.size == 0 or nodes[0].depth == 0)
    and every at in 1..nodes.size { towers[at][..nodes[at].depth].is_prefix_of(towers[at - 1]) }
}

pub spec fn Node.start(self, stakes: [Stake]) -> Int {
  if @rank < stakes.size { stakes[@rank].layer.from.units } else { 0 }
}

// A jump to `end` only passes over the node's descendants, and one to `siblings_end` only over
// stakes that start no lower. Neither lands deeper in the tree.
spec fn has_ends(nodes: [Node], stakes: [Stake], at: Int) -> Bool {
  require 0 <= at < nodes.size

  node = nodes[at]
  at < node.end <= nodes.size
    and (every later in at + 1..node.end { nodes[later].depth > node.depth })
    and (node.end == nodes.size or nodes[node.end].depth <= node.depth)
    and at < node.siblings_end <= nodes.size
    and (every later in at..node.siblings_end {
      nodes[later].depth >= node.depth and nodes[later].start(stakes) >= node.start(stakes)
    })
    and (node.siblings_end == nodes.size or nodes[node.siblings_end].depth <= node.depth)
}

// The nodes on `path` add these stakes, one at a time.
pub spec fn is_path(path: [Int], stakes: [Stake], towers: [List<Stake>]) -> Bool {
  path.size == stakes.size and every depth, node in path {
    0 <= node < towers.size and towers[node] == stakes[..depth + 1]
  }
}

pub spec fn TowerTree.is_for(self, quotes: [Layer], combinations: [Combination]) -> Bool {
  @layers.size == quotes.size
    and @positions.size == quotes.size
    and (every rank, position in @positions {
      0 <= position < quotes.size and @layers[rank] == quotes[position]
    })
    and (every position in 0..quotes.size { @positions.has(position) })
    and (every stake: Stake { @stakes.has(stake) == is_bought(stake, combinations) })
    and @paths.size == combinations.size
    and every i, path in @paths { is_path(path, combinations[i].stakes, @towers) }
}

// Every layer of a combination has to be one of `quotes`.
pub fn TowerTree.new(quotes: [Layer], combinations: [Combination]) -> TowerTree {
  claim result.is_for(quotes, combinations)

  positions = quotes.sorted_indexes((a, b) => a.from < b.from)
  layers = positions.map(position => quotes[position])
  stakes = stakes_of(combinations)
  layer_ranks = layer_ranks_of(stakes, layers)
  all_ranks = ranks_of(combinations, stakes)

  // In sorted order, each tower shares as much as it can with the one before.
  var branch = Branch {}, paths = List.filled(all_ranks.size, List<Int>())
  order = all_ranks.sorted_indexes((a, b) => a < b)
  for n, i in order {
    invariant branch.is_sound(stakes) and paths.size == combinations.size
    invariant every done in order[..n] {
      is_path(paths[done], combinations[done].stakes, branch.towers)
    }

    branch.grow_to(all_ranks[i], proof_only(combinations[i].stakes), proof_only(stakes))
    paths[i] = branch.path
  }

  Branch { nodes, towers, .. } = take branch
  TowerTree {
    layers,
    positions,
    stakes,
    layer_ranks,
    paths,
    nodes: with_ends(nodes, towers, proof_only(stakes)),
    towers,
  }
}

fn stakes_of(combinations: [Combination]) -> List<Stake> {
  claim is_in_order(result)
  claim every stake: Stake { result.has(stake) == is_bought(stake, combinations) }

  var bought = Set<Stake>()
  for n, combination in combinations {
    invariant every stake: Stake { bought.has(stake) == is_bought(stake, combinations[..n]) }

    bought.extend(combination.stakes)
  }

  bought.keys().sorted_by(stake => stake.layer.from)
}

fn layer_ranks_of(stakes: [Stake], layers: [Layer]) -> List<Int> {
  claim result.size == stakes.size
  claim every i, stake in stakes { layers.get(result[i]) == stake.layer }

  ranks = ranks_by_item(layers)
  stakes.map(stake => ranks.get(stake.layer) else panic("a layer has no quote"))
}

spec fn are_ranks(ranks: [Int], tower: [Stake], stakes: [Stake]) -> Bool {
  ranks.size == tower.size
    and every i, rank in ranks { 0 <= rank < stakes.size and stakes[rank] == tower[i] }
}

// Returns where each combination's stakes are among `stakes`.
fn ranks_of(combinations: [Combination], stakes: [Stake]) -> List<List<Int>> {
  claim result.size == combinations.size
  claim every i, ranks in result { are_ranks(ranks, combinations[i].stakes, stakes) }

  ranks = ranks_by_item(stakes)
  combinations.map(combination => {
    combination.stakes.map(stake => ranks.get(stake) else panic("every stake is listed"))
  })
}

fn ranks_by_item<T: Key + Copy>(items: [T]) -> Map<T, Int> {
  claim every item, rank in result { 0 <= rank < items.size and items[rank] == item }

  var ranks = Map<T, Int>()
  for rank, item in items { ranks[item] = rank }

  ranks
}

// The tree as it's built. `path` has the nodes of `tower`, which was the last to be added.
type Branch {
  nodes: List<Node> = [],
  path: List<Int> = [],
  towers: ProofOnly<List<List<Stake>>> = proof_only([]),
  tower: ProofOnly<List<Stake>> = proof_only([]),
}

spec fn Branch.is_sound(self, stakes: [Stake]) -> Bool {
  are_towers(@nodes, @towers, stakes)
    and is_path(@path, @tower, @towers)
    and (@tower.size == 0 or (@towers.size > 0 and @tower.is_prefix_of(@towers[@towers.size - 1])))
}

fn Branch.grow_to(
  edit self,
  ranks: [Int],
  tower: ProofOnly<List<Stake>>,
  stakes: ProofOnly<List<Stake>>,
) {
  proved require @is_sound(stakes), are_ranks(ranks, tower, stakes), is_stacked(tower)
  claim @is_sound(stakes) and @tower == tower and (old @towers).is_prefix_of(@towers)

  shared = @path.map(node => Int(@nodes[node].rank)).common_prefix(ranks).size
  prove every depth in 0..shared {
    @nodes[@path[depth]].depth == depth
      and @nodes[@path[depth]].rank == ranks[depth]
      and @tower[depth] == tower[depth]
  }

  @path.truncate(shared)
  @tower = proof_only(tower[..shared])
  for depth in shared..ranks.size {
    invariant @is_sound(stakes) and @tower == tower[..depth] and (old @towers).is_prefix_of(@towers)

    proof combination.lower_part_is_stacked(tower, depth + 1)
    @path.push(@nodes.size)
    @nodes.push(Node { rank: ranks[depth], depth })
    @tower = proof_only(tower[..depth + 1])
    @towers = proof_only(@towers + [@tower])
  }
}

// Sets each node's `end` and `siblings_end` from those of the nodes after it.
fn with_ends(
  take nodes: List<Node>,
  towers: ProofOnly<List<List<Stake>>>,
  stakes: ProofOnly<List<Stake>>,
) -> List<Node> {
  proved require are_towers(nodes, towers, stakes), is_in_order(stakes)
  claim are_towers(result, towers, stakes)
    and every at in 0..result.size { has_ends(result, stakes, at) }

  for at in reverse 0..nodes.size {
    invariant are_towers(nodes, towers, stakes)
      and every later in at..nodes.size { has_ends(nodes, stakes, later) }

    node = copy nodes[at]
    var end = at + 1
    while end < nodes.size and nodes[end].depth > node.depth {
      invariant at < end <= nodes.size
        and every later in at + 1..end { nodes[later].depth > node.depth }

      end = nodes[end].end
    }

    prove every later in at + 1..end { nodes[later].start(stakes) >= node.start(stakes) } by {
      stays_on_branch(nodes, towers, stakes, at, later, node.depth + 1)
      prove towers[later][node.depth] == stakes[node.rank]
    }

    has_higher_sibling =
      end < nodes.size and nodes[end].depth == node.depth and nodes[end].rank >= node.rank
    siblings_end = if has_higher_sibling { nodes[end].siblings_end } else { end }
    nodes[at] = Node { ..node, end, siblings_end }
  }

  nodes
}

// Towers keep their lowest `depth` stakes until a node is less deep than that.
proof fn stays_on_branch(
  nodes: [Node],
  towers: [List<Stake>],
  stakes: [Stake],
  first: Int,
  last: Int,
  depth: Int,
) {
  require are_towers(nodes, towers, stakes), 0 <= first <= last < nodes.size
  require 0 <= depth <= towers[first].size,
    every at in first + 1..last + 1 { nodes[at].depth >= depth }
  decreases last
  claim towers[first][..depth].is_prefix_of(towers[last])

  if last > first {
    stays_on_branch(nodes, towers, stakes, first, last - 1, depth)
  }
}

// The stakes below a node's own.
pub spec fn TowerTree.base_of(self, at: Int) -> [Stake] {
  require 0 <= at < @nodes.size

  @towers[at][..@nodes[at].depth]
}

// The next node, and the one at `end`, stand on some of this node's tower. Its descendants stand on
// all of it.
pub proof fn next_nodes_stand_on(tree: TowerTree, at: Int) {
  require 0 <= at < tree.nodes.size

  spec end = tree.nodes[at].end
  claim at < end <= tree.nodes.size
  claim at + 1 == tree.nodes.size or tree.base_of(at + 1).is_prefix_of(tree.towers[at])
  claim end == tree.nodes.size or tree.base_of(end).is_prefix_of(tree.towers[at])
  claim every later in at + 1..end { tree.towers[at].is_prefix_of(tree.base_of(later)) }

  if end < tree.nodes.size {
    stays_on_branch(tree.nodes, tree.towers, tree.stakes, at, end, tree.nodes[end].depth)
  }
}

// A jump past a node's siblings passes over no lower stake, and lands on some of what it stands on.
pub proof fn siblings_are_higher(tree: TowerTree, at: Int) {
  require 0 <= at < tree.nodes.size

  spec end = tree.nodes[at].siblings_end
  claim at < end <= tree.nodes.size
  claim every later in at..end {
    tree.nodes[later].start(tree.stakes) >= tree.nodes[at].start(tree.stakes)
  }

  claim end == tree.nodes.size or tree.base_of(end).is_prefix_of(tree.base_of(at))

  if end < tree.nodes.size {
    stays_on_branch(tree.nodes, tree.towers, tree.stakes, at, end, tree.nodes[end].depth)
  }
}
