// Arranges the combinations so that they can share their work.
//
// A combination is a tower of layers, from the lowest to the highest. Towers that start with the
// same layers share a path in a tree, whose root is no cover at all. Each node adds one layer.
import ./combination { Combination, is_stacked }
import ./layer { Layer }
import ./rules

// `rank` is its layer's place in the tree's `layers`, and `depth` counts the nodes above it. Its
// descendants follow it, up to `end`. Its siblings with higher ranks follow those.
pub data Node { rank: Size, depth: Size, end: Size = 0, siblings_end: Size = 0 }

// `layers` are in order of where they start, and `positions` says where each was among the quotes.
// `paths` has the nodes of each combination. `towers` has the layers from the root to each node.
pub type TowerTree {
  pub readonly layers: List<Layer>,
  pub readonly positions: List<Int>,
  pub readonly paths: List<List<Int>>,
  pub readonly nodes: List<Node>,
  pub readonly towers: ProofOnly<List<List<Layer>>>,
}
  claim is_by_start(@layers)
  claim are_towers(@nodes, @towers, @layers)
  claim every at in 0..@nodes.size { has_ends(@nodes, at) }

spec fn is_by_start(layers: [Layer]) -> Bool {
  every j in 0..layers.size {
    every i in 0..j { layers[i].from <= layers[j].from }
  }
}

// Each node's tower is some of the one before it, with the node's layer on top.
spec fn are_towers(nodes: [Node], towers: [List<Layer>], layers: [Layer]) -> Bool {
  towers.size == nodes.size
    and (every at, node in nodes {
      node.rank < layers.size
        and towers[at].size == node.depth + 1
        and towers[at][node.depth] == layers[node.rank]
        and is_stacked(towers[at])
    })
    and (nodes.size == 0 or nodes[0].depth == 0)
    and every at in 1..nodes.size { towers[at][..nodes[at].depth].is_prefix_of(towers[at - 1]) }
}

// A jump to `end` only passes over the node's descendants, and one to `siblings_end` only over
// layers that start no lower. Neither lands deeper in the tree.
spec fn has_ends(nodes: [Node], at: Int) -> Bool {
  require 0 <= at < nodes.size

  node = nodes[at]
  at < node.end <= nodes.size
    and (every later in at + 1..node.end { nodes[later].depth > node.depth })
    and (node.end == nodes.size or nodes[node.end].depth <= node.depth)
    and at < node.siblings_end <= nodes.size
    and (every later in at..node.siblings_end {
      nodes[later].depth >= node.depth and nodes[later].rank >= node.rank
    })
    and (node.siblings_end == nodes.size or nodes[node.siblings_end].depth <= node.depth)
}

// The nodes on `path` add these layers, one at a time.
pub spec fn is_path(path: [Int], layers: [Layer], towers: [List<Layer>]) -> Bool {
  path.size == layers.size and every depth, node in path {
    0 <= node < towers.size and towers[node] == layers[..depth + 1]
  }
}

pub spec fn TowerTree.is_for(self, quotes: [Layer], combinations: [Combination]) -> Bool {
  @layers.size == quotes.size
    and @positions.size == quotes.size
    and (every rank, position in @positions {
      0 <= position < quotes.size and @layers[rank] == quotes[position]
    })
    and (every position in 0..quotes.size { @positions.has(position) })
    and @paths.size == combinations.size
    and every i, path in @paths { is_path(path, combinations[i].layers, @towers) }
}

// Every layer of a combination has to be one of `quotes`.
pub fn TowerTree.new(quotes: [Layer], combinations: [Combination]) -> TowerTree {
  claim result.is_for(quotes, combinations)

  positions = quotes.sorted_indexes((a, b) => a.from < b.from)
  layers = positions.map(position => quotes[position])
  all_ranks = ranks_of(combinations, layers)

  // In sorted order, each tower shares as much as it can with the one before.
  var branch = Branch {}, paths = List.filled(all_ranks.size, List<Int>())
  order = all_ranks.sorted_indexes((a, b) => a < b)
  for n, i in order {
    invariant branch.is_sound(layers) and paths.size == combinations.size
    invariant every done in order[..n] {
      is_path(paths[done], combinations[done].layers, branch.towers)
    }

    branch.grow_to(all_ranks[i], proof_only(combinations[i].layers), proof_only(layers))
    paths[i] = branch.path
  }

  Branch { nodes, towers, .. } = take branch
  TowerTree {
    layers,
    positions,
    paths,
    nodes: with_ends(nodes, towers, proof_only(layers)),
    towers,
  }
}

spec fn are_ranks(ranks: [Int], tower: [Layer], layers: [Layer]) -> Bool {
  ranks.size == tower.size
    and every i, rank in ranks { 0 <= rank < layers.size and layers[rank] == tower[i] }
}

// Returns where each combination's layers are among `layers`.
fn ranks_of(combinations: [Combination], layers: [Layer]) -> List<List<Int>> {
  claim result.size == combinations.size
  claim every i, ranks in result { are_ranks(ranks, combinations[i].layers, layers) }

  var ranks = Map<Layer, Int>()
  for rank, layer in layers {
    invariant every key, value in ranks { 0 <= value < layers.size and layers[value] == key }

    ranks[layer] = rank
  }

  combinations.map(combination => {
    combination.layers.map(layer => ranks.get(layer) else panic("a layer has no quote"))
  })
}

// The tree as it's built. `path` has the nodes of `tower`, which was the last to be added.
type Branch {
  nodes: List<Node> = [],
  path: List<Int> = [],
  towers: ProofOnly<List<List<Layer>>> = proof_only([]),
  tower: ProofOnly<List<Layer>> = proof_only([]),
}

spec fn Branch.is_sound(self, layers: [Layer]) -> Bool {
  are_towers(@nodes, @towers, layers)
    and is_path(@path, @tower, @towers)
    and (@tower.size == 0 or (@towers.size > 0 and @tower.is_prefix_of(@towers[@towers.size - 1])))
}

fn Branch.grow_to(
  edit self,
  ranks: [Int],
  tower: ProofOnly<List<Layer>>,
  layers: ProofOnly<List<Layer>>,
) {
  proved require @is_sound(layers), are_ranks(ranks, tower, layers), is_stacked(tower)
  claim @is_sound(layers) and @tower == tower and (old @towers).is_prefix_of(@towers)

  shared = @path.map(node => Int(@nodes[node].rank)).common_prefix(ranks).size
  prove every depth in 0..shared {
    @nodes[@path[depth]].depth == depth
      and @nodes[@path[depth]].rank == ranks[depth]
      and @tower[depth] == tower[depth]
  }

  @path.truncate(shared)
  @tower = proof_only(tower[..shared])
  for depth in shared..ranks.size {
    invariant @is_sound(layers) and @tower == tower[..depth] and (old @towers).is_prefix_of(@towers)

    @path.push(@nodes.size)
    @nodes.push(Node { rank: ranks[depth], depth })
    @tower = proof_only(tower[..depth + 1])
    @towers = proof_only(@towers + [@tower])
  }
}

// Sets each node's `end` and `siblings_end` from those of the nodes after it.
fn with_ends(
  take nodes: List<Node>,
  towers: ProofOnly<List<List<Layer>>>,
  layers: ProofOnly<List<Layer>>,
) -> List<Node> {
  proved require are_towers(nodes, towers, layers), is_by_start(layers)
  claim are_towers(result, towers, layers) and every at in 0..result.size { has_ends(result, at) }

  for at in reverse 0..nodes.size {
    invariant are_towers(nodes, towers, layers)
      and every later in at..nodes.size { has_ends(nodes, later) }

    node = copy nodes[at]
    var end = at + 1
    while end < nodes.size and nodes[end].depth > node.depth {
      invariant at < end <= nodes.size
        and every later in at + 1..end { nodes[later].depth > node.depth }

      end = nodes[end].end
    }

    prove every later in at + 1..end { nodes[later].rank >= node.rank } by {
      stays_on_branch(nodes, towers, layers, at, later, node.depth + 1)
      rules.stack_is_apart(towers[later])
      prove towers[later][node.depth] == layers[node.rank]
    }

    has_higher_sibling =
      end < nodes.size and nodes[end].depth == node.depth and nodes[end].rank >= node.rank
    siblings_end = if has_higher_sibling { nodes[end].siblings_end } else { end }
    nodes[at] = Node { ..node, end, siblings_end }
  }

  nodes
}

// Towers keep their lowest `depth` layers until a node is less deep than that.
proof fn stays_on_branch(
  nodes: [Node],
  towers: [List<Layer>],
  layers: [Layer],
  first: Int,
  last: Int,
  depth: Int,
) {
  require are_towers(nodes, towers, layers), 0 <= first <= last < nodes.size
  require 0 <= depth <= towers[first].size,
    every at in first + 1..last + 1 { nodes[at].depth >= depth }
  decreases last
  claim towers[first][..depth].is_prefix_of(towers[last])

  if last > first {
    stays_on_branch(nodes, towers, layers, first, last - 1, depth)
  }
}

// The layers below a node's own.
pub spec fn TowerTree.base_of(self, at: Int) -> [Layer] {
  require 0 <= at < @nodes.size

  @towers[at][..@nodes[at].depth]
}

// The next node, and the one at `end`, stand on some of this node's tower. Its descendants stand on
// all of it.
pub proof fn next_nodes_stand_on(tree: TowerTree, at: Int) {
  require 0 <= at < tree.nodes.size

  spec end = tree.nodes[at].end
  claim at < end <= tree.nodes.size
  claim at + 1 == tree.nodes.size or tree.base_of(at + 1).is_prefix_of(tree.towers[at])
  claim end == tree.nodes.size or tree.base_of(end).is_prefix_of(tree.towers[at])
  claim every later in at + 1..end { tree.towers[at].is_prefix_of(tree.base_of(later)) }

  if end < tree.nodes.size {
    stays_on_branch(tree.nodes, tree.towers, tree.layers, at, end, tree.nodes[end].depth)
  }
}

// A jump past a node's siblings passes over no lower layer, and lands on some of what it stands on.
pub proof fn siblings_are_higher(tree: TowerTree, at: Int) {
  require 0 <= at < tree.nodes.size

  spec end = tree.nodes[at].siblings_end
  claim at < end <= tree.nodes.size
  claim every later in at..end { tree.nodes[later].rank >= tree.nodes[at].rank }
  claim end == tree.nodes.size or tree.base_of(end).is_prefix_of(tree.base_of(at))

  if end < tree.nodes.size {
    stays_on_branch(tree.nodes, tree.towers, tree.layers, at, end, tree.nodes[end].depth)
  }
}
