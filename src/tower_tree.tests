import ./money { Amount }
import ./samples { all_offered }

fn band(name: Str, from: Amount) -> Layer {
  Layer { name, from, to: from + 10, yearly_cap: 10, premium: 1 }
}

test "towers that start alike share their nodes" {
  (a, b, c) = (band("a", 0), band("b", 10), band("c", 20))
  towers: List<List<Layer>> = [[b, c], [a, c], [], [a, b, c], [a], [c, a]]
  tree = TowerTree([c, a, b], towers.map(layers => samples.buying("x", layers)))
  expect tree.layers == [a, b, c] and tree.positions == [1, 2, 0]
  expect tree.paths == [[4, 5], [0, 3], [], [0, 1, 2], [0], [0, 3]]
  expect tree.nodes.map(node => (node.rank, node.depth, node.end, node.siblings_end))
    == [(0, 0, 4, 6), (1, 1, 3, 4), (2, 2, 3, 3), (2, 1, 4, 4), (1, 0, 6, 6), (2, 1, 6, 6)]
}

test "each share of a layer is a stake of its own, and a layer that nobody buys has none" {
  (a, b, c) = (band("a", 0), band("b", 10), band("c", 20))
  half = Stake { layer: b, share: 50 }
  towers: List<List<Stake>> = [[half, all_offered(c)], [all_offered(b), all_offered(c)], [half]]
  tree = TowerTree([a, b, c], towers.map(stakes => Combination("x", stakes)))
  expect tree.stakes == [half, all_offered(b), all_offered(c)] and tree.layer_ranks == [1, 1, 2]
  expect tree.paths == [[0, 1], [2, 3], [0]]
}
