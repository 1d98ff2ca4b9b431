import canontree { Tree, centers }
import random

import ./samples { from_parents, random_tree }

test "a path has one center or two" {
  expect centers(from_parents([], :bag)) == [0]
  expect centers(from_parents([0], :bag)) == [0, 1]
  expect centers(from_parents([0, 1, 2, 3], :bag)) == [2]
  expect centers(from_parents([0, 1, 2, 3, 4], :bag).without_root()) == [2, 3]
}

test "the center goes by distance, and not by where most nodes are" {
  expect centers(from_parents([0, 0, 0, 0, 0, 5, 6, 7], :bag)) == [5, 6]
}

fn farthest_distance(tree: Tree<Int>, node: Int, came_from: Int?) -> Int {
  onward = tree.nodes[node].links.filter(link => came_from != link)
  onward.map(link => 1 + farthest_distance(tree, link, node)).max() else 0
}

test "the centers are the nodes whose farthest node is nearest" (seed: u64) {
  var rng = random.new(seed)
  tree = random_tree(edit rng, rng.between(1, 30)).without_root()
  nodes = List.filled_by(tree.nodes.size, node => node)
  distances = nodes.map(node => farthest_distance(tree, node, none))
  expect centers(tree) == nodes.filter(node => distances.min() == distances[node])
}
