// Makes trees for the other tests.

import canontree { Arrangement, Tree }
import random

// Grows a tree from a root, with each later node under a random earlier one. It often uses just one
// label or arrangement, so that branches are likely to be equal.
pub fn random_tree(edit rng: random.Rng, size: Int) -> Tree<Int> {
  label_count = rng.between(1, 2)
  arrangements = rng.sample(Arrangement.all, rng.between(1, 3))
  var tree = Tree<Int>.new(rng.below(label_count), arrangements[rng.below(arrangements.size)])
  for node in 1..size {
    tree.add(rng.below(node), rng.below(label_count), arrangements[rng.below(arrangements.size)])
  }

  tree
}

// Makes a tree with a root at node 0, from the parents of nodes 1, 2 and so on. All labels are 0.
pub fn from_parents(parents: [Int], arrangement: Arrangement) -> Tree<Int> {
  var tree = Tree<Int>.new(0, arrangement)
  for parent in parents { tree.add(parent, 0, arrangement) }
  tree
}
