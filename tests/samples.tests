// Makes trees for the other tests.

import canontree { Arrangement, Node, Tree }
import random

import ./helpers { tree_from }

// Grows a tree from a root, with each later node under a random earlier one. It often uses just one
// label or arrangement, so that branches are likely to be equal.
pub fn random_tree(edit rng: random.Rng, size: Int) -> Tree<Int> {
  label_count = rng.between(1, 2)
  arrangements = rng.sample(Arrangement.all, rng.between(1, 3))
  var tree = Tree<Int>.new(rng.below(label_count), arrangements[rng.below(arrangements.size)])
  for node in 1..size {
    tree.add(rng.below(node), rng.below(label_count), arrangements[rng.below(arrangements.size)])
  }

  tree
}

// Makes a tree with a root at node 0, from the parents of nodes 1, 2 and so on. All labels are 0.
pub fn from_parents(parents: [Int], arrangement: Arrangement) -> Tree<Int> {
  var tree = Tree<Int>.new(0, arrangement)
  for parent in parents { tree.add(parent, 0, arrangement) }
  tree
}

// Like `random_tree`, but half of these have no root, and the numbering and order are scrambled.
pub fn any_tree(edit rng: random.Rng, size: Int) -> Tree<Int> {
  tree = random_tree(edit rng, size)
  has_root = rng.chance(0.5)
  var nodes = if has_root { copy tree.nodes } else { copy tree.without_root().nodes }
  for edit node in nodes { rng.shuffle(edit node.links) }
  disguised(edit rng, tree_from(nodes, if has_root { 0 } else { none }))
}

// Makes a tree of a few wide branches. Each has the same pattern of leaves, repeated, and half of
// them then have one leaf changed. So they're equal or nearly so, which random trees seldom are.
pub fn patterned_tree(edit rng: random.Rng) -> Tree<Int> {
  pattern = List.filled_by(rng.between(1, 12), _ => rng.below(3))
  width = pattern.size * rng.between(1, 3)
  arrangement = Arrangement.all[rng.below(3)]
  var tree = Tree<Int>.new(0, Arrangement.all[rng.below(3)])
  for _ in 0..rng.between(2, 4) {
    branch = tree.add(0, 0, arrangement)
    changed = rng.below(2 * width)
    for slot in 0..width {
      tree.add(branch, pattern[slot % pattern.size] + Int(slot == changed), :list)
    }
  }

  disguised(edit rng, if rng.chance(0.5) { tree } else { tree.without_root() })
}

// Labels that look like the notation, or that sort differently by their bytes than by their
// spelling, their UTF-16 or their value.
const awkward_labels: List<Text> = [
  "",
  " ",
  "a",
  "a b",
  "a[b]",
  "ab",
  "Z",
  "9",
  "10",
  "^",
  "~",
  "]",
  "\"",
  "\\",
  "\n",
  "\\x0a",
  "\u{0}",
  "é",
  "\u{ffff}",
  "🙂",
]

// Gives the labels 0 to 3 of a sample a different text each.
pub fn with_awkward_labels(edit rng: random.Rng, tree: Tree<Int>) -> Tree<Text> {
  labels = rng.sample(awkward_labels, 4)
  tree.map_labels(label => copy labels[label])
}

// Returns an equal tree, with new numbers, its bags shuffled and its rings turned.
pub fn disguised(edit rng: random.Rng, tree: Tree<Int>) -> Tree<Int> {
  var numbers = List.filled_by(tree.nodes.size, node => node), nodes = copy tree.nodes
  rng.shuffle(edit numbers)
  for number, node in tree.nodes {
    var links = node.links.map(link => numbers[link])
    match node.arrangement {
      :list => {}
      :bag => rng.shuffle(edit links)
      :ring => links.rotate_left(rng.between(0, links.size))
    }

    nodes[numbers[number]] = Node { ..node, links }
  }

  tree_from(nodes, tree.root.map(root => numbers[root]))
}

// Returns every ordered shape of this size, as `from_parents` takes it.
pub fn all_shapes(size: Int) -> List<List<Int>> {
  if size == 1 { return [[]] }

  // The last node goes under the one before it, or under one of that node's ancestors.
  all_shapes(size - 1).flat_map(parents => {
    var grown = List<List<Int>>(), parent = size - 2
    loop {
      grown.push(parents + [parent])
      if parent == 0 { return grown }
      parent = parents[parent - 1]
    }
  })
}

// Returns every tree of this size that has a root, in every mix of labels and arrangements.
pub fn all_trees(size: Int, label_count: Int) -> List<Tree<Int>> {
  kind_count = 3 * label_count
  all_shapes(size).flat_map(parents => List.filled_by(kind_count.pow(size), digits => {
    kinds = List.filled_by(size, node => digits / kind_count.pow(node) % kind_count)
    var tree = Tree<Int>.new(kinds[0] / 3, Arrangement.all[kinds[0] % 3])
    for at, parent in parents {
      tree.add(parent, kinds[at + 1] / 3, Arrangement.all[kinds[at + 1] % 3])
    }

    tree
  }))
}

// Returns every tree of this size that has no root. A node's former parent takes each place among
// its neighbors, since a list tells those apart.
pub fn all_unrooted_trees(size: Int, label_count: Int) -> List<Tree<Int>> {
  var trees = all_trees(size, label_count).map(tree => tree.without_root())
  for node in 1..size {
    trees = trees.flat_map(tree => List.filled_by(tree.nodes[node].links.size, slot => {
      var nodes = copy tree.nodes
      nodes[node].links[..slot + 1].rotate_left(1)
      Tree.unrooted(nodes)
    }))
  }

  trees
}
