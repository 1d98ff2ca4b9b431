import canontree {
  Arrangement, Tree, centers, form, interchangeable_branches, read, symmetric_positions,
}
import random

import ./helpers { tree_from }
import ./model
import ./samples { all_trees, all_unrooted_trees, any_tree, from_parents, patterned_tree }

test "equal children of a bag are symmetric, and so is what hangs from them" {
  expect symmetric_positions(read(`r{s[a b] x s[a b]}`)) == [[0], [1, 5], [2, 6], [3, 7], [4]]
}

test "equal children of a list are interchangeable, and not symmetric" {
  tree = read(`r[a a]`)
  expect interchangeable_branches(tree) == [[0], [1, 2]]
  expect symmetric_positions(tree) == [[0], [1], [2]]
}

test "children of a ring are only symmetric if a turn keeps the whole pattern" {
  expect symmetric_positions(read(`r(a a b a a b)`)) == [[0], [1, 4], [2, 5], [3, 6]]
  expect symmetric_positions(read(`r(a b a)`)) == [[0], [1], [2], [3]]
}

test "with no root, a ring's link back keeps its children from being symmetric" {
  (rooted, unrooted) = (read(`m{2*w(2*a)}`), read(`~m{2*w(2*a)}`))
  expect symmetric_positions(rooted) == [[0], [1, 4], [2, 3, 5, 6]]
  expect symmetric_positions(unrooted) == [[0], [1, 4], [2, 5], [3, 6]]
  expect interchangeable_branches(each(rooted, unrooted)) == [[0], [1, 4], [2, 3, 5, 6]]
}

test "a long pattern repeats around a ring" {
  groups = symmetric_positions(read(`r(a b c d e a b c d e)`))
  expect groups == [[0], [1, 6], [2, 7], [3, 8], [4, 9], [5, 10]]
}

test "a ring's positions are symmetric when they're whole periods apart, whatever the period" {
  (period, repeats) = (each(2..=40), each(1..=3))
  var tree = Tree<Int>.new(0, :ring)
  for slot in 0..period * repeats { tree.add(0, Int(slot % period == period / 2), :list) }
  groups = List.filled_by(period, slot => List.filled_by(repeats, lap => 1 + slot + lap * period))
  expect symmetric_positions(each(tree, tree.without_root()))[1..] == groups
}

test "wide branches that differ only in their last child aren't interchangeable" {
  groups = interchangeable_branches(read(`r{s[a a a a a a a a b] s[a a a a a a a a c]}`))
  expect groups.has([1]) and groups.has([11])
}

test "one child tells two wide branches apart, wherever it is" {
  (arrangement, width) = (each(Arrangement.all), each(9, 17, 65))
  for odd_slot in 0..width {
    var tree = Tree<Int>.new(0, :bag)
    for _ in 0..3 { tree.add(0, 0, arrangement) }
    for (branch, odd_label) in [(1, 2), (2, 1), (3, 2)] {
      for slot in 0..width {
        tree.add(branch, if slot == odd_slot { odd_label } else { 0 }, :list)
      }
    }

    expect interchangeable_branches(tree)[1..3] == [[1, 3], [2]]
    expect symmetric_positions(tree)[1..3] == [[1, 3], [2]]
  }
}

test "branches are interchangeable at any depth" {
  groups = interchangeable_branches(read(`r[s{a b} t[s{b a}]]`))
  expect groups == [[0], [1, 5], [2, 7], [3, 6], [4]]
}

test "a path with no root can be turned end for end" {
  path = from_parents([0, 1, 2], :bag)
  expect symmetric_positions(path) == [[0], [1], [2], [3]]
  expect symmetric_positions(path.without_root()) == [[0, 3], [1, 2]]
  expect interchangeable_branches(path.without_root()) == [[0, 3], [1, 2]]
}

test "the symmetric positions of small trees are those that trying every pairing finds" {
  set_time_limit(120s)
  (size, label_count) = each((1, 1), (2, 2), (3, 2), (4, 2), (5, 1))
  for tree in all_trees(size, label_count) + all_unrooted_trees(size, label_count) {
    expect symmetric_positions(tree) == model.symmetric_groups(tree)
  }
}

// The model tries every order of a bag, so this keeps it to bags of five links.
fn narrow_tree(edit rng: random.Rng) -> Tree<Int> {
  loop {
    tree = any_tree(edit rng, rng.between(1, 12))
    if tree.nodes.all(node => node.arrangement != :bag or node.links.size <= 5) { return tree }
  }
}

test "the symmetric positions of random trees are those that marking a node finds" (seed: u64) {
  var rng = random.new(seed)
  tree = narrow_tree(edit rng)
  expect symmetric_positions(tree) == model.symmetric_groups_by_marking(tree)
}

// Returns each node's neighbor on the way to the root or the center.
fn parents_of(tree: Tree<Int>) -> List<Int?> {
  var parents = List<Int?>.filled(tree.nodes.size, none)
  var waiting: List<Int> = if tree.root is some(root) { [root] } else { centers(tree) }
  if waiting is [left, right] { (parents[left], parents[right]) = (right, left) }
  while waiting.pop() is some(node) {
    for link in tree.nodes[node].links.filter(link => parents[node] != link) {
      parents[link] = node
      waiting.push(link)
    }
  }

  parents
}

test "branches are grouped exactly when the model writes them the same way" (seed: u64) {
  var rng = random.new(seed)
  tree = narrow_tree(edit rng)
  parents = parents_of(tree)
  nodes = List.filled_by(tree.nodes.size, node => node)
  groups = nodes.group_by(node => model.branch_spelling(tree, node, parents[node])).values()
  expect interchangeable_branches(tree) == groups
}

test "the model for wide trees agrees with the one that tries every order" (seed: u64) {
  var rng = random.new(seed)
  tree = narrow_tree(edit rng)
  expect model.wide_symmetric_groups(tree) == model.symmetric_groups_by_marking(tree)
}

test "wide branches that nearly repeat are grouped as the model groups them" (seed: u64) {
  set_time_limit(120s)
  var rng = random.new(seed)
  tree = patterned_tree(edit rng)
  parents = parents_of(tree)
  nodes = List.filled_by(tree.nodes.size, node => node)
  groups = nodes.group_by(node => model.wide_spelling(tree, node, parents[node])).values()
  expect interchangeable_branches(tree) == groups
  expect symmetric_positions(tree) == model.wide_symmetric_groups(tree)
}

// Unhooks two branches, and hangs each where the other was.
fn with_swapped(tree: Tree<Int>, a: Int, b: Int) -> Tree<Int> {
  parents = parents_of(tree)
  var nodes = copy tree.nodes
  for (leaving, arriving) in [(a, b), (b, a)] {
    parent = parents[leaving] else panic("only the whole tree has no parent")
    for slot, link in tree.nodes[parent].links {
      if link == leaving { nodes[parent].links[slot] = arriving }
    }

    for slot, link in tree.nodes[arriving].links {
      if parents[arriving] == link { nodes[arriving].links[slot] = parent }
    }
  }

  tree_from(nodes, tree.root)
}

test "swapping interchangeable branches never changes the form" (seed: u64) {
  var rng = random.new(seed)
  tree = any_tree(edit rng, rng.between(1, 60))
  for group in interchangeable_branches(tree) {
    // Two centers hang from each other, so there's nothing to unhook them from.
    if tree.root is none and group == centers(tree) { continue }
    for other in group[1..] {
      expect form(with_swapped(tree, group[0], other)) == form(tree)
    }
  }
}
