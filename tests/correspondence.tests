import canontree { correspondence, read, standardize }
import random

import ./model { all_correspondences, is_correspondence }
import ./samples { all_trees, any_tree, disguised }

test "nodes are paired through bags and rings" {
  expect correspondence(read(`r{s(a b c) x}`), read(`r{x s(c a b)}`)) == [0, 2, 4, 5, 3, 1]
}

test "repeated children each get a partner of their own" {
  expect correspondence(read(`r{a a b}`), read(`r{b a a}`)) == [0, 2, 3, 1]
}

test "a count's copies are paired like any other nodes" {
  expect correspondence(read(`r(2*a b)`), read(`r(a b a)`)) == [0, 3, 1, 2]
  expect correspondence(read(`r(2*a b)`), read(`~r(a b a)`)) is none
}

test "trees with no root are paired from their centers" {
  (from, to) = (read(`a{b{c{d{}}}}`), read(`d{c{b{a{}}}}`))
  expect correspondence(from.without_root(), to.without_root()) == [3, 2, 1, 0]
}

test "trees that differ have no correspondence" {
  expect correspondence(read(`r(a b c)`), read(each(`r(c b a)`, `r(a b)`, `r{a b c}`))) is none
  expect correspondence(read(`r`), read(`r`).without_root()) is none
}

test "a tree is paired with itself node for node" (seed: u64) {
  var rng = random.new(seed)
  tree = any_tree(edit rng, rng.between(1, 60))
  expect correspondence(tree, tree) == List.filled_by(tree.nodes.size, node => node)
}

test "a tree has a true correspondence with its disguise, and with its form" (seed: u64) {
  var rng = random.new(seed)
  tree = any_tree(edit rng, rng.between(1, 200))
  other = disguised(edit rng, tree)
  expect correspondence(tree, other) is some(partners) and is_correspondence(tree, other, partners)

  standardized = standardize(tree)
  expect is_correspondence(tree, standardized.form.tree(), standardized.positions)
  expect is_correspondence(standardized.form.tree(), tree, standardized.originals)
}

test "small trees have a correspondence exactly when trying every pairing finds one" {
  set_time_limit(120s)
  has_root = each(true, false)
  trees = all_trees(4, 1).map(tree => if has_root { copy tree } else { tree.without_root() })
  for from in trees {
    for to in trees {
      possible = all_correspondences(from, to)
      if correspondence(from, to) is some(partners) {
        expect possible.has(partners)
      } else {
        expect possible.is_empty()
      }
    }
  }
}
