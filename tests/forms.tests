import canontree { Form, Node, Tree, centers, form, read, standardize, write }
import random

import ./samples { any_tree, disguised, from_parents, patterned_tree, random_tree }

fn are_equal(a: Str, b: Str) -> Bool { form(read(a)) == form(read(b)) }

fn are_equal_unrooted(a: Str, b: Str) -> Bool {
  form(read(a).without_root()) == form(read(b).without_root())
}

test "a list keeps its order" {
  expect are_equal(`r[a b]`, `r[a b]`) and not are_equal(`r[a b]`, `r[b a]`)
}

test "a bag ignores order, and keeps its counts" {
  expect are_equal(`r{a a b}`, `r{b a a}`)
  expect not are_equal(`r{a a b}`, `r{a b b}`) and not are_equal(`r{a a b}`, `r{a b}`)
}

test "a ring rotates, and doesn't flip" {
  expect are_equal(`r(a b c)`, `r(c a b)`) and not are_equal(`r(a b c)`, `r(c b a)`)
  expect not are_equal(`r(a a b b)`, `r(a b a b)`) and not are_equal(`r(a b a b)`, `r(a b)`)
}

test "each node follows its own arrangement" {
  expect are_equal(`r{s(a b c) t[a{x y} b]}`, `r{t[a{y x} b] s(b c a)}`)
  expect not are_equal(`r{s(a b c) t[a{x y} b]}`, `r{t[b a{y x}] s(b c a)}`)
}

test "the arrangement is part of a node, even one with no children" {
  expect not are_equal(`r[a b]`, `r{a b}`) and not are_equal(`r{}`, `r()`)
}

test "the root matters until it's forgotten" {
  expect not are_equal(`a{b{c{}}}`, `b{a{} c{}}`) and are_equal_unrooted(`a{b{c{}}}`, `b{a{} c{}}`)
  expect form(read(`a`)) != form(read(`a`).without_root())
}

test "two centers can come in either order" {
  expect are_equal_unrooted(`a{x{} b{y{}}}`, `b{y{} a{x{}}}`)
  expect not are_equal_unrooted(`a{x{} b{y{}}}`, `a{y{} b{x{}}}`)
}

test "with no root, a ring or a list orders all of a node's neighbors" {
  expect are_equal_unrooted(`a[r(b c)]`, `r(c a b)`)
    and not are_equal_unrooted(`a[r(b c)]`, `r(b a c)`)
  expect are_equal_unrooted(`a[r[b c]]`, `r[a b c]`)
    and not are_equal_unrooted(`a[r[b c]]`, `r[b c a]`)
}

test "forgetting the root fixes where a parent sits in a ring, so equal trees can come to differ" {
  expect are_equal(`r{s(a b)}`, `r{s(b a)}`) and not are_equal_unrooted(`r{s(a b)}`, `r{s(b a)}`)
}

test "equal trees stay equal without their roots, if no ring hangs below the root" (seed: u64) {
  var rng = random.new(seed)
  var nodes = copy random_tree(edit rng, rng.between(1, 60)).nodes
  for edit node in nodes[1..] {
    if node.arrangement is :ring and node.links.size > 1 { node.arrangement = :bag }
  }

  tree = Tree.rooted(nodes, 0)
  expect form(disguised(edit rng, tree).without_root()) == form(tree.without_root())
}

test "forms work as a Map's keys" {
  var counts = Map<Form<Text>, Int>()
  for text in [`r{a b}`, `r{a a}`, `r{b a}`] { counts.increment(form(read(text))) }
  expect counts.values() == [2, 1]
}

test "a form is numbered breadth first, and says where each node went" {
  standardized = standardize(read(`r{s(b a) c}`))
  expect standardized.form.nodes.map(node => node.label) == ["r", "c", "s", "a", "b"]
  expect standardized.form.nodes.map(node => node.links) == [[1, 2], [], [3, 4], [], []]
  expect standardized.positions == [0, 2, 4, 3, 1] and standardized.originals == [0, 4, 1, 3, 2]
}

test "the centers come first in a form with no root" {
  expect standardize(from_parents([0, 1, 2], :bag).without_root()).originals == [1, 2, 0, 3]
}

test "the lesser of two centers comes first, whichever has the lower number" {
  tree = read(`~d[c[b[a]]]`)
  standardized = standardize(tree)
  expect centers(tree) == [1, 2]
  expect standardized.positions == [3, 1, 0, 2] and standardized.originals == [2, 1, 3, 0]
  expect write(standardized.form) == `~b[c[d ^] a]`
}

test "no renumbering or rearranging changes a form" (seed: u64) {
  var rng = random.new(seed)
  tree = any_tree(edit rng, rng.between(1, 200))
  expect form(disguised(edit rng, tree)) == form(tree)
}

test "nor does it for wide branches that nearly repeat" (seed: u64) {
  var rng = random.new(seed)
  tree = patterned_tree(edit rng)
  expect form(disguised(edit rng, tree)) == form(tree)
}

test "a form's own tree is already standard" (seed: u64) {
  var rng = random.new(seed)
  standard = form(any_tree(edit rng, rng.between(1, 60)))
  again = standardize(standard.tree())
  expect again.form == standard and again.positions.is_sorted()
}
