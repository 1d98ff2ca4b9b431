// Tries each kind of label that the README offers, and converts one kind to another.

import canontree { Form, Node, Tree, correspondence, form, interchangeable_branches }
import random

import ./helpers { tree_from }
import ./samples { any_tree, disguised }

data Screw { thread: Text, length: Int }

Screw is Ordered

fn bag_of<Label: Owned + Copy>(labels: [Label]) -> Tree<Label> {
  var tree = Tree<Label>.new(labels[0], :bag)
  for label in labels[1..] { tree.add(0, label, :list) }
  tree
}

test "every part of a tuple counts" {
  m3 = (copy "M3", 8)
  longer = (copy "M3", 9)
  m4 = (copy "M4", 8)
  tree = bag_of([m3, longer, m4, m3, longer])
  expect form(tree) == form(bag_of([m3, m3, m4, longer, longer]))
  expect form(tree) != form(bag_of([m3, longer, m4, m3, each(m3, m4)]))
  expect interchangeable_branches(tree) == [[0], [1, 4], [2], [3]]
}

test "every field of a record counts, and its forms work as a Map's keys" {
  m3 = Screw { thread: "M3", length: 8 }
  (longer, m4) = (Screw { ..m3, length: 9 }, Screw { ..m3, thread: "M4" })
  var counts = Map<Form<Screw>, Int>()
  for labels in [[m3, m4, longer], [m3, m4, m3], [m3, longer, m4], [m3, m3, longer]] {
    counts.increment(form(bag_of(labels)))
  }

  expect counts.values() == [2, 1, 1]
}

fn relabeled<Label: Owned + Copy>(tree: Tree<Int>, labels: [Label]) -> Tree<Label> {
  nodes = tree.nodes.map(node => {
    Node<Label> { label: labels[node.label], arrangement: node.arrangement, links: node.links }
  })

  tree_from(nodes, tree.root)
}

// The two labels stand for 0 and 1, and are in that order.
fn expect_same_as_ints<Label: Owned + Copy + Ordered + Key>(seed: u64, labels: [Label]) {
  var rng = random.new(seed)
  plain = any_tree(edit rng, rng.between(1, 40))
  plain_twin = disguised(edit rng, plain)
  (tree, twin) = (relabeled(plain, labels), relabeled(plain_twin, labels))
  expect form(tree).nodes == relabeled(form(plain).tree(), labels).nodes
  expect form(twin) == form(tree)
  expect correspondence(tree, twin) == correspondence(plain, plain_twin)
  expect interchangeable_branches(tree) == interchangeable_branches(plain)
  expect canontree.symmetric_positions(tree) == canontree.symmetric_positions(plain)
}

test "characters give the answers that Ints do" (seed: u64) {
  expect_same_as_ints<Char>(seed, ['Z', 'a'])
}

test "texts, tuples and records give the answers that Ints do" (seed: u64) {
  expect_same_as_ints<Text>(seed, ["M3", "M3 long"])
  expect_same_as_ints<(Text, Int)>(seed, [("M3", 8), ("M3", 9)])
  expect_same_as_ints<(Text, Int)>(seed, [("M3", 9), ("M4", 8)])
  expect_same_as_ints(seed, [Screw { thread: "M3", length: 8 }, Screw { thread: "M3", length: 9 }])
}

test "converting labels keeps the numbers, arrangements, links and root" (seed: u64) {
  var rng = random.new(seed)
  tree = any_tree(edit rng, rng.between(1, 40))
  names: List<Text> = ["nut", "bolt"]
  expect tree.map_labels(label => copy names[label]) == relabeled(tree, names)
  expect tree.map_labels(label => 7 - label) == relabeled(tree, [7, 6])
}

data NotANumber { label: Text }

test "a conversion fails as its function first does" {
  tree = bag_of<Text>(["1", "x", "2", "y"])
  expect tree.map_labels(label => label.to_int() else fail NotANumber { label }) fails NotANumber {
    label: "x",
  }
}

test "a function that merges labels can merge designs" {
  (a, b) = (bag_of<Text>(["kit", "M3"]), bag_of<Text>(["kit", "m3"]))
  expect form(a) != form(b)
  expect form(a.map_labels(label => label.lower_ascii())) == form(b)
}
