// Runs each call on deep, wide and bushy trees, and prints how long it took. Recursion would
// overflow the stack here, and quadratic work would exceed the time limit. An argument sets the
// number of nodes.

import canontree { Arrangement, Node, Tree }
import random

import ../tests/helpers { tree_from }
import ./checks { check, time_limit, timed }

const default_size = 300_000

type Shape = path | star | nearly_even_ring | binary | scattered

data NotASize {}

fn grow(shape: Shape, size: Int) -> Tree<Int> {
  var rng = random.new(1)
  var tree = Tree<Int>.new(0, if shape is :nearly_even_ring { :ring } else { :bag })
  for node in 1..size {
    match shape {
      :path => tree.add(node - 1, 0, :bag)
      :star => tree.add(0, node % 1000, :bag)
      :nearly_even_ring => tree.add(0, Int(node == size / 2), :bag)
      :binary => tree.add((node - 1) / 2, 0, :ring)
      :scattered => tree.add(rng.below(node), rng.below(3), Arrangement.all[rng.below(3)])
    }
  }

  tree
}

// Returns an equal tree that's numbered backward, with its bags reversed and its rings turned.
fn rearranged(tree: Tree<Int>) -> Tree<Int> {
  size = tree.nodes.size
  nodes = tree.nodes.reversed().map(node => {
    var links = node.links.map(link => size - 1 - link)
    match node.arrangement {
      :list => {}
      :bag => links.reverse()
      :ring => links.rotate_left(links.size / 2)
    }

    Node { ..node, links }
  })

  tree_from(nodes, tree.root.map(root => size - 1 - root))
}

fn expected_symmetric_groups(shape: Shape, size: Int, has_root: Bool) -> Int? {
  match shape {
    :path => if has_root { size } else { size.ceil_div(2) }
    :star => min(size, 1001)
    :nearly_even_ring => size
    :binary | :scattered => none
  }
}

// Removes leaves in rounds, and returns the rounds. The last one holds the centers.
fn peel(tree: Tree<Int>) -> List<List<Int>> {
  nodes = tree.without_root().nodes
  var links_left = nodes.map(node => node.links.size), rounds = List<List<Int>>()
  var leaves = List.filled_by(nodes.size, node => node).filter(node => links_left[node] == 1)
  while not leaves.is_empty() {
    rounds.push(replace(edit leaves, []))
    for leaf in rounds[rounds.size - 1] {
      for link in nodes[leaf].links {
        links_left[link] -= 1
        if links_left[link] == 1 { leaves.push(link) }
      }
    }
  }

  rounds
}

// Returns one order for all the allowed orders of some classes.
fn in_one_order(classes: [Int], arrangement: Arrangement) -> List<Int> {
  greatest = classes.max() else return []
  match arrangement {
    :list => copy classes
    :bag => classes.sorted()
    :ring => {
      turns = List.filled_by(classes.size, turn => turn).filter(turn => classes[turn] == greatest)
      turns.map(turn => copy classes[turn..] + copy classes[..turn]).sorted()[0]
    }
  }
}

// Finds equal branches without ranking them, by looking each one up in a Map of those seen so far.
// A link that leads up has no class yet. `grow` numbers a parent before its children.
fn expected_branches(tree: Tree<Int>) -> List<List<Int>> {
  numbers = List.filled_by(tree.nodes.size, node => node)
  rounds: List<List<Int>> = if tree.root is none {
    peel(tree)
  } else {
    numbers.reversed().map(node => [node])
  }

  var seen = Map<(Int, Arrangement, List<Int>), ()>(), classes = List.filled(numbers.size, -1)
  for round in rounds {
    found = round.map(number => {
      node = tree.nodes[number]
      below = in_one_order(node.links.map(link => classes[link]), node.arrangement)
      seen.position_or_insert((node.label, node.arrangement, below), ())
    })

    for at, number in round { classes[number] = found[at] }
  }

  numbers.group_by(node => classes[node]).values()
}

fn try_call<E>(call: Str, size: Int, is_right: fn() -> Bool fails E) -> Text {
  (was_right, elapsed) = timed(call, time_limit * size.ceil_div(default_size), is_right)
  check(call, was_right)
  "{call} {elapsed.ms()} ms"
}

fn try_calls(shape: Shape, tree: Tree<Int>) {
  size = tree.nodes.size
  other = rearranged(tree)
  has_root = tree.root is not none
  branches = expected_branches(tree)
  centers = peel(tree).last()?.sorted()
  times = [
    try_call("form", size, () => canontree.form(tree).nodes.size == size),
    try_call("correspondence", size, () => {
      partners = canontree.correspondence(tree, other) else return false
      for number, node in tree.nodes {
        partner = other.nodes[partners[number]]
        links = node.links.map(link => partners[link])
        if partner.label != node.label or links.sorted() != partner.links.sorted() { return false }
      }

      true
    }),
    try_call("symmetric_positions", size, () => {
      groups = canontree.symmetric_positions(tree)
      if expected_symmetric_groups(shape, size, has_root) is some(count) and groups.size != count {
        return false
      }

      groups.sum(group => group.size) == size
    }),
    try_call(
      "interchangeable_branches",
      size,
      () => canontree.interchangeable_branches(tree) == branches,
    ),
    try_call("centers", size, () => centers == canontree.centers(tree)),
  ]

  Console.print("{shape}, {if has_root { "rooted" } else { "unrooted" }}: {times.join(", ")}")
}

// Builds a tree that has a root again, from its edges. `grow` numbers a parent before its children,
// so each node's parent comes first among its edges.
fn try_building(shape: Shape, tree: Tree<Int>) {
  labels = tree.nodes.map(node => (node.label, node.arrangement))
  var edges = List<(Int, Int)>()
  for parent, node in tree.nodes {
    for child in node.links { edges.push((child, parent)) }
  }

  expected = tree.without_root()
  time = try_call("from_edges", labels.size, () => Tree<Int>.from_edges(labels, edges) == expected)
  Console.print("{shape}: {time}")
}

fn main() {
  size = if Env.args() is [count] { count.to_int() else fail NotASize {} } else { default_size }
  if size < 4 { fail NotASize {} }
  for shape in Shape.all {
    tree = grow(shape, size)
    try_building(shape, tree)
    try_calls(shape, tree)
    try_calls(shape, tree.without_root())
  }
}
