import canontree { Node, NotATree, Tree }
import random

import ./helpers { links_of }
import ./samples { any_tree }

fn nodes_with(links: [List<Int>]) -> List<Node<Int>> {
  links.map(each_links => Node { label: 0, arrangement: :bag, links: each_links })
}

test "a tree grows a leaf at a time" {
  var tree = Tree<Text>.new("cart", :list)
  axle = tree.add(0, "axle", :bag)
  expect axle == 1 and tree.add(axle, "wheel", :ring) == 2 and tree.add(0, "bed", :bag) == 3
  expect tree.root == 0 and links_of(tree) == [[1, 3], [2], [], []]
  expect tree.nodes[2] == Node { label: "wheel", arrangement: :ring }
}

test "a leaf links back when the tree has no root" {
  var tree = Tree.unrooted(nodes_with([[]]))
  tree.add(0, 0, :bag)
  expect links_of(tree) == [[1], [0]]
}

test "a leaf comes after its parent's other links, even when the tree has no root" {
  var tree = Tree.unrooted(nodes_with([[1], [0]]))
  expect tree.add(1, 7, :ring) == 2 and tree.add(1, 8, :list) == 3
  expect tree.root is none and links_of(tree) == [[1], [0, 2, 3], [1], [1]]
  expect tree.nodes[2] == Node { label: 7, arrangement: :ring, links: [1] }
}

test "forgetting the root puts each parent before the children" {
  tree = Tree.rooted(nodes_with([[], [3, 0], [1], []]), 2).without_root()
  expect tree.root is none and links_of(tree) == [[1], [2, 3, 0], [1], [1]]
  expect tree.without_root() == tree
}

test "edges give a node its neighbors in their order" {
  tree = Tree<Int>.from_edges([(5, :ring), (6, :bag), (7, :list)], [(2, 0), (0, 1)])
  expect tree.root is none and links_of(tree) == [[2, 1], [0], [0]]
  expect tree.nodes[2] == Node { label: 7, arrangement: :list, links: [0] }
}

test "an edge's direction doesn't change its place among a node's links" {
  edges: List<(Int, Int)> = [each((1, 0), (0, 1)), each((2, 0), (0, 2))]
  tree = Tree<Int>.from_edges([(0, :list), (1, :list), (2, :list)], edges)
  expect links_of(tree) == [[1, 2], [0], [0]]
}

test "a tree's edges are accepted in any order and direction, and keep that order" (seed: u64) {
  var rng = random.new(seed)
  source = any_tree(edit rng, rng.between(1, 60)).without_root()
  var edges = List<(Int, Int)>()
  for from, node in source.nodes {
    for to in node.links.filter(link => from < link) {
      edges.push(if rng.chance(0.5) { (from, to) } else { (to, from) })
    }
  }

  rng.shuffle(edit edges)
  tree = Tree<Int>.from_edges(source.nodes.map(node => (node.label, node.arrangement)), edges)
  expect tree.root is none and tree.nodes.size == source.nodes.size
  for number, node in source.nodes {
    touching = edges.filter(((from, to)) => from == number or to == number)
    links = touching.map(((from, to)) => if from == number { to } else { from })
    expect tree.nodes[number] == Node { ..node, links }
  }
}

test "children that don't make a tree are refused" {
  expect Tree.rooted(nodes_with([]), 0) fails :empty
  expect Tree.rooted(nodes_with([[]]), 1) fails :unknown_node(1)
  expect Tree.rooted(nodes_with([[-1]]), 0) fails :unknown_node(-1)
  expect Tree.rooted(nodes_with([[0]]), 0) fails :reached_twice(0)
  expect Tree.rooted(nodes_with([[1, 1], []]), 0) fails :reached_twice(1)
  expect Tree.rooted(nodes_with([[1, 2], [2], []]), 0) fails :reached_twice(2)
  expect Tree.rooted(nodes_with([[1], []]), 1) fails :unreachable(0)
  expect Tree.rooted(nodes_with([[], [2], [1]]), 0) fails :unreachable(1)
}

test "neighbors that don't make a tree are refused" {
  expect Tree.unrooted(nodes_with([])) fails :empty
  expect Tree.unrooted(nodes_with([[1], []])) fails :no_link_back(0, 1)
  expect Tree.unrooted(nodes_with([[1], [0, 0]])) fails :reached_twice(0)
  expect Tree.unrooted(nodes_with([[1, 2], [0, 2], [0, 1]])) fails :reached_twice(1)
  expect Tree.unrooted(nodes_with([[], []])) fails :unreachable(1)
}

test "edges that don't make a tree are refused" {
  expect Tree<Int>.from_edges([(0, :bag)], [(0, 1)]) fails :unknown_node(1)
  expect Tree<Int>.from_edges([(0, :bag)], [(-1, 0)]) fails :unknown_node(-1)
  expect Tree<Int>.from_edges([(0, :bag)], [(0, 0)]) fails :reached_twice(0)
  expect Tree<Int>.from_edges([(0, :bag), (0, :bag)], [(0, 1), (1, 0)]) fails :reached_twice(1)
}

test "a refusal names the nodes at fault" {
  expect "{NotATree.empty}" == "a tree needs at least one node"
  expect "{NotATree.unknown_node(7)}" == "there is no node 7"
  expect "{NotATree.reached_twice(7)}" == "more than one path leads to node 7"
  expect "{NotATree.unreachable(7)}" == "no path leads to node 7"
  expect "{NotATree.no_link_back(1, 2)}" == "node 1 links to node 2, which doesn't link back"
}

// Cayley's formula says that there are 4^2 trees on four numbered nodes. Each bit of `choice`
// stands for one of the 16 possible links, so this tries every directed graph on those nodes.
test "of all the ways to link four nodes, just the trees are accepted" {
  var rooted = 0, unrooted = 0
  for choice in 0..1 << 16 {
    nodes = nodes_with(List.filled_by(4, from => {
      [0, 1, 2, 3].filter(to => ((choice >> (4 * from + to)) & 1) == 1)
    }))

    rooted += {
      _ = Tree.rooted(nodes, 2)
      1
    } catch _ {
      0
    }

    unrooted += {
      _ = Tree.unrooted(nodes)
      1
    } catch _ {
      0
    }
  }

  expect rooted == 16 and unrooted == 16
}
