// A slow model, written from the words of the spec. It tries every allowed rearrangement, and uses
// nothing of the package but its Tree.

import canontree { Arrangement, Tree }

import ./helpers { tree_from }

pub fn allowed_orders(items: [Int], arrangement: Arrangement) -> List<List<Int>> {
  if items.is_empty() { return [[]] }
  match arrangement {
    :list => [copy items]
    :ring => List.filled_by(items.size, turn => copy items[turn..] + copy items[..turn])
    :bag => List.filled_by(items.size, at => at).flat_map(at => {
      others = copy items[..at] + copy items[at + 1..]
      allowed_orders(others, :bag).map(rest => copy items[at..at + 1] + rest)
    })
  }
}

// Of all the ways to write a tree down, returns the first in dictionary order. A tree with no root
// can be written from any node.
pub fn spelling(tree: Tree<Int>) -> Text {
  if tree.root is some(root) { return "rooted {branch_spelling(tree, root, none)}" }
  List.filled_by(tree.nodes.size, node => branch_spelling(tree, node, none)).sorted()[0]
}

// The same, for the part of the tree that's reached from `top` without going through `came_from`.
pub fn branch_spelling(tree: Tree<Int>, top: Int, came_from: Int?) -> Text {
  node = tree.nodes[top]
  parts: List<Text> = node.links.map(link => {
    if came_from == link { "back" } else { branch_spelling(tree, link, top) }
  })

  orders = allowed_orders(List.filled_by(parts.size, slot => slot), node.arrangement)
  least = orders.map(order => order.map(slot => parts[slot]).join(",")).sorted()[0]
  "{node.label} {node.arrangement}({least})"
}

// Whether a one-to-one pairing preserves the root, the labels, the arrangements and the links.
pub fn is_correspondence(from: Tree<Int>, to: Tree<Int>, partners: [Int]) -> Bool {
  if partners.size != from.nodes.size { return false }
  if partners.sorted() != List.filled_by(to.nodes.size, node => node) { return false }
  if from.root.map(root => partners[root]) != to.root { return false }
  for number, node in from.nodes {
    partner = to.nodes[partners[number]]
    if partner.label != node.label or partner.arrangement != node.arrangement { return false }
    links = node.links.map(link => partners[link])
    is_allowed = if node.arrangement is :bag {
      links.sorted() == partner.links.sorted()
    } else {
      allowed_orders(links, node.arrangement).has(partner.links)
    }

    if not is_allowed { return false }
  }

  true
}

// Tries every way to pair the nodes.
pub fn all_correspondences(from: Tree<Int>, to: Tree<Int>) -> List<List<Int>> {
  pairings = allowed_orders(List.filled_by(to.nodes.size, node => node), :bag)
  pairings.filter(partners => is_correspondence(from, to, partners))
}

// Groups the nodes that some correspondence of the tree with itself pairs up.
pub fn symmetric_groups(tree: Tree<Int>) -> List<List<Int>> {
  symmetries = all_correspondences(tree, tree)
  nodes = List.filled_by(tree.nodes.size, node => node)
  nodes.group_by(node => symmetries.map(partners => partners[node]).min()).values()
}

// Finds the same groups in a larger tree, by giving one node at a time a label that no other has.
pub fn symmetric_groups_by_marking(tree: Tree<Int>) -> List<List<Int>> {
  spellings = List.filled_by(tree.nodes.size, marked => {
    var nodes = copy tree.nodes
    nodes[marked].label = -1 - nodes[marked].label
    spelling(tree_from(nodes, tree.root))
  })

  List.filled_by(tree.nodes.size, node => node).group_by(node => spellings[node][..]).values()
}

// Like `branch_spelling`, but it sorts a bag's parts, so it can write a bag of any width.
pub fn wide_spelling(tree: Tree<Int>, top: Int, came_from: Int?) -> Text {
  node = tree.nodes[top]
  parts: List<Text> = node.links.map(link => {
    if came_from == link { "back" } else { wide_spelling(tree, link, top) }
  })

  least = if node.arrangement is :bag {
    parts.sorted().join(",")
  } else {
    orders = allowed_orders(List.filled_by(parts.size, slot => slot), node.arrangement)
    orders.map(order => order.map(slot => parts[slot]).join(",")).sorted()[0]
  }

  "{node.label} {node.arrangement}({least})"
}

// Like `symmetric_groups_by_marking`, for a tree of any width. With no root, the tree is written
// from the marked node.
pub fn wide_symmetric_groups(tree: Tree<Int>) -> List<List<Int>> {
  List
    .filled_by(tree.nodes.size, node => node)
    .group_by(marked => {
      root = tree.root else return wide_spelling(tree, marked, none)
      var nodes = copy tree.nodes
      nodes[marked].label = -1 - nodes[marked].label
      wide_spelling(Tree.rooted(nodes, root), root, none)
    })
    .values()
}
