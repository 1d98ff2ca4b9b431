// Gives a tree an up and a down. A tree with no root is hung from its center, since that's the same
// place however the tree is numbered.

import ./trees { Node, Tree }

// `tops` has the root, the one center, or two centers. Two centers hang side by side, each as the
// other's parent. `top_down` lists the nodes by their distance from the tops.
pub data Hanging { tops: List<Int>, parents: List<Int?>, top_down: List<Int> }

pub fn hang<Label: Owned>(tree: Tree<Label>) -> Hanging {
  hang_from(tree.nodes, if tree.root is some(root) { [root] } else { centers(tree) })
}

// Returns the one or two nodes in the middle of a longest path, in ascending order.
pub fn centers<Label: Owned>(tree: Tree<Label>) -> List<Int> {
  require tree.root is none

  // The node that's farthest from any other is one end of a longest path.
  hanging = hang_from(tree.nodes, [hang_from(tree.nodes, [0]).deepest()])
  var path = List<Int>(), next: Int? = hanging.deepest()
  while next is some(node) {
    path.push(node)
    next = hanging.parents[node]
  }

  path[(path.size - 1) / 2..path.size / 2 + 1].sorted()
}

fn hang_from<Label: Owned>(nodes: [Node<Label>], take tops: List<Int>) -> Hanging {
  var parents = List<Int?>.filled(nodes.size, none), top_down = copy tops
  if tops is [left, right] {
    parents[left] = right
    parents[right] = left
  }

  for visited in 0..nodes.size {
    node = top_down[visited]
    for link in nodes[node].links {
      if parents[node] == link { continue }
      parents[link] = node
      top_down.push(link)
    }
  }

  Hanging { tops, parents, top_down }
}

fn Hanging.deepest(self) -> Int { @top_down[@top_down.size - 1] }
