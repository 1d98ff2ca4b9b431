// Gives a tree an up and a down. A tree with no root is hung from its center, since that's the same
// place however the tree is numbered.

part proofs/hanging

import ./proofs/rehanging { rehung, rehung_is_valid, twin_keeps_valid }
import ./proofs/walks { has_walked, is_breadth_first }
import ./specs/distances { is_center, is_path_up }
import ./specs/shapes { Shape, no_parent, parent_is_valid }
import ./trees { Tree }

// `tops` has the root, the one center, or two centers. Two centers hang side by side, each as the
// other's parent. `top_down` lists the nodes by their distance from the tops.
pub data Hanging {
  tops: List<Int>,
  parents: List<Int?>,
  top_down: List<Int>,
  shape: ProofOnly<Shape>,
}

// The shape is the tree's, and the other fields agree with it.
pub spec fn Hanging.fits<Label: Owned>(self, tree: Tree<Label>) -> Bool {
  @is_valid() and @shape.describes(tree)
}

pub spec fn Hanging.is_valid(self) -> Bool {
  @shape.is_valid()
    and @tops == @shape.tops()
    and is_breadth_first(@shape, @top_down)
    and @has_parents(@shape.size())
}

pub spec fn Hanging.has_parents(self, count: Int) -> Bool {
  @parents.size == count and every n in 0..count { is_parent(@shape, n, @parents[n]) }
}

// The shape hangs from its root, or else from its centers.
pub spec fn is_hung_by_rule(shape: Shape) -> Bool {
  shape.has_root or every n in 0..shape.size() { shape.is_top(n) == is_center(shape.links, n) }
}

pub fn hang<Label: Owned>(tree: Tree<Label>) -> Hanging {
  claim result.fits(tree) and is_hung_by_rule(result.shape)

  hang_from(tree, if tree.root is some(root) { [root] } else { centers(tree) })
}

// Returns the one or two nodes in the middle of a longest path, in ascending order.
pub fn centers<Label: Owned>(tree: Tree<Label>) -> List<Int> {
  require tree.root is none
  claim are_tops(tree, result) and (result.size == 1 or result[0] < result[1])
  claim every n in 0..tree.nodes.size { result.has(n) == is_center(shapes.links_in(tree.nodes), n) }

  // The node that's farthest from any other is one end of a longest path.
  first = hang_from(tree, [0])
  hanging = hang_from(tree, [first.deepest()])
  var path = List<Int>(), next: Int? = hanging.deepest()
  while next is some(node) {
    decreases if next is some(n) { hanging.shape.level(n) + 1 } else { 0 }
    invariant is_path_up(hanging.shape, path)
    invariant if next is some(n) { hanging.shape.has(n) }
    invariant (path.first() else next) == hanging.deepest()
    invariant if path.last() is some(last) {
      is_parent(hanging.shape, last, next)
    } else {
      next is not none
    }

    proof parent_is_valid(hanging.shape, node)
    path.push(node)
    next = hanging.parents[node]
  }

  proof parent_is_valid(hanging.shape, path[(path.size - 1) / 2])
  proof parent_is_valid(hanging.shape, path[path.size - 1])
  proof distances.walk_can_measure(hanging.shape, hanging.top_down)
  proof distances.centers_are_in_middle(
    first.shape, first.top_down, hanging.shape, hanging.top_down, path,
  )
  path[(path.size - 1) / 2..path.size / 2 + 1].sorted()
}

fn hang_from<Label: Owned>(tree: Tree<Label>, take tops: List<Int>) -> Hanging {
  proved require are_tops(tree, tops)
  claim result.fits(tree) and result.tops == tops

  var parents = List<Int?>.filled(tree.nodes.size, none), top_down = copy tops
  if tops is [left, right] {
    parents[left] = right
    parents[right] = left
  }

  spec var places = first_places(tree.nodes.size, tops)

  // At first, just the tops are hung.
  proof hanging_starts(tree, tops, parents)
  for visited in 0..tree.nodes.size {
    invariant places.size == tree.nodes.size and visited <= top_down.size

    // The children of the nodes visited so far have their parents and places.
    invariant has_hung(tree, tops, parents, top_down, places, visited, 0)

    proof hanging_goes_on(tree, tops, parents, top_down, places, visited)
    node = top_down[visited]
    for slot, link in tree.nodes[node].links {
      // This node keeps its place while its children are added.
      invariant places.size == tree.nodes.size
        and visited < top_down.size
        and top_down[visited] == node

      // The children among its first `slot` links have been hung too.
      invariant has_hung(tree, tops, parents, top_down, places, visited, slot)

      proof hanging_follows_link(tree, tops, parents, top_down, places, visited, slot)
      if parents[node] == link { continue }
      parents[link] = node
      spec places = places.with_item_at(link, top_down.size)
      top_down.push(link)
    }

    proof hanging_moves_on(tree, tops, parents, top_down, places, visited)
  }

  proof hanging_ends(tree, tops, parents, top_down, places)
  shape: ProofOnly<Shape> = proof_only(found_shape(tree, tops, parents, places))
  Hanging { tops, parents, top_down, shape }
}

fn Hanging.deepest(self) -> Int { @top_down[@top_down.size - 1] }
