// Shows that `check_links` finds no fault with a tree.

part of trees

// No node waits twice, and nothing hangs from one that's waiting. What hangs from the current node
// is among its first `count` links.
spec fn is_orderly(
  shape: Shape,
  is_reached: [Bool],
  waiting: [(Int, Int?)],
  current: Int?,
  count: Int,
) -> Bool {
  waiting.all_distinct(entry => entry.0)
    and (every entry in waiting { current != entry.0 })
    and every n in 0..is_reached.size {
      parent = shape.parent(n)
      if is_reached[n] and not shape.is_top(n) {
        (every entry in waiting { entry.0 != parent })
          and (current != parent or any slot in 0..count { shape.links_of(parent).get(slot) == n })
      }
    }
}

// A valid shape has the links and the top of the one that's being searched.
spec fn is_goal(goal: Shape, shape: Shape) -> Bool {
  goal.is_valid()
    and goal.links == shape.links
    and goal.has_root == shape.has_root
    and goal.top == shape.top
    and goal.twin == shape.top
}

spec fn has_goal(shape: Shape) -> Bool {
  opaque

  any goal: Shape { is_goal(goal, shape) }
}

proof fn tree_is_in_range<Label: Owned>(nodes: [Node<Label>], root: Int?) {
  claim if is_tree(nodes, root) { links_exist(nodes) and 0 <= (root else 0) < nodes.size }
}

proof fn tree_has_goal<Label: Owned>(nodes: [Node<Label>], root: Int?, shape: Shape) {
  require shape.links == links_in(nodes),
    shape.has_root == (root is not none),
    shape.top == (root else 0)
  claim if is_tree(nodes, root) { has_goal(shape) }

  prove every first: Shape {
    if first.shows_tree(nodes, root) { has_goal(shape) }
  } by {
    if root is none { rehanging.rehung_is_valid(first, 0) }
  }
}

proof fn search_finds_parent(goal: Shape, shape: Shape, is_reached: [Bool], node: Int) {
  require is_goal(goal, shape), has_hung(shape, is_reached), is_reached.get(node) == true
  decreases shape.level(node)
  claim shape.parent(node) == goal.parent(node)

  if not shape.is_top(node) {
    search_finds_parent(goal, shape, is_reached, shape.parent(node))
  }
}

proof fn tree_links_back(shape: Shape, is_reached: [Bool], node: Int) {
  require has_hung(shape, is_reached), is_reached.get(node) == true
  claim if has_goal(shape) {
    shape.has_root or shape.is_top(node) or shape.links_of(node).has(shape.parent(node))
  }
}

// A link that leads to a node that's been reached is the one link back.
spec fn is_new_or_back(shape: Shape, is_reached: [Bool], node: Int, slot: Int) -> Bool {
  links = shape.links_of(node)
  is_reached.get(links.get(slot) else -1) == false
    or (not shape.has_root and not shape.is_top(node) and links.find(shape.parent(node)) == slot)
}

proof fn tree_links_once(
  shape: Shape,
  is_reached: [Bool],
  waiting: [(Int, Int?)],
  node: Int,
  slot: Int,
) {
  require has_hung(shape, is_reached),
    is_reached.get(node) == true,
    is_orderly(shape, is_reached, waiting, node, slot)
  require 0 <= slot < shape.links_of(node).size
  claim if has_goal(shape) { is_new_or_back(shape, is_reached, node, slot) }

  prove every goal: Shape {
    if is_goal(goal, shape) { is_new_or_back(shape, is_reached, node, slot) }
  } by {
    search_finds_parent(goal, shape, is_reached, node)
  }
}

proof fn search_reaches(goal: Shape, shape: Shape, is_reached: [Bool], node: Int) {
  require is_goal(goal, shape),
    has_hung(shape, is_reached),
    none_is_lost(shape, is_reached, [], none),
    goal.has(node)
  decreases goal.level(node)
  claim is_reached[node]

  parent = goal.parent(node)
  if not goal.is_top(node) { search_reaches(goal, shape, is_reached, parent) }
}

proof fn tree_is_all_reached(shape: Shape, is_reached: [Bool]) {
  require has_hung(shape, is_reached), none_is_lost(shape, is_reached, [], none)
  claim if has_goal(shape) { not is_reached.has(false) }

  prove every goal: Shape {
    every node in 0..is_reached.size {
      if is_goal(goal, shape) { is_reached[node] }
    }
  } by {
    search_reaches(goal, shape, is_reached, node)
  }
}
