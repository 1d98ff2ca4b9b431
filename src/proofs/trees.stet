// Lemmas for the calls that make a tree.

part of trees

proof fn shape_shows_tree<Label: Owned>(shape: Shape, nodes: [Node<Label>], root: Int?) {
  require shape.shows_tree(nodes, root)
  claim is_tree(nodes, root)
}

// Returns the shape of nodes that have no parents yet.
spec fn unhung<Label: Owned>(nodes: [Node<Label>], root: Int?) -> Shape {
  Shape {
    links: links_in(nodes),
    has_root: root is not none,
    top: root else 0,
    twin: root else 0,
    parents: nodes.map(_ => no_parent),
    levels: nodes.map(_ => 0),
  }
}

proof fn lone_root_is_tree<Label: Owned>(nodes: [Node<Label>]) {
  require nodes.size == 1, nodes[0].links.size == 0
  claim is_tree(nodes, 0)

  unfold unhung(nodes, 0).is_valid()
}

proof fn leaf_keeps_valid(shape: Shape, grown: Shape, parent: Int) {
  require shape.is_valid(), shape.has(parent)
  require grown.has_root == shape.has_root, grown.top == shape.top, grown.twin == shape.twin
  require grown.parents == shape.parents + [parent]
  require grown.levels == shape.levels + [shape.level(parent) + 1]
  require grown.size() == shape.size() + 1
  require grown.links_of(shape.size()) == if shape.has_root { [] } else { [parent] }
  require grown.links_of(parent) == shape.links_of(parent) + [shape.size()]
  require every n in 0..shape.size() { n == parent or grown.links_of(n) == shape.links_of(n) }
  claim grown.is_valid()
}

proof fn leaf_keeps_tree<Label: Owned>(
  nodes: [Node<Label>],
  grown: [Node<Label>],
  root: Int?,
  parent: Int,
) {
  require is_tree(nodes, root), 0 <= parent < nodes.size, grown.size == nodes.size + 1
  require grown[nodes.size].links == if root is none { [parent] } else { [] }
  require grown[parent].links == nodes[parent].links + [nodes.size]
  require every n in 0..nodes.size { n == parent or grown[n].links == nodes[n].links }
  claim is_tree(grown, root)

  prove every shape: Shape {
    if shape.shows_tree(nodes, root) { is_tree(grown, root) }
  } by {
    larger = Shape {
      ..shape,
      links: links_in(grown),
      parents: shape.parents + [parent],
      levels: shape.levels + [shape.level(parent) + 1],
    }

    leaf_keeps_valid(shape, larger, parent)
  }
}

proof fn reordering_keeps_tree<Label: Owned>(
  nodes: [Node<Label>],
  reordered: [Node<Label>],
  root: Int?,
) {
  require is_tree(nodes, root), reordered.size == nodes.size
  require every n in 0..nodes.size { is_permutation(reordered[n].links, nodes[n].links) }
  claim is_tree(reordered, root)

  prove every shape: Shape {
    if shape.shows_tree(nodes, root) { is_tree(reordered, root) }
  } by {
    layout = Shape { ..shape, links: links_in(reordered) }
    layouts.reordering_keeps_valid(shape, layout)
  }
}

// The way up from any node of a branch leads through its top, to `parent`.
proof fn branch_hangs<Label: Owned>(
  shape: Shape,
  nodes: [Node<Label>],
  parent: Int,
  top: Int,
  end: Int,
  node: Int,
) {
  require shape.is_valid(), shape.links == links_in(nodes), shape.top == 0, shape.twin == 0
  require is_branch(nodes, parent, top, end), top <= node < end
  decreases shape.level(node)
  claim shape.parent(top) == parent

  if top <= shape.parent(node) < end {
    branch_hangs(shape, nodes, parent, top, end, shape.parent(node))
  }
}

// Each node of the branch has a copy in `grown`, which hangs as it does.
spec fn hangs_copy(shape: Shape, grown: Shape, top: Int, end: Int) -> Bool {
  (parent, shift) = (shape.parent(top), shape.size() - top)
  shape.top == 0
    and shape.twin == 0
    and grown.top == 0
    and grown.twin == 0
    and grown.has_root == shape.has_root
    and 0 <= parent < top < end <= shape.size()
    and grown.size() == end + shift
    and (every n in 0..shape.size() {
      (top <= shape.parent(n) < end) == (top < n < end)
        and grown.parent(n) == shape.parent(n)
        and grown.level(n) == shape.level(n)
        and grown.links_of(n) == shape.links_of(n) + if n == parent { [shape.size()] } else { [] }
    })
    and every n in shape.size()..grown.size() {
      grown.parent(n) == (if n == shape.size() { parent } else { shape.parent(n - shift) + shift })
        and grown.level(n) == shape.level(n - shift)
        and grown.links_of(n) == shifted(shape.links_of(n - shift), top, shift)
    }
}

proof fn copy_keeps_parent(shape: Shape, grown: Shape, top: Int, end: Int, node: Int) {
  require shape.is_valid(), hangs_copy(shape, grown, top, end), grown.has(node)
  claim grown.has_valid_parent(node)
}

proof fn copy_keeps_links(shape: Shape, grown: Shape, top: Int, end: Int, node: Int) {
  require shape.is_valid(), hangs_copy(shape, grown, top, end), grown.has(node)
  claim grown.has_valid_links(node, grown.links_of(node).size)
}

proof fn copy_keeps_tree<Label: Owned>(
  nodes: [Node<Label>],
  grown: [Node<Label>],
  root: Int?,
  parent: Int,
  top: Int,
  end: Int,
) {
  require is_tree(nodes, root), (root else 0) == 0
  require is_branch(nodes, parent, top, end), has_copy(nodes, grown, parent, top, end)
  claim is_tree(grown, root)

  prove every any_shape: Shape {
    if any_shape.shows_tree(nodes, root) { is_tree(grown, root) }
  } by {
    if root is none { rehanging.rehung_is_valid(any_shape, 0) }
    shape = rehanging.rehung(any_shape, 0)
    branch_hangs(shape, nodes, parent, top, end, top)
    larger = Shape {
      ..shape,
      links: links_in(grown),
      parents: shape.parents + shifted(shape.parents[top..end], top, nodes.size - top),
      levels: shape.levels + shape.levels[top..end],
    }

    prove every n in 0..shape.size() { (top <= shape.parent(n) < end) == (top < n < end) } by {
      shapes.parent_is_valid(shape, n)
      shapes.parent_is_valid(shape, top)
    }

    prove hangs_copy(shape, larger, top, end)
    prove every n in 0..larger.size() {
      larger.has_valid_parent(n) and larger.has_valid_links(n, larger.links_of(n).size)
    } by {
      copy_keeps_parent(shape, larger, top, end, n)
      copy_keeps_links(shape, larger, top, end, n)
    }

    shape_shows_tree(larger, grown, root)
  }
}

// The nodes that a search has reached hang from each other. It has yet to check their links back.
spec fn has_hung(shape: Shape, is_reached: [Bool]) -> Bool {
  shape.has_valid_tops()
    and shape.twin == shape.top
    and is_reached.size == shape.size()
    and is_reached[shape.top]
    and every n in 0..shape.size() {
      parent = shape.parent(n)
      not is_reached[n]
        or shape.is_top(n)
        or (shape.has(parent)
          and is_reached[parent]
          and shape.level(parent) < shape.level(n)
          and shape.links_of(parent).has(n))
    }
}

// A node's link back and its first `count` links have been checked, and those have been reached.
spec fn is_checked(shape: Shape, is_reached: [Bool], node: Int, count: Int) -> Bool {
  opaque

  links = shape.links_of(node)
  shape.has_valid_links(node, count)
    and (shape.has_root or shape.is_top(node) or links.has(shape.parent(node)))
    and every slot in 0..min(count, links.size) { is_reached.get(links[slot]) == true }
}

spec fn are_waiting(shape: Shape, is_reached: [Bool], waiting: [(Int, Int?)]) -> Bool {
  every (node, came_from) in waiting {
    is_reached.get(node) == true
      and (came_from else no_parent) == shape.parent(node)
      and (came_from is none) == shape.is_top(node)
  }
}

// Each node that's been reached has been checked or is waiting to be, apart from the current one.
spec fn none_is_lost(
  shape: Shape,
  is_reached: [Bool],
  waiting: [(Int, Int?)],
  current: Int?,
) -> Bool {
  every n in 0..is_reached.size {
    not is_reached[n]
      or current == n
      or is_checked(shape, is_reached, n, shape.links_of(n).size)
      or any entry in waiting { entry.0 == n }
  }
}

spec fn with_child(shape: Shape, parent: Int, child: Int) -> Shape {
  if not (0 <= child < shape.parents.size and child < shape.levels.size) { return shape }
  Shape {
    ..shape,
    parents: shape.parents.with_item_at(child, parent),
    levels: shape.levels.with_item_at(child, shape.level(parent) + 1),
  }
}

proof fn reaching_checks_link(shape: Shape, is_reached: [Bool], node: Int, slot: Int) {
  require has_hung(shape, is_reached),
    shape.has(node),
    is_reached[node],
    0 <= slot < shape.links_of(node).size

  child = shape.links_of(node)[slot]

  require shape.has(child), not is_reached[child]
  require is_checked(shape, is_reached, node, slot)

  next = with_child(shape, node, child)
  reached = is_reached.with_item_at(child, true)
  claim has_hung(next, reached)
  claim is_checked(next, reached, node, slot + 1)
  claim every n in 0..shape.size() {
    if is_reached[n] and is_checked(shape, is_reached, n, shape.links_of(n).size) {
      is_checked(next, reached, n, next.links_of(n).size)
    }
  }
}

proof fn checked_shape_is_valid(shape: Shape, is_reached: [Bool]) {
  require has_hung(shape, is_reached),
    none_is_lost(shape, is_reached, [], none),
    not is_reached.has(false)

  claim shape.is_valid()
}

// With a root, no two links lead to the same node, and none leads to the root.
proof fn has_one_parent<Label: Owned>(nodes: [Node<Label>], root: Int) {
  require is_tree(nodes, root)
  claim every n in 0..nodes.size {
    every slot, child in nodes[n].links { child != root and is_only_link(nodes, n, slot) }
  }
}

spec fn is_only_link<Label: Owned>(nodes: [Node<Label>], parent: Int, slot: Int) -> Bool {
  require 0 <= parent < nodes.size, 0 <= slot < nodes[parent].links.size

  every n in 0..nodes.size {
    every s, link in nodes[n].links {
      link != nodes[parent].links[slot] or (n == parent and s == slot)
    }
  }
}

// Each link before slot `count` of node `done` has been given its link back, and no other has.
spec fn links_back<Label: Owned>(
  nodes: [Node<Label>],
  linked: [Node<Label>],
  done: Int,
  count: Int,
) -> Bool {
  linked.size == nodes.size and links_exist(nodes) and every n in 0..nodes.size {
    every slot, child in nodes[n].links {
      linked[child].links
        == if n < done or (n == done and slot < count) {
          [n] + nodes[child].links
        } else {
          nodes[child].links
        }
    }
  }
}

proof fn links_back_keep_tree<Label: Owned>(
  nodes: [Node<Label>],
  linked: [Node<Label>],
  root: Int,
) {
  require is_tree(nodes, root), links_back(nodes, linked, nodes.size, 0)
  require 0 <= root < nodes.size, linked[root].links == nodes[root].links
  claim is_tree(linked, none)

  prove every shape: Shape {
    if shape.shows_tree(nodes, root) { is_tree(linked, none) }
  } by {
    unrooted = Shape { ..shape, links: links_in(linked), has_root: false }

    links_back_keep_valid(shape, unrooted)
  }
}

proof fn links_back_keep_valid(shape: Shape, unrooted: Shape) {
  require shape.is_valid(), shape.has_root, unrooted.size() == shape.size()
  require unrooted == Shape { ..shape, links: unrooted.links, has_root: false }
  require unrooted.links_of(shape.top) == shape.links_of(shape.top)
  require every n in 0..shape.size() {
    n == shape.top or unrooted.links_of(n) == [shape.parent(n)] + shape.links_of(n)
  }

  claim unrooted.is_valid()
}
