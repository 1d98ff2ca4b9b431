// Shows that a tree with no root can be hung from any node, or from any two neighbors.

import ../specs/shapes { Shape, no_parent }

// Hangs a shape from one of its top's neighbors.
spec fn stepped(shape: Shape, node: Int) -> Shape {
  Shape {
    ..shape,
    top: node,
    twin: node,
    parents: range_list(0, shape.size()).map(n => if n == node {
      no_parent
    } else if n == shape.top {
      node
    } else {
      shape.parent(n)
    }),
    levels: range_list(0, shape.size()).map(n => if n == node { 0 } else { shape.level(n) + 1 }),
  }
}

proof fn step_keeps_valid(shape: Shape, node: Int) {
  require shape.is_valid(),
    not shape.has_root,
    shape.twin == shape.top,
    shape.links_of(shape.top).has(node)

  next = stepped(shape, node)
  claim next.is_valid()
}

// Hangs a shape from any node, by a step for each of the node's ancestors.
pub spec fn rehung(shape: Shape, node: Int) -> Shape {
  decreases shape.level(node)

  parent = shape.parent(node)
  if shape.is_top(node) or shape.level(parent) >= shape.level(node) { return shape }
  stepped(rehung(shape, parent), node)
}

pub proof fn rehung_is_valid(shape: Shape, node: Int) {
  require shape.is_valid(), not shape.has_root, shape.twin == shape.top, shape.has(node)
  decreases shape.level(node)

  next = rehung(shape, node)
  claim next.is_valid()
    and next.links == shape.links
    and not next.has_root
    and next.top == node
    and next.twin == node

  if not shape.is_top(node) {
    rehung_is_valid(shape, shape.parent(node))
    step_keeps_valid(rehung(shape, shape.parent(node)), node)
  }
}

pub spec fn with_twin(shape: Shape, twin: Int) -> Shape {
  if not 0 <= shape.top < shape.parents.size { return shape }
  Shape { ..shape, twin, parents: shape.parents.with_item_at(shape.top, twin) }
}

pub proof fn twin_keeps_valid(shape: Shape, twin: Int) {
  require shape.is_valid(),
    not shape.has_root,
    shape.twin == shape.top,
    shape.links_of(shape.top).has(twin)

  next = with_twin(shape, twin)
  claim next.is_valid()
    and next.tops() == [shape.top, twin]
    and next.links == shape.links
    and not next.has_root
}
