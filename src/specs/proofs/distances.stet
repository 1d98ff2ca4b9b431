// Lemmas about distances in a tree. They all come from one idea: the way from the later of two
// nodes to the earlier one begins at its parent.

part of distances

// The shape has one top and no root, and no two of its nodes have the same level.
pub spec fn can_measure(shape: Shape) -> Bool {
  opaque

  shape.is_valid()
    and not shape.has_root
    and shape.twin == shape.top
    and shape.level(shape.top) == 0
    and every a in 0..shape.size() {
      every b in 0..shape.size() { a == b or shape.level(a) != shape.level(b) }
    }
}

pub spec fn distance(shape: Shape, a: Int, b: Int) -> Int {
  opaque

  decreases shape.level(a) + shape.level(b)
  claim result >= 0

  if shape.level(a) > max(shape.level(b), shape.level(shape.parent(a))) {
    1 + distance(shape, shape.parent(a), b)
  } else if shape.level(b) > max(shape.level(a), shape.level(shape.parent(b))) {
    1 + distance(shape, a, shape.parent(b))
  } else {
    0
  }
}

pub proof fn walk_can_measure(shape: Shape, order: [Int]) {
  require shape.is_valid(),
    not shape.has_root,
    shape.twin == shape.top,
    is_breadth_first(shape, order)
  claim can_measure(shape)
}

proof fn distance_is_mutual(shape: Shape, a: Int, b: Int) {
  require can_measure(shape), shape.has(a), shape.has(b)
  decreases shape.level(a) + shape.level(b)
  claim distance(shape, a, b) == distance(shape, b, a) and (distance(shape, a, b) == 0) == (a == b)

  later = if shape.level(a) >= shape.level(b) { a } else { b }
  other = if later == a { b } else { a }
  if a != b { distance_is_mutual(shape, shape.parent(later), other) }
}

proof fn parent_is_one_step(shape: Shape, child: Int, from: Int) {
  require can_measure(shape), shape.is_child(child), shape.has(from)
  decreases shape.level(from)
  claim (distance(shape, from, child) - distance(shape, from, shape.parent(child))).abs() == 1

  if shape.level(from) > shape.level(child) { parent_is_one_step(shape, child, shape.parent(from)) }
}

spec fn lifted(shape: Shape, last: Int, node: Int) -> Int {
  if node == last { shape.parent(last) } else { node }
}

// The four-point condition, which sets a tree's distances apart from those of other graphs. With
// `w == x`, it's the triangle inequality.
proof fn four_points(shape: Shape, w: Int, x: Int, y: Int, z: Int) {
  require can_measure(shape), shape.has(w), shape.has(x), shape.has(y), shape.has(z)
  decreases shape.level(w) + shape.level(x) + shape.level(y) + shape.level(z)
  claim distance(shape, w, x) + distance(shape, y, z) <= max(
    distance(shape, w, y) + distance(shape, x, z),
    distance(shape, w, z) + distance(shape, x, y),
  )

  if w == y or w == z or x == y or x == z {
    distance_is_mutual(shape, w, x)
    return
  }

  // Moving the latest node up to its parent shortens all three sums by the same amount.
  last = later_of(shape, later_of(shape, w, x), later_of(shape, y, z))
  four_points(
    shape,
    lifted(shape, last, w),
    lifted(shape, last, x),
    lifted(shape, last, y),
    lifted(shape, last, z),
  )
}

spec fn later_of(shape: Shape, a: Int, b: Int) -> Int {
  opaque

  claim (result == a or result == b)
    and shape.level(result) >= shape.level(a)
    and shape.level(result) >= shape.level(b)

  if shape.level(a) >= shape.level(b) { a } else { b }
}

proof fn link_is_one_step(shape: Shape, node: Int, link: Int, to: Int) {
  require can_measure(shape), shape.has(node), shape.has(to), shape.links_of(node).has(link)
  claim shape.has(link) and (distance(shape, node, to) - distance(shape, link, to)).abs() == 1

  // One end of a link is the other's child.
  parent_is_one_step(shape, if shape.parent(node) == link { node } else { link }, to)
}

// The first step on the way from one node to another.
spec fn toward(shape: Shape, from: Int, to: Int) -> Int {
  decreases shape.level(to)

  parent = shape.parent(to)
  if shape.level(to) <= max(shape.level(from), shape.level(parent)) { return shape.parent(from) }
  if parent == from { to } else { toward(shape, from, parent) }
}

proof fn toward_is_nearer(shape: Shape, from: Int, to: Int) {
  require can_measure(shape), shape.has(from), shape.has(to), from != to
  decreases shape.level(to)

  step = toward(shape, from, to)
  claim shape.links_of(from).has(step) and distance(shape, step, to) < distance(shape, from, to)

  if shape.level(to) > shape.level(from) and shape.parent(to) != from {
    toward_is_nearer(shape, from, shape.parent(to))
  }
}

proof fn distance_counts_steps(shape: Shape, from: Int, to: Int, steps: Int) {
  require can_measure(shape), shape.has(from), shape.has(to)
  decreases max(steps, 0)
  claim is_within(shape.links, from, to, steps) == (distance(shape, from, to) <= steps)

  if steps > 0 and from != to {
    toward_is_nearer(shape, from, to)
    prove every link in shape.links_of(from) {
      is_within(shape.links, link, to, steps - 1) == (distance(shape, link, to) < steps)
        and distance(shape, from, to) <= distance(shape, link, to) + 1
    } by {
      link_is_one_step(shape, from, link, to)
      distance_counts_steps(shape, link, to, steps - 1)
    }
  }
}
