// Shows that two walks find a longest path, and that the centers are in its middle.

part of distances

// Each node in the path is the parent of the one before it.
pub spec fn is_path_up(shape: Shape, path: [Int]) -> Bool {
  every at, node in path {
    shape.has(node) and (at == 0 or shape.parent(path[at - 1]) == node)
  }
}

// No node is farther from `from` than `far` is.
spec fn is_farthest(shape: Shape, from: Int, far: Int) -> Bool {
  opaque

  every n in 0..shape.size() { distance(shape, n, from) <= distance(shape, far, from) }
}

proof fn later_is_farther(shape: Shape, order: [Int], a: Int, b: Int) {
  require can_measure(shape), is_breadth_first(shape, order)
  require shape.has(a), shape.has(b), shape.level(a) <= shape.level(b)
  decreases shape.level(b)
  claim distance(shape, a, shape.top) <= distance(shape, b, shape.top)

  if a != shape.top and a != b {
    later_is_farther(shape, order, shape.parent(a), shape.parent(b))
  }
}

// The last node of a walk is the farthest from its first, however the tree is hung to measure that.
proof fn last_is_farthest(walked: Shape, order: [Int], shape: Shape) {
  require can_measure(walked),
    is_breadth_first(walked, order),
    can_measure(shape),
    shape.links == walked.links

  last = order[order.size - 1]
  claim is_farthest(shape, walked.top, last)

  prove every n in 0..shape.size() {
    distance(shape, n, walked.top) <= distance(shape, last, walked.top)
  } by {
    later_is_farther(walked, order, n, last)
    steps = distance(shape, last, walked.top)
    distance_counts_steps(shape, last, walked.top, steps)
    distance_counts_steps(walked, last, walked.top, steps)
    distance_counts_steps(walked, n, walked.top, steps)
    distance_counts_steps(shape, n, walked.top, steps)
  }
}

proof fn path_is_straight(shape: Shape, path: [Int], at: Int) {
  require can_measure(shape), is_path_up(shape, path), 0 <= at < path.size
  decreases at
  claim distance(shape, path[at], shape.top) == distance(shape, path[0], shape.top) - at
  claim distance(shape, path[0], path[at]) == at

  distance_is_mutual(shape, path[0], path[at])
  if at > 0 {
    path_is_straight(shape, path, at - 1)
    parent_is_one_step(shape, path[at - 1], path[0])
    four_points(shape, path[at], path[at], path[0], shape.top)
  }
}

// A node is as far from one end of a longest path or the other as it is from anything.
spec fn is_longest(shape: Shape, a: Int, b: Int) -> Bool {
  can_measure(shape)
    and shape.has(a)
    and shape.has(b)
    and is_farthest(shape, a, b)
    and is_farthest(shape, b, a)
}

proof fn second_walk_is_longest(shape: Shape, start: Int, a: Int, b: Int) {
  require can_measure(shape), shape.has(start), shape.has(a), shape.has(b)
  require is_farthest(shape, start, a), is_farthest(shape, a, b)
  claim is_longest(shape, a, b)

  prove every n in 0..shape.size() { distance(shape, n, b) <= distance(shape, a, b) } by {
    four_points(shape, n, b, a, start)
    distance_is_mutual(shape, a, b)
  }
}

// `middle` is on the path from `a` to `b`, and this far from `b`.
spec fn is_on_path(shape: Shape, a: Int, b: Int, middle: Int, from_b: Int) -> Bool {
  shape.has(middle)
    and distance(shape, middle, b) == from_b
    and distance(shape, middle, a) == distance(shape, a, b) - from_b
}

proof fn middle_reaches_all(shape: Shape, a: Int, b: Int, middle: Int, from_b: Int, steps: Int) {
  require is_longest(shape, a, b), is_on_path(shape, a, b, middle, from_b)
  require from_b <= steps, distance(shape, a, b) - from_b <= steps
  claim reaches_all(shape.links, middle, steps)

  prove every n in 0..shape.size() { is_within(shape.links, middle, n, steps) } by {
    four_points(shape, middle, n, a, b)
    distance_is_mutual(shape, a, b)
    distance_counts_steps(shape, middle, n, steps)
  }
}

spec fn are_middles(shape: Shape, a: Int, b: Int, near: Int, far: Int) -> Bool {
  length = distance(shape, a, b)
  is_longest(shape, a, b)
    and is_on_path(shape, a, b, near, length / 2)
    and is_on_path(shape, a, b, far, (length + 1) / 2)
    and if length % 2 == 0 {
      far == near
    } else {
      shape.is_child(near) and shape.parent(near) == far
    }
}

proof fn others_take_longer(
  shape: Shape,
  a: Int,
  b: Int,
  near: Int,
  far: Int,
  node: Int,
  steps: Int,
) {
  require are_middles(shape, a, b, near, far),
    shape.has(node),
    reaches_all(shape.links, node, steps)

  radius = (distance(shape, a, b) + 1) / 2
  claim steps >= radius and (steps > radius or node == near or node == far)

  distance_counts_steps(shape, node, a, steps)
  distance_counts_steps(shape, node, b, steps)
  four_points(shape, node, near, a, b)
  four_points(shape, node, far, a, b)
  distance_is_mutual(shape, node, far)
}

proof fn middles_are_centers(shape: Shape, a: Int, b: Int, near: Int, far: Int, node: Int) {
  require are_middles(shape, a, b, near, far),
    shape.has(node),
    distance(shape, a, b) < Int.max_value()
  claim is_center(shape.links, node) == (node == near or node == far)

  length = distance(shape, a, b)
  if node == near or node == far {
    prove every other in 0..shape.size() {
      every steps: Int {
        if reaches_all(shape.links, other, steps) { reaches_all(shape.links, node, steps) }
      }
    } by {
      others_take_longer(shape, a, b, near, far, other, steps)
      middle_reaches_all(shape, a, b, node, distance(shape, node, b), steps)
    }
  } else {
    radius = (length + 1) / 2
    middle_reaches_all(shape, a, b, near, length / 2, radius)
    if reaches_all(shape.links, node, radius) {
      others_take_longer(shape, a, b, near, far, node, radius)
    }
  }
}

// The second walk starts where the first one ended, and the path leads from its end to its start.
pub proof fn centers_are_in_middle(
  first: Shape,
  first_order: [Int],
  shape: Shape,
  order: [Int],
  path: [Int],
) {
  require can_measure(first), is_breadth_first(first, first_order), shape.links == first.links
  require can_measure(shape),
    is_breadth_first(shape, order),
    shape.top == first_order[first_order.size - 1]
  require is_path_up(shape, path), 0 < path.size < Int.max_value()
  require path[0] == order[order.size - 1], path[path.size - 1] == shape.top

  near = path[(path.size - 1) / 2]
  far = path[path.size / 2]
  claim every n in 0..shape.size() { is_center(shape.links, n) == (n == near or n == far) }

  last_is_farthest(first, first_order, shape)
  last_is_farthest(shape, order, shape)
  second_walk_is_longest(shape, first.top, shape.top, path[0])
  path_is_straight(shape, path, path.size - 1)
  path_is_straight(shape, path, (path.size - 1) / 2)
  path_is_straight(shape, path, path.size / 2)
  distance_is_mutual(shape, shape.top, path[0])
  distance_is_mutual(shape, near, path[0])
  prove every n in 0..shape.size() { is_center(shape.links, n) == (n == near or n == far) } by {
    middles_are_centers(shape, shape.top, path[0], near, far, n)
  }
}
