// Follows a breadth-first walk down a shape, one link at a time. A walk lists the nodes in `order`,
// and `places` has each node's index there.

import ../forms { unplaced }
import ../specs/pairings { are_inverses }
import ../specs/shapes { Shape, links_are_valid }

// The shape's levels are the places in a finished walk.
pub spec fn is_breadth_first(shape: Shape, order: [Int]) -> Bool {
  order.size == shape.size()
    and are_inverses(shape.levels, order)
    and starts_at_tops(shape, order)
    and keeps_turns(shape, shape.levels)
}

spec fn starts_at_tops(shape: Shape, order: [Int]) -> Bool {
  order.size >= shape.top_count()
    and order[0] == shape.top
    and order[shape.top_count() - 1] == shape.twin
}

// Children come in the order of their parents, and then of their parents' links.
pub spec fn keeps_turns(shape: Shape, places: [Int]) -> Bool {
  opaque

  every a in 0..shape.size() {
    every b in 0..shape.size() {
      if shape.is_child(a)
          and shape.is_child(b)
          and place(places, a) != unplaced
          and place(places, b) != unplaced {
        if is_before(shape, places, a, place(places, shape.parent(b)), shape.slot(b)) {
          place(places, a) < place(places, b)
        }
      }
    }
  }
}

spec fn place(places: [Int], node: Int) -> Int { places.get(node) else unplaced }

// The link to this child comes before link `slot` of the node at place `visited`.
spec fn is_before(shape: Shape, places: [Int], child: Int, visited: Int, slot: Int) -> Bool {
  above = place(places, shape.parent(child))
  above != unplaced and (above < visited or (above == visited and shape.slot(child) < slot))
}

// The two lists undo each other, for the nodes that have a place so far.
pub spec fn agree(places: [Int], order: [Int]) -> Bool {
  (every p in 0..order.size { 0 <= order[p] < places.size and places[order[p]] == p })
    and every n in 0..places.size {
      places[n] == unplaced or (0 <= places[n] < order.size and order[places[n]] == n)
    }
}

// The walk has followed each link before link `slot` of the node at place `visited`.
pub spec fn has_walked(shape: Shape, order: [Int], places: [Int], visited: Int, slot: Int) -> Bool {
  opaque

  places.size == shape.size()
    and agree(places, order)
    and starts_at_tops(shape, order)
    and keeps_turns(shape, places)
    and every n in 0..shape.size() {
      if shape.is_child(n) {
        (places[n] != unplaced) == is_before(shape, places, n, visited, slot)
          and (places[n] == unplaced or place(places, shape.parent(n)) < places[n])
      }
    }
}

pub proof fn walk_starts(shape: Shape, order: [Int], places: [Int]) {
  require shape.is_valid(), places.size == shape.size(), agree(places, order), order == shape.tops()
  claim has_walked(shape, order, places, 0, 0)
}

pub proof fn walk_agrees(shape: Shape, order: [Int], places: [Int], visited: Int, slot: Int) {
  require has_walked(shape, order, places, visited, slot)
  claim places.size == shape.size() and agree(places, order)
}

// A link leads to a node that has a place exactly when it leads up.
pub proof fn walk_follows_link(shape: Shape, order: [Int], places: [Int], visited: Int, slot: Int) {
  require shape.is_valid(),
    has_walked(shape, order, places, visited, slot),
    0 <= visited < order.size

  node = order[visited]

  require 0 <= slot < shape.links_of(node).size

  link = shape.links_of(node)[slot]
  claim 0 <= link < places.size
    and if shape.parent(node) == link {
      places[link] != unplaced and has_walked(shape, order, places, visited, slot + 1)
    } else {
      places[link] == unplaced
        and shape.is_child(link)
        and shape.parent(link) == node
        and has_walked(
          shape,
          order + [link],
          places.with_item_at(link, order.size),
          visited,
          slot + 1,
        )
    }
}

pub proof fn walk_moves_on(shape: Shape, order: [Int], places: [Int], visited: Int) {
  require shape.is_valid(), 0 <= visited < order.size

  count = shape.links_of(order[visited]).size

  require has_walked(shape, order, places, visited, count)

  claim has_walked(shape, order, places, visited + 1, 0)
}

proof fn stopped_walk_has_placed(
  shape: Shape,
  order: [Int],
  places: [Int],
  visited: Int,
  node: Int,
) {
  require shape.is_valid(),
    has_walked(shape, order, places, visited, 0),
    visited >= order.size,
    shape.has(node)
  decreases shape.level(node)
  claim place(places, node) != unplaced

  if shape.is_child(node) {
    stopped_walk_has_placed(shape, order, places, visited, shape.parent(node))
  }
}

// A walk doesn't run out of nodes before it has visited them all.
pub proof fn walk_goes_on(shape: Shape, order: [Int], places: [Int], visited: Int) {
  require shape.is_valid(),
    has_walked(shape, order, places, visited, 0),
    0 <= visited < shape.size()
  claim visited < order.size and shape.has(order[visited])

  if visited >= order.size {
    prove every n in 0..places.size { places[n] != unplaced } by {
      stopped_walk_has_placed(shape, order, places, visited, n)
    }

    pigeonhole_in_range(places, at => at, 0, order.size)
  }
}

pub proof fn walk_ends(shape: Shape, order: [Int], places: [Int]) {
  require shape.is_valid(),
    has_walked(shape, order, places, shape.size(), 0),
    order.size >= shape.size()

  walked = Shape { ..shape, levels: places }
  claim walked.is_valid() and is_breadth_first(walked, order)

  pigeonhole_in_range(order, node => node, 0, shape.size())
  prove are_inverses(places, order)

  prove every n in 0..shape.size() { walked.has_valid_links(n, walked.links_of(n).size) }
}

pub proof fn turns_decide_order(shape: Shape, order: [Int], a: Int, b: Int) {
  require shape.is_valid(), is_breadth_first(shape, order), shape.is_child(a), shape.is_child(b)

  (above_a, above_b) = (shape.level(shape.parent(a)), shape.level(shape.parent(b)))
  claim if above_a < above_b or (above_a == above_b and shape.slot(a) < shape.slot(b)) {
    shape.level(a) < shape.level(b)
  }
}
