// Lemmas for hanging a tree.

part of hanging

import ../forms { unplaced }

// The shape has the tree's links, hung from these tops.
spec fn hangs_from<Label: Owned>(shape: Shape, tree: Tree<Label>, tops: [Int]) -> Bool {
  shape.describes(tree) and shape.tops() == tops
}

// The tops are the root, or else any one node or two neighbors.
spec fn are_tops<Label: Owned>(tree: Tree<Label>, tops: [Int]) -> Bool {
  if tree.root is some(root) { return tops == [root] }
  1 <= tops.size <= 2
    and 0 <= tops[0] < tree.nodes.size
    and (tops.size == 1 or tree.nodes[tops[0]].links.has(tops[1]))
}

// The parents that have been found are the shape's.
spec fn parents_agree(shape: Shape, parents: [Int?], places: [Int]) -> Bool {
  parents.size == places.size
    and every n in 0..places.size { places[n] == unplaced or is_parent(shape, n, parents[n]) }
}

proof fn tree_hangs<Label: Owned>(tree: Tree<Label>, tops: [Int]) {
  require are_tops(tree, tops)
  claim any shape: Shape { hangs_from(shape, tree, tops) }

  prove every first: Shape {
    if first.shows_tree(tree.nodes, tree.root) {
      any shape: Shape { hangs_from(shape, tree, tops) }
    }
  } by {
    if tree.root is none {
      rehung_is_valid(first, tops[0])
      if tops.size == 2 { twin_keeps_valid(rehung(first, tops[0]), tops[1]) }
    }
  }
}

// How far `hang_from` has got, told of every shape that the tree has from these tops.
spec fn has_hung<Label: Owned>(
  tree: Tree<Label>,
  tops: [Int],
  parents: [Int?],
  order: [Int],
  places: [Int],
  visited: Int,
  slot: Int,
) -> Bool {
  opaque

  every shape: Shape {
    if hangs_from(shape, tree, tops) {
      has_walked(shape, order, places, visited, slot) and parents_agree(shape, parents, places)
    }
  }
}

spec fn first_places(size: Int, tops: [Int]) -> [Int] {
  range_list(0, size)
    .map(n => if tops.get(0) == n { 0 } else if tops.get(1) == n { 1 } else { unplaced })
}

proof fn hanging_starts<Label: Owned>(tree: Tree<Label>, tops: [Int], parents: [Int?]) {
  require are_tops(tree, tops), parents.size == tree.nodes.size
  require if tops.size == 1 {
    parents[tops[0]] is none
  } else {
    parents[tops[0]] == tops[1] and parents[tops[1]] == tops[0]
  }

  places = first_places(tree.nodes.size, tops)
  claim has_hung(tree, tops, parents, tops, places, 0, 0)
}

proof fn hanging_goes_on<Label: Owned>(
  tree: Tree<Label>,
  tops: [Int],
  parents: [Int?],
  order: [Int],
  places: [Int],
  visited: Int,
) {
  require are_tops(tree, tops),
    has_hung(tree, tops, parents, order, places, visited, 0),
    0 <= visited < tree.nodes.size
  claim visited < order.size and 0 <= order[visited] < tree.nodes.size

  tree_hangs(tree, tops)
  prove every shape: Shape {
    if hangs_from(shape, tree, tops) {
      visited < order.size and 0 <= order[visited] < tree.nodes.size
    }
  } by {
    walks.walk_goes_on(shape, order, places, visited)
  }
}

proof fn hanging_follows_link<Label: Owned>(
  tree: Tree<Label>,
  tops: [Int],
  parents: [Int?],
  order: [Int],
  places: [Int],
  visited: Int,
  slot: Int,
) {
  require has_hung(tree, tops, parents, order, places, visited, slot), 0 <= visited < order.size
  require parents.size == tree.nodes.size, places.size == tree.nodes.size

  node = order[visited]

  require 0 <= node < tree.nodes.size, 0 <= slot < tree.nodes[node].links.size

  link = tree.nodes[node].links[slot]
  next_parents = if parents[node] == link { parents } else { parents.with_item_at(link, node) }
  next_order = if parents[node] == link { order } else { order + [link] }
  next_places = if parents[node] == link { places } else { places.with_item_at(link, order.size) }
  claim has_hung(tree, tops, next_parents, next_order, next_places, visited, slot + 1)

  prove every shape: Shape {
    if hangs_from(shape, tree, tops) {
      has_walked(shape, next_order, next_places, visited, slot + 1)
        and parents_agree(shape, next_parents, next_places)
    }
  } by {
    walks.walk_follows_link(shape, order, places, visited, slot)
  }
}

proof fn hanging_moves_on<Label: Owned>(
  tree: Tree<Label>,
  tops: [Int],
  parents: [Int?],
  order: [Int],
  places: [Int],
  visited: Int,
) {
  require 0 <= visited < order.size, 0 <= order[visited] < tree.nodes.size

  count = tree.nodes[order[visited]].links.size

  require has_hung(tree, tops, parents, order, places, visited, count)

  claim has_hung(tree, tops, parents, order, places, visited + 1, 0)
}

spec fn found_shape<Label: Owned>(
  tree: Tree<Label>,
  tops: [Int],
  parents: [Int?],
  places: [Int],
) -> Shape {
  Shape {
    links: shapes.links_in(tree.nodes),
    has_root: tree.root is not none,
    top: tops.first() else 0,
    twin: tops.last() else 0,
    parents: parents.map(parent => parent else no_parent),
    levels: places,
  }
}

proof fn hanging_ends<Label: Owned>(
  tree: Tree<Label>,
  tops: [Int],
  parents: [Int?],
  order: [Int],
  places: [Int],
) {
  require are_tops(tree, tops), order.size >= tree.nodes.size
  require has_hung(tree, tops, parents, order, places, tree.nodes.size, 0)

  found = found_shape(tree, tops, parents, places)
  claim is_hanging(found, tree, tops, parents, order)

  tree_hangs(tree, tops)
  prove every shape: Shape {
    if hangs_from(shape, tree, tops) { is_hanging(found, tree, tops, parents, order) }
  } by {
    walks.walk_ends(shape, order, places)
  }
}

spec fn is_hanging<Label: Owned>(
  shape: Shape,
  tree: Tree<Label>,
  tops: [Int],
  parents: [Int?],
  order: [Int],
) -> Bool {
  hangs_from(shape, tree, tops)
    and is_breadth_first(shape, order)
    and parents.size == shape.size()
    and every n in 0..parents.size { is_parent(shape, n, parents[n]) }
}

spec fn is_parent(shape: Shape, node: Int, parent: Int?) -> Bool {
  (parent else no_parent) == shape.parent(node)
    and (parent is none) == (shape.parent(node) == no_parent)
}
