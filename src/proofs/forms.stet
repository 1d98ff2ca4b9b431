// Shows that equal trees get the same form. Their ranks mean the same, so the walks that number
// them come to the same rank at each place.

part of forms

// What a form was made from: a ranked tree, its layout, and the order of a walk down that.
spec data Traversal<Label: Owned> { ranked: Ranked<Label>, layout: Shape, order: List<Int> }

spec fn Traversal.is_valid<Label: Owned + Ordered>(self) -> Bool {
  is_layout(@layout, @ranked)
    and is_breadth_first(@layout, @order)
    and @ranked.rank(@layout.top) <= @ranked.rank(@layout.twin)
}

spec fn Traversal.node(self, place: Int) -> Int { @order.get(place) else -1 }

spec fn Traversal.rank(self, place: Int) -> Int { @ranked.rank(@node(place)) }

// The place of the parent of the node at `place`, and which of the parent's links leads there.
spec fn Traversal.source(self, place: Int) -> (Int, Int) {
  (@layout.level(@layout.parent(@node(place))), @layout.slot(@node(place)))
}

spec fn Traversal.links(self, place: Int) -> [Int] {
  renumbered(@layout.links_of(@node(place)), @layout.levels)
}

spec fn Traversal.gives<Label: Owned + Ordered>(
  self,
  tree: Tree<Label>,
  form: Form<Label>,
) -> Bool {
  @is_valid()
    and is_ranking_of(@ranked, tree)
    and form.has_root == (tree.root is not none)
    and form.nodes.size == @order.size
    and every place, node in form.nodes {
      node.label == tree.nodes[@node(place)].label
        and node.arrangement == tree.nodes[@node(place)].arrangement
        and node.links == @links(place)
    }
}

pub spec fn is_form_of<Label: Owned + Ordered>(form: Form<Label>, tree: Tree<Label>) -> Bool {
  opaque

  any traversal: Traversal<Label> { traversal.gives(tree, form) }
}

proof fn traversal_gives_form<Label: Owned + Ordered>(
  traversal: Traversal<Label>,
  tree: Tree<Label>,
  form: Form<Label>,
) {
  require traversal.gives(tree, form)
  claim is_form_of(form, tree)
}

// A rank stands for the same sketch in both trees.
spec fn mean_the_same<Label: Owned + Ordered>(a: Ranked<Label>, b: Ranked<Label>) -> Bool {
  opaque

  every m in 0..a.nodes.size {
    every n in 0..b.nodes.size { a.rank(m) != b.rank(n) or a.sketch(m) == b.sketch(n) }
  }
}

spec fn start_alike<Label: Owned + Ordered>(a: Traversal<Label>, b: Traversal<Label>) -> Bool {
  a.is_valid()
    and b.is_valid()
    and a.order.size == b.order.size
    and mean_the_same(a.ranked, b.ranked)
    and mean_the_same(b.ranked, a.ranked)
    and a.layout.top_count() == b.layout.top_count()
    and a.ranked.rank(a.layout.top) == b.ranked.rank(b.layout.top)
    and a.ranked.rank(a.layout.twin) == b.ranked.rank(b.layout.twin)
}

proof fn ranks_mean_the_same<Label: Owned + Ordered>(
  from: Tree<Label>,
  to: Tree<Label>,
  a: Ranked<Label>,
  b: Ranked<Label>,
  partners: [Int],
) {
  require is_ranking_of(a, from), is_ranking_of(b, to)
  require turns_into(from, to, partners)
  claim mean_the_same(a, b) and mean_the_same(b, a)

  prove every m in 0..a.nodes.size {
    every n in 0..b.nodes.size { a.rank(m) != b.rank(n) or a.sketch(m) == b.sketch(n) }
  } by {
    partners_rank_alike(from, to, a, b, partners, m)
    ranks_follow_sketches(b, partners[m], n)
  }
}

proof fn equal_trees_start_alike<Label: Owned + Ordered>(
  from: Tree<Label>,
  to: Tree<Label>,
  a: Traversal<Label>,
  b: Traversal<Label>,
  partners: [Int],
) {
  require a.is_valid(), b.is_valid(), is_ranking_of(a.ranked, from), is_ranking_of(b.ranked, to)
  require turns_into(from, to, partners)
  claim start_alike(a, b)

  ranks_mean_the_same(from, to, a.ranked, b.ranked, partners)
  partners_rank_alike(from, to, a.ranked, b.ranked, partners, a.layout.top)
  partners_rank_alike(from, to, a.ranked, b.ranked, partners, a.layout.twin)
}

spec fn agree_at<Label: Owned>(a: Traversal<Label>, b: Traversal<Label>, place: Int) -> Bool {
  a.rank(place) == b.rank(place)
    and (place < a.layout.top_count() or a.source(place) == b.source(place))
}

// The link that leads to the child at `place` of `a` is in `b` too. So `b` has its child at that
// place, unless it has an earlier link's child there.
proof fn child_is_no_earlier<Label: Owned + Ordered>(
  a: Traversal<Label>,
  b: Traversal<Label>,
  place: Int,
) {
  require start_alike(a, b), a.layout.top_count() <= place < a.order.size
  require every earlier in 0..place { agree_at(a, b, earlier) }

  (above, slot) = (a.source(place).0, a.source(place).1)
  claim agree_at(a, b, place)
    or b.source(place).0 < above
    or (b.source(place).0 == above and b.source(place).1 < slot)

  child = a.node(place)
  sketch_tells_child(a.layout, a.ranked, child)
  prove a.ranked.sketch(a.node(above)) == b.ranked.sketch(b.node(above))
  sketch_tells_link(b.layout, b.ranked, b.node(above), slot)
  like = b.layout.links_of(b.node(above))[slot]
  its_place = b.layout.level(like)
  prove b.source(its_place) == a.source(place) and its_place >= a.layout.top_count()
  if its_place < place {
    sketch_tells_child(a.layout, a.ranked, a.node(its_place))
  } else {
    walks.turns_decide_order(b.layout, b.order, like, b.node(place))
  }
}

proof fn walks_agree<Label: Owned + Ordered>(a: Traversal<Label>, b: Traversal<Label>, count: Int) {
  require start_alike(a, b), 0 <= count <= a.order.size
  decreases count
  claim every place in 0..count { agree_at(a, b, place) }

  if count == 0 { return }
  walks_agree(a, b, count - 1)
  if count > a.layout.top_count() {
    // Neither walk's child can come from an earlier link than the other's.
    child_is_no_earlier(a, b, count - 1)
    child_is_no_earlier(b, a, count - 1)
  }
}

proof fn places_are_alike<Label: Owned + Ordered>(
  a: Traversal<Label>,
  b: Traversal<Label>,
  place: Int,
) {
  require start_alike(a, b), 0 <= place < a.order.size

  (m, n) = (a.node(place), b.node(place))
  claim a.ranked.sketch(m) == b.ranked.sketch(n) and a.links(place) == b.links(place)

  walks_agree(a, b, a.order.size)
  prove a.ranked.sketch(m) == b.ranked.sketch(n)
  layouts.links_are_standard(a.layout, a.ranked, m)
  layouts.links_are_standard(b.layout, b.ranked, n)
  prove every slot in 0..a.links(place).size { a.links(place)[slot] == b.links(place)[slot] } by {
    sketch_tells_link(a.layout, a.ranked, m, slot)
    sketch_tells_link(b.layout, b.ranked, n, slot)
    if a.ranked.sketch(m).link_ranks[slot] != parent_rank {
      below = a.links(place)[slot]
      sketch_tells_child(b.layout, b.ranked, b.node(below))
    }
  }
}

pub proof fn partners_share_form<Label: Owned + Ordered>(
  from: Tree<Label>,
  to: Tree<Label>,
  from_form: Form<Label>,
  to_form: Form<Label>,
  partners: [Int],
) {
  require is_form_of(from_form, from), is_form_of(to_form, to)
  require turns_into(from, to, partners)
  claim from_form == to_form

  prove every a: Traversal<Label> {
    every b: Traversal<Label> {
      if a.gives(from, from_form) and b.gives(to, to_form) { from_form == to_form }
    }
  } by {
    equal_trees_start_alike(from, to, a, b, partners)
    prove every place in 0..a.order.size { from_form.nodes[place] == to_form.nodes[place] } by {
      places_are_alike(a, b, place)
    }
  }
}

pub spec fn is_standardized<Label: Owned + Ordered>(
  standard: Standardized<Label>,
  tree: Tree<Label>,
) -> Bool {
  is_form_of(standard.form, tree)
    and is_correspondence(tree.nodes, standard.form.nodes, standard.positions)
    and are_inverses(standard.positions, standard.originals)
    and pairs_roots(tree.root, if standard.form.has_root { 0 } else { none }, standard.positions)
}

pub proof fn forms_are_exact<Label: Owned + Ordered>(
  from: Tree<Label>,
  to: Tree<Label>,
  source: Standardized<Label>,
  target: Standardized<Label>,
) {
  require is_standardized(source, from), is_standardized(target, to)
  claim (source.form == target.form) == are_equal(from, to)

  if source.form == target.form {
    pairing = Pairing { partners: renumbered(source.positions, target.originals) }
    correspondences_meet(
      from.nodes, to.nodes, source.form.nodes, source.positions, target.positions, target.originals,
      pairing.partners,
    )
  } else {
    prove every pairing: Pairing { not turns_into(from, to, pairing.partners) } by {
      partners_share_form(from, to, source.form, target.form, pairing.partners)
    }
  }
}

proof fn form_is_tree<Label: Owned + Equal>(
  tree: Tree<Label>,
  nodes: [Node<Label>],
  positions: [Int],
) {
  root = tree.root.map(_ => 0)

  require is_correspondence(tree.nodes, nodes, positions), pairs_roots(tree.root, root, positions)

  claim is_tree(nodes, root)

  originals = pairings.inverse(positions)
  pairings.correspondence_reverses(tree.nodes, nodes, positions)
  prove every shape: Shape {
    if shape.shows_tree(tree.nodes, tree.root) { is_tree(nodes, root) }
  } by {
    moved = Shape {
      links: shapes.links_in(nodes),
      has_root: shape.has_root,
      top: positions[shape.top],
      twin: positions[shape.top],
      parents: originals.map(node => positions.get(shape.parent(node)) else shapes.no_parent),
      levels: originals.map(node => shape.level(node)),
    }

    renumbering_keeps_valid(shape, moved, positions, originals)
  }
}

proof fn renumbering_keeps_valid(shape: Shape, moved: Shape, positions: [Int], originals: [Int]) {
  require shape.is_valid(),
    are_inverses(positions, originals),
    positions.size == shape.size(),
    moved.size() == shape.size()
  require moved.has_root == shape.has_root,
    positions.get(shape.top) == moved.top,
    positions.get(shape.twin) == moved.twin
  require moved.parents
    == originals.map(node => positions.get(shape.parent(node)) else shapes.no_parent)
  require moved.levels == originals.map(node => shape.level(node))
  require every n in 0..positions.size {
    is_permutation(moved.links_of(positions[n]), renumbered(shape.links_of(n), positions))
  }

  claim moved.is_valid()

  laid = Shape {
    ..moved,
    links: originals.map(node => renumbered(shape.links_of(node), positions)),
  }

  prove every n in 0..laid.size() { laid.has_valid_parent(n) } by {
    shapes.parent_is_valid(shape, originals[n])
  }

  prove every n in 0..laid.size() { laid.has_valid_links(n, laid.links_of(n).size) } by {
    shapes.links_are_valid(shape, originals[n])
  }

  layouts.reordering_keeps_valid(laid, moved)
}

// What `number_new` leaves in its two lists.
spec fn with_new(positions: [Int], originals: [Int], nodes: [Int]) -> ([Int], [Int]) {
  node = nodes.last() else return (positions, originals)
  (places, order) = with_new(positions, originals, nodes[..nodes.size - 1])
  if places.get(node) != unplaced { return (places, order) }
  (places.with_item_at(node, order.size), order + [node])
}

proof fn new_numbers_follow_links(
  layout: Shape,
  positions: [Int],
  originals: [Int],
  visited: Int,
  count: Int,
) {
  require layout.is_valid(),
    has_walked(layout, originals, positions, visited, 0),
    0 <= visited < originals.size

  links = layout.links_of(originals[visited])

  require 0 <= count <= links.size
  decreases count

  after = with_new(positions, originals, links[..count])
  claim has_walked(layout, after.1, after.0, visited, count) and originals.is_prefix_of(after.1)

  if count > 0 {
    new_numbers_follow_links(layout, positions, originals, visited, count - 1)
    (earlier_places, earlier_order) = with_new(positions, originals, links[..count - 1])
    walks.walk_follows_link(layout, earlier_order, earlier_places, visited, count - 1)
  }
}
