// Shows that a rearrangement which leaves the tree looking the same keeps each node in its group.

part of symmetry

// If an allowed order has the ranks of the original, each link has made an allowed move.
proof fn order_moves_link(
  order: [Int],
  links: [Int],
  arrangement: Arrangement,
  rank_of: fn(Int) -> Int,
  from: Int,
  to: Int,
) {
  require is_allowed_order(order, links, arrangement),
    order.map(rank_of) == links.map(rank_of),
    order.all_distinct(link => link)
  require 0 <= from < links.size, 0 <= to < order.size, order[to] == links[from]

  ranks = links.map(rank_of)
  claim can_move(ranks, arrangement, from, to)
}

// A symmetry takes a node's links, in their standard order, to an allowed order of its partner's.
proof fn symmetry_moves_links<Label: Owned + Ordered>(
  tree: Tree<Label>,
  layout: Shape,
  ranked: Ranked<Label>,
  partners: [Int],
  node: Int,
) {
  require is_ranking_of(ranked, tree),
    is_layout(layout, ranked),
    turns_into(tree, tree, partners),
    ranked.has(node)

  (partner, links) = (partners[node], layout.links_of(node))
  moved = renumbered(links, partners)
  claim is_allowed_order(layout.links_of(partner), moved, tree.nodes[node].arrangement)
  claim ranked.link_ranks(partner, moved) == ranked.sketch(node).link_ranks

  arrangement = tree.nodes[node].arrangement
  own = renumbered(tree.nodes[node].links, partners)
  layouts.links_are_standard(layout, ranked, node)
  pairings.renumbering_keeps_order_allowed(links, tree.nodes[node].links, arrangement, partners)
  pairings.allowed_order_reverses(moved, own, arrangement)
  pairings.allowed_orders_chain(tree.nodes[partner].links, own, moved, arrangement)
  partners_rank_alike(tree, tree, ranked, ranked, partners, node)
  prove every slot in 0..links.size {
    ranked.link_rank(partner, moved[slot]) == ranked.link_rank(node, links[slot])
  } by {
    partners_rank_alike(tree, tree, ranked, ranked, partners, links[slot])
  }
}

proof fn symmetry_keeps_class<Label: Owned + Ordered>(
  tree: Tree<Label>,
  layout: Shape,
  ranked: Ranked<Label>,
  partners: [Int],
  child: Int,
) {
  require is_ranking_of(ranked, tree),
    is_layout(layout, ranked),
    turns_into(tree, tree, partners),
    layout.is_child(child)

  (parent, partner) = (layout.parent(child), partners[child])
  claim class_at(ranked, parent, layout.slot(child))
    == class_at(ranked, layout.parent(partner), layout.slot(partner))

  sketch_tells_child(layout, ranked, child)
  partners_rank_alike(tree, tree, ranked, ranked, partners, child)
  partners_rank_alike(tree, tree, ranked, ranked, partners, parent)
  sketch_tells_child(layout, ranked, partner)
  above = partners[parent]
  arrangement = tree.nodes[parent].arrangement
  symmetry_moves_links(tree, layout, ranked, partners, parent)
  layouts.links_are_standard(layout, ranked, above)
  order_moves_link(
    layout.links_of(above),
    renumbered(layout.links_of(parent), partners),
    arrangement,
    link => ranked.link_rank(above, link),
    layout.slot(child),
    layout.slot(partner),
  )
  classes_are_exact(
    ranked.sketch(parent).link_ranks,
    arrangement,
    layout.slot(child),
    layout.slot(partner),
  )
}

proof fn numbers_follow_parents<Label: Owned + Ordered>(
  layout: Shape,
  ranked: Ranked<Label>,
  numbers: [Int],
  a: Int,
  b: Int,
) {
  require is_numbered(layout, ranked, numbers), layout.has(a), layout.has(b)
  claim (numbers[a] == numbers[b]) == should_share(layout, ranked, numbers, a, b)
}

proof fn symmetry_keeps_number<Label: Owned + Ordered>(
  tree: Tree<Label>,
  layout: Shape,
  ranked: Ranked<Label>,
  numbers: [Int],
  partners: [Int],
  node: Int,
) {
  require is_ranking_of(ranked, tree),
    is_numbered(layout, ranked, numbers),
    turns_into(tree, tree, partners),
    ranked.has(node)
  decreases layout.level(node)
  claim numbers[node] == numbers[partners[node]]

  partners_rank_alike(tree, tree, ranked, ranked, partners, node)
  numbers_follow_parents(layout, ranked, numbers, node, partners[node])
  if layout.is_child(node) {
    symmetry_keeps_number(tree, layout, ranked, numbers, partners, layout.parent(node))
    symmetry_keeps_class(tree, layout, ranked, partners, node)
  }
}

proof fn symmetric_nodes_share_numbers<Label: Owned + Ordered>(
  tree: Tree<Label>,
  ranked: Ranked<Label>,
  numbers: [Int],
  a: Int,
  b: Int,
) {
  require is_ranking_of(ranked, tree), ranked.has(a), ranked.has(b), numbers.size == tree.nodes.size
  require any layout: Shape { is_numbered(layout, ranked, numbers) }
  claim if are_symmetric(tree, a, b) { numbers[a] == numbers[b] }

  prove every layout: Shape {
    every pairing: Pairing {
      if is_numbered(layout, ranked, numbers)
          and turns_into(tree, tree, pairing.partners)
          and pairing.partners[a] == b {
        numbers[a] == numbers[b]
      }
    }
  } by {
    symmetry_keeps_number(tree, layout, ranked, numbers, pairing.partners, a)
  }
}
