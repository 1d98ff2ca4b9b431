// Shows that some symmetry takes a node to any other in its group. It's built from the top down, by
// one move for each of the node's ancestors.

part of symmetry

// Rearranges the links of `hub` so that slot `from` goes to slot `to`, or else swaps the two tops.
spec data Move { hub: Int = -1, from: Int = 0, to: Int = 0, swaps_tops: Bool = false }

spec fn Move.is_allowed<Label: Owned>(self, layout: Shape, ranked: Ranked<Label>) -> Bool {
  (not @swaps_tops or ranked.rank(layout.top) == ranked.rank(layout.twin))
    and (not ranked.has(@hub)
      or can_move(ranked.sketch(@hub).link_ranks, ranked.nodes[@hub].arrangement, @from, @to))
}

// Where one of a node's slots goes. A bag swaps two links, and a ring turns.
spec fn Move.slot<Label: Owned>(self, ranked: Ranked<Label>, node: Int, slot: Int) -> Int {
  opaque

  if node != @hub or not ranked.has(node) { return slot }
  match ranked.nodes[node].arrangement {
    :list => slot
    :bag => if slot == @from { @to } else if slot == @to { @from } else { slot }
    :ring => around(slot + @to - @from, ranked.sketch(node).link_ranks.size)
  }
}

spec fn around(slot: Int, size: Int) -> Int {
  if slot < 0 { slot + size } else if slot >= size { slot - size } else { slot }
}

// Where a node goes. Each child follows its parent.
spec fn Move.image<Label: Owned>(self, layout: Shape, ranked: Ranked<Label>, node: Int) -> Int {
  opaque

  decreases layout.level(node)

  parent = layout.parent(node)
  if layout.is_top(node) or layout.level(parent) >= layout.level(node) {
    return if @swaps_tops { layout.top + layout.twin - node } else { node }
  }

  layout.links_of(@image(layout, ranked, parent)).get(@slot(ranked, parent, layout.slot(node)))
    else -1
}

spec fn Move.partners<Label: Owned>(self, layout: Shape, ranked: Ranked<Label>) -> [Int] {
  range_list(0, layout.size()).map(node => @image(layout, ranked, node))
}

proof fn move_keeps_link_rank<Label: Owned + Ordered>(
  layout: Shape,
  ranked: Ranked<Label>,
  move: Move,
  node: Int,
  slot: Int,
) {
  require move.is_allowed(layout, ranked), ranked.has(node)

  ranks = ranked.sketch(node).link_ranks

  require 0 <= slot < ranks.size

  moved = move.slot(ranked, node, slot)
  claim 0 <= moved < ranks.size and ranks[moved] == ranks[slot]

  if node == move.hub and ranked.nodes[node].arrangement is :ring {
    rotations.alike_starts_match(ranks, move.from, move.to, around(slot - move.from, ranks.size))
  }
}

proof fn move_is_allowed_order<Label: Owned + Ordered>(
  layout: Shape,
  ranked: Ranked<Label>,
  move: Move,
  node: Int,
  order: [Int],
  links: [Int],
) {
  require move.is_allowed(layout, ranked), ranked.has(node)
  require order.size == links.size, links.size == ranked.sketch(node).link_ranks.size
  require every slot in 0..links.size { order.get(move.slot(ranked, node, slot)) == links[slot] }

  arrangement = ranked.nodes[node].arrangement
  claim is_allowed_order(order, links, arrangement)

  if node != move.hub or arrangement is :list { return }
  if arrangement is :bag {
    swapped = links.with_item_at(move.from, links[move.to]).with_item_at(move.to, links[move.from])

    prove order == swapped
  } else {
    turn = around(move.from - move.to, links.size)

    prove order == links[turn..] + links[..turn]
  }
}

proof fn image_is_alike<Label: Owned + Ordered>(
  layout: Shape,
  ranked: Ranked<Label>,
  move: Move,
  node: Int,
) {
  require is_layout(layout, ranked), move.is_allowed(layout, ranked), layout.has(node)
  decreases layout.level(node)

  (image, parent) = (move.image(layout, ranked, node), layout.parent(node))
  claim layout.has(image)
    and ranked.rank(image) == ranked.rank(node)
    and ranked.sketch(image) == ranked.sketch(node)
  claim layout.is_top(image) == layout.is_top(node)
  claim layout.parent(image)
    == if layout.has(parent) { move.image(layout, ranked, parent) } else { parent }
  claim layout.is_top(node) or layout.slot(image) == move.slot(ranked, parent, layout.slot(node))

  if layout.is_child(node) {
    sketch_tells_child(layout, ranked, node)
    image_is_alike(layout, ranked, move, parent)
    move_keeps_link_rank(layout, ranked, move, parent, layout.slot(node))
    layouts.sketch_tells_link(
      layout,
      ranked,
      move.image(layout, ranked, parent),
      move.slot(ranked, parent, layout.slot(node)),
    )
  }

  ranks_follow_sketches(ranked, image, node)
}

proof fn images_differ<Label: Owned + Ordered>(
  layout: Shape,
  ranked: Ranked<Label>,
  move: Move,
  a: Int,
  b: Int,
) {
  require is_layout(layout, ranked), move.is_allowed(layout, ranked), layout.has(a), layout.has(b)
  require move.image(layout, ranked, a) == move.image(layout, ranked, b)
  decreases layout.level(a)
  claim a == b

  image_is_alike(layout, ranked, move, a)
  image_is_alike(layout, ranked, move, b)
  if layout.is_child(a) {
    sketch_tells_child(layout, ranked, a)
    sketch_tells_child(layout, ranked, b)
    images_differ(layout, ranked, move, layout.parent(a), layout.parent(b))
  }
}

proof fn image_has_link<Label: Owned + Ordered>(
  layout: Shape,
  ranked: Ranked<Label>,
  move: Move,
  node: Int,
  slot: Int,
) {
  require is_layout(layout, ranked),
    move.is_allowed(layout, ranked),
    layout.has(node),
    0 <= slot < layout.links_of(node).size

  (image, link) = (move.image(layout, ranked, node), layout.links_of(node)[slot])
  claim layout.has(link)
    and layout.links_of(image).get(move.slot(ranked, node, slot))
      == move.image(layout, ranked, link)

  image_is_alike(layout, ranked, move, node)
  layouts.sketch_tells_link(layout, ranked, node, slot)
  move_keeps_link_rank(layout, ranked, move, node, slot)
  layouts.sketch_tells_link(layout, ranked, image, move.slot(ranked, node, slot))
}

proof fn image_is_partner<Label: Owned + Ordered>(
  layout: Shape,
  ranked: Ranked<Label>,
  move: Move,
  node: Int,
) {
  require is_layout(layout, ranked), move.is_allowed(layout, ranked), layout.has(node)

  (image, partners) = (move.image(layout, ranked, node), move.partners(layout, ranked))
  claim ranked.has(image) and pairings.is_partner(ranked.nodes[node], ranked.nodes[image], partners)

  Node { links, arrangement, .. } = ranked.nodes[node]
  moved = renumbered(layout.links_of(node), partners)
  image_is_alike(layout, ranked, move, node)
  prove every slot in 0..moved.size {
    layout.links_of(image).get(move.slot(ranked, node, slot)) == moved[slot]
  } by {
    image_has_link(layout, ranked, move, node, slot)
  }

  move_is_allowed_order(layout, ranked, move, node, layout.links_of(image), moved)
  pairings.renumbering_keeps_order_allowed(layout.links_of(node), links, arrangement, partners)
  pairings.allowed_orders_chain(
    layout.links_of(image),
    moved,
    renumbered(links, partners),
    arrangement,
  )
  pairings.allowed_order_reverses(layout.links_of(image), ranked.nodes[image].links, arrangement)
}

proof fn move_is_symmetry<Label: Owned + Ordered>(
  tree: Tree<Label>,
  layout: Shape,
  ranked: Ranked<Label>,
  move: Move,
) {
  require is_ranking_of(ranked, tree), is_layout(layout, ranked), move.is_allowed(layout, ranked)

  partners = move.partners(layout, ranked)
  claim turns_into(tree, tree, partners)

  prove every n in 0..partners.size {
    every m in 0..n { partners[m] != partners[n] }
  } by {
    images_differ(layout, ranked, move, m, n)
  }

  prove every n in 0..partners.size {
    ranked.has(partners[n])
      and pairings.is_partner(tree.nodes[n], tree.nodes[partners[n]], partners)
  } by {
    image_is_partner(layout, ranked, move, n)
  }
}

proof fn higher_nodes_stay<Label: Owned + Ordered>(
  layout: Shape,
  ranked: Ranked<Label>,
  move: Move,
  node: Int,
) {
  require is_layout(layout, ranked),
    not move.swaps_tops,
    layout.has(node),
    layout.level(node) <= layout.level(move.hub)
  decreases layout.level(node)
  claim move.image(layout, ranked, node) == node

  if layout.is_child(node) { higher_nodes_stay(layout, ranked, move, layout.parent(node)) }
}

// One move takes a top to the other top, or a child to a sibling, if they share a number.
proof fn neighbors_are_symmetric<Label: Owned + Ordered>(
  tree: Tree<Label>,
  layout: Shape,
  ranked: Ranked<Label>,
  numbers: [Int],
  a: Int,
  b: Int,
) {
  require is_ranking_of(ranked, tree),
    is_numbered(layout, ranked, numbers),
    layout.has(a),
    layout.has(b)
  require numbers[a] == numbers[b], layout.is_top(a) or layout.parent(a) == layout.parent(b)
  claim are_symmetric(tree, a, b)

  hub = layout.parent(a)
  move = if layout.is_top(a) {
    Move { swaps_tops: a != b }
  } else {
    Move { hub, from: layout.slot(a), to: layout.slot(b) }
  }

  numbers_follow_parents(layout, ranked, numbers, a, b)
  if layout.is_child(a) {
    sketch_tells_child(layout, ranked, a)
    sketch_tells_child(layout, ranked, b)
    classes_are_exact(
      ranked.sketch(hub).link_ranks,
      ranked.nodes[hub].arrangement,
      move.from,
      move.to,
    )
    higher_nodes_stay(layout, ranked, move, hub)
  }

  move_is_symmetry(tree, layout, ranked, move)
}

proof fn symmetry_leads_on<Label: Owned + Equal>(tree: Tree<Label>, first: [Int], a: Int, b: Int) {
  require turns_into(tree, tree, first), 0 <= a < first.size, are_symmetric(tree, first[a], b)
  claim are_symmetric(tree, a, b)

  prove every second: Pairing {
    if turns_into(tree, tree, second.partners) and second.partners.get(first[a]) == b {
      are_symmetric(tree, a, b)
    }
  } by {
    both = renumbered(first, second.partners)
    back = pairings.inverse(second.partners)
    pairings.correspondence_reverses(tree.nodes, tree.nodes, second.partners)
    pairings.correspondences_meet(
      tree.nodes, tree.nodes, tree.nodes, first, back, second.partners, both,
    )
  }
}

proof fn shared_number_is_symmetric<Label: Owned + Ordered>(
  tree: Tree<Label>,
  layout: Shape,
  ranked: Ranked<Label>,
  numbers: [Int],
  a: Int,
  b: Int,
) {
  require is_ranking_of(ranked, tree),
    is_numbered(layout, ranked, numbers),
    layout.has(a),
    layout.has(b),
    numbers[a] == numbers[b]
  decreases layout.level(a)
  claim are_symmetric(tree, a, b)

  if layout.is_top(a) {
    neighbors_are_symmetric(tree, layout, ranked, numbers, a, b)
    return
  }

  shared_number_is_symmetric(tree, layout, ranked, numbers, layout.parent(a), layout.parent(b))
  prove every first: Pairing {
    if turns_into(tree, tree, first.partners)
        and first.partners.get(layout.parent(a)) == layout.parent(b) {
      are_symmetric(tree, a, b)
    }
  } by {
    partners_rank_alike(tree, tree, ranked, ranked, first.partners, a)
    symmetry_keeps_number(tree, layout, ranked, numbers, first.partners, a)
    neighbors_are_symmetric(tree, layout, ranked, numbers, first.partners[a], b)
    symmetry_leads_on(tree, first.partners, a, b)
  }
}

proof fn numbers_are_exact<Label: Owned + Ordered>(
  tree: Tree<Label>,
  ranked: Ranked<Label>,
  numbers: [Int],
  a: Int,
  b: Int,
) {
  require is_ranking_of(ranked, tree), ranked.has(a), ranked.has(b), numbers.size == tree.nodes.size
  require any layout: Shape { is_numbered(layout, ranked, numbers) }
  claim (numbers[a] == numbers[b]) == are_symmetric(tree, a, b)

  symmetric_nodes_share_numbers(tree, ranked, numbers, a, b)
  prove every layout: Shape {
    if is_numbered(layout, ranked, numbers) and numbers[a] == numbers[b] {
      are_symmetric(tree, a, b)
    }
  } by {
    shared_number_is_symmetric(tree, layout, ranked, numbers, a, b)
  }
}
