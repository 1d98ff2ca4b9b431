// Shows that partners in two equal trees get the same rank. They're centers together, their parents
// are partners, and so their heights and sketches are the same.

import ../arrangements
import ../hanging { is_hung_by_rule }
import ../specs/distances { is_center, is_within, reaches_all }
import ../specs/pairings { are_inverses, inverse, is_correspondence, renumbered, turns_into }
import ../specs/ranked_trees { Ranked, height_is_valid, ranks_follow_sketches, ranks_have_no_gap }
import ../specs/shapes { link_is_valid, links_in, parent_is_valid }
import ../trees { Node, Tree, links_exist }

// A correspondence and its inverse.
spec fn pair_up<Label: Owned + Equal>(
  a: [Node<Label>],
  b: [Node<Label>],
  there: [Int],
  back: [Int],
) -> Bool {
  are_inverses(there, back)
    and a.size == there.size
    and b.size == there.size
    and links_exist(a)
    and links_exist(b)
    and is_correspondence(a, b, there)
    and is_correspondence(b, a, back)
}

proof fn partners_are_alike<Label: Owned + Equal>(
  a: [Node<Label>],
  b: [Node<Label>],
  there: [Int],
  back: [Int],
  node: Int,
) {
  require pair_up(a, b, there, back), 0 <= node < a.size
  claim pairings.is_partner(a[node], b[there[node]], there)
}

proof fn partners_are_linked<Label: Owned + Equal>(
  a: [Node<Label>],
  b: [Node<Label>],
  there: [Int],
  back: [Int],
  node: Int,
  link: Int,
) {
  require pair_up(a, b, there, back), 0 <= node < a.size, a[node].links.has(link)
  claim 0 <= link < a.size and b[there[node]].links.has(there[link])
}

proof fn partners_are_as_near<Label: Owned + Equal>(
  a: [Node<Label>],
  b: [Node<Label>],
  there: [Int],
  back: [Int],
  from: Int,
  to: Int,
  steps: Int,
) {
  require pair_up(a, b, there, back),
    0 <= from < a.size,
    0 <= to < a.size,
    is_within(links_in(a), from, to, steps)
  decreases max(steps, 0)
  claim is_within(links_in(b), there[from], there[to], steps)

  if steps > 0
      and from != to
      and a[from].links.first_where(link => is_within(links_in(a), link, to, steps - 1))
        is some(link) {
    partners_are_linked(a, b, there, back, from, link)
    partners_are_as_near(a, b, there, back, link, to, steps - 1)
  }
}

proof fn partners_reach_all<Label: Owned + Equal>(
  a: [Node<Label>],
  b: [Node<Label>],
  there: [Int],
  back: [Int],
  from: Int,
  steps: Int,
) {
  require pair_up(a, b, there, back), 0 <= from < a.size, reaches_all(links_in(a), from, steps)
  claim reaches_all(links_in(b), there[from], steps)

  prove every to in 0..b.size { is_within(links_in(b), there[from], to, steps) } by {
    partners_are_as_near(a, b, there, back, from, back[to], steps)
  }
}

proof fn partners_are_centers<Label: Owned + Equal>(
  a: [Node<Label>],
  b: [Node<Label>],
  there: [Int],
  back: [Int],
  node: Int,
) {
  require pair_up(a, b, there, back), 0 <= node < a.size
  claim if is_center(links_in(a), node) { is_center(links_in(b), there[node]) }

  if not is_center(links_in(a), node) { return }
  prove every other in 0..b.size {
    every steps: Int {
      if reaches_all(links_in(b), other, steps) { reaches_all(links_in(b), there[node], steps) }
    }
  } by {
    partners_reach_all(b, a, back, there, other, steps)
    partners_reach_all(a, b, there, back, node, steps)
  }
}

// Two ranked trees are paired up, and their tops are partners.
spec fn are_matched<Label: Owned + Ordered>(
  a: Ranked<Label>,
  b: Ranked<Label>,
  there: [Int],
  back: [Int],
) -> Bool {
  a.is_valid()
    and b.is_valid()
    and pair_up(a.nodes, b.nodes, there, back)
    and (every n in 0..there.size { b.shape.is_top(there[n]) == a.shape.is_top(n) })
    and every n in 0..back.size { a.shape.is_top(back[n]) == b.shape.is_top(n) }
}

spec fn has_partner_parent<Label: Owned>(
  a: Ranked<Label>,
  b: Ranked<Label>,
  there: [Int],
  node: Int,
) -> Bool {
  b.shape.parent(there.get(node) else -1) == (there.get(a.shape.parent(node)) else shapes.no_parent)
}

proof fn parents_are_partners<Label: Owned + Ordered>(
  a: Ranked<Label>,
  b: Ranked<Label>,
  there: [Int],
  back: [Int],
  node: Int,
) {
  require are_matched(a, b, there, back), a.has(node)
  decreases a.shape.level(node)
  claim has_partner_parent(a, b, there, node)

  parent = a.shape.parent(node)
  if a.shape.is_top(node) {
    prove a.shape.is_top(back[b.shape.top]) and a.shape.is_top(back[b.shape.twin])
  } else {
    parents_are_partners(a, b, there, back, parent)
    partners_are_linked(a.nodes, b.nodes, there, back, parent, node)
    link_is_valid(b.shape, there[parent], there[node])
  }
}

proof fn partner_is_as_high<Label: Owned + Ordered>(
  a: Ranked<Label>,
  b: Ranked<Label>,
  there: [Int],
  back: [Int],
  node: Int,
) {
  require are_matched(a, b, there, back), a.has(node)
  decreases max(a.height(node), 0)
  claim a.height(node) <= b.height(there[node])

  height_is_valid(a.shape, a.heights, node)
  height_is_valid(b.shape, b.heights, there[node])
  prove every child in 0..a.nodes.size {
    if a.shape.is_child(child) and a.shape.parent(child) == node {
      a.height(child) < b.height(there[node])
    }
  } by {
    partner_is_as_high(a, b, there, back, child)
    parents_are_partners(a, b, there, back, child)
  }
}

// Each node whose rank is below `limit` has the same rank as its partner.
spec fn agree_below<Label: Owned>(
  a: Ranked<Label>,
  b: Ranked<Label>,
  there: [Int],
  limit: Int,
) -> Bool {
  every n in 0..there.size { a.rank(n) >= limit or b.rank(there[n]) == a.rank(n) }
}

proof fn sketches_agree<Label: Owned + Ordered>(
  a: Ranked<Label>,
  b: Ranked<Label>,
  there: [Int],
  back: [Int],
  node: Int,
) {
  require are_matched(a, b, there, back), a.has(node), agree_below(a, b, there, a.rank(node))
  claim b.sketch(there[node]) == a.sketch(node)

  partner = there[node]
  Node { links, arrangement, .. } = a.nodes[node]
  moved = renumbered(links, there)
  partners_are_alike(a.nodes, b.nodes, there, back, node)
  partner_is_as_high(a, b, there, back, node)
  partner_is_as_high(b, a, back, there, partner)
  parents_are_partners(a, b, there, back, node)
  prove every slot in 0..links.size {
    b.link_rank(partner, moved[slot]) == a.link_rank(node, links[slot])
  } by {
    link_is_valid(a.shape, node, links[slot])
    ranks_follow_sketches(a, links[slot], node)
  }

  pairings.mapping_keeps_order_allowed(
    b.nodes[partner].links,
    moved,
    arrangement,
    link => b.link_rank(partner, link),
  )
  arrangements.standard_order_is_exact(
    b.link_ranks(partner, b.nodes[partner].links),
    a.link_ranks(node, links),
    arrangement,
  )
}

// If the partner's rank were greater, the node that has this rank in `b` would come before it. That
// one's partner would then have a lower rank in `a`, where the two trees are known to agree.
proof fn next_rank_agrees<Label: Owned + Ordered>(
  a: Ranked<Label>,
  b: Ranked<Label>,
  there: [Int],
  back: [Int],
  node: Int,
) {
  require are_matched(a, b, there, back), a.has(node)

  rank = a.rank(node)

  require agree_below(a, b, there, rank), agree_below(b, a, back, rank)

  claim b.rank(there[node]) == rank

  if b.rank(there[node]) > rank {
    ranks_have_no_gap(b, there[node], rank)
    if b.ranks.find(rank) is some(other) {
      // Both nodes have their partners' sketches, so the two trees put them in the same order.
      sketches_agree(a, b, there, back, node)
      sketches_agree(b, a, back, there, other)
    }
  }
}

proof fn ranks_agree<Label: Owned + Ordered>(
  a: Ranked<Label>,
  b: Ranked<Label>,
  there: [Int],
  back: [Int],
  limit: Int,
) {
  require are_matched(a, b, there, back)
  decreases max(limit, 0)
  claim agree_below(a, b, there, limit)

  if limit > 0 {
    ranks_agree(a, b, there, back, limit - 1)
    ranks_agree(b, a, back, there, limit - 1)
  }

  prove every n in 0..there.size { a.rank(n) >= limit or b.rank(there[n]) == a.rank(n) } by {
    next_rank_agrees(a, b, there, back, n)
  }
}

// The tree is hung from its root or its centers, and ranked from there.
pub spec fn is_ranking_of<Label: Owned + Ordered>(
  ranked: Ranked<Label>,
  tree: Tree<Label>,
) -> Bool {
  ranked.is_valid()
    and ranked.nodes == tree.nodes
    and ranked.shape.describes(tree)
    and is_hung_by_rule(ranked.shape)
}

proof fn correspondence_matches<Label: Owned + Ordered>(
  from: Tree<Label>,
  to: Tree<Label>,
  a: Ranked<Label>,
  b: Ranked<Label>,
  partners: [Int],
) {
  require is_ranking_of(a, from), is_ranking_of(b, to)
  require turns_into(from, to, partners)

  back = inverse(partners)
  claim are_matched(a, b, partners, back)

  pairings.correspondence_reverses(from.nodes, to.nodes, partners)
  prove every n in 0..partners.size { b.shape.is_top(partners[n]) == a.shape.is_top(n) } by {
    partners_are_centers(a.nodes, b.nodes, partners, back, n)
    partners_are_centers(b.nodes, a.nodes, back, partners, partners[n])
  }
}

// Partners have the same rank and sketch, their parents are partners, and they're tops together.
pub spec fn ranks_alike<Label: Owned + Ordered>(
  a: Ranked<Label>,
  b: Ranked<Label>,
  partners: [Int],
  node: Int,
) -> Bool {
  partner = partners.get(node) else -1
  a.has(node)
    and b.has(partner)
    and b.rank(partner) == a.rank(node)
    and b.sketch(partner) == a.sketch(node)
    and b.shape.is_top(partner) == a.shape.is_top(node)
    and has_partner_parent(a, b, partners, node)
}

pub proof fn partners_rank_alike<Label: Owned + Ordered>(
  from: Tree<Label>,
  to: Tree<Label>,
  a: Ranked<Label>,
  b: Ranked<Label>,
  partners: [Int],
  node: Int,
) {
  require is_ranking_of(a, from), is_ranking_of(b, to), a.has(node)
  require turns_into(from, to, partners)
  claim ranks_alike(a, b, partners, node)

  back = inverse(partners)
  correspondence_matches(from, to, a, b, partners)
  ranks_agree(a, b, partners, back, a.rank(node) + 1)
  sketches_agree(a, b, partners, back, node)
  parents_are_partners(a, b, partners, back, node)
}
