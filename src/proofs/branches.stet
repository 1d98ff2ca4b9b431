// Shows that two branches have the same rank exactly when they're equal.

part of symmetry

// A node is no higher than another that has all of its links' ranks.
proof fn link_ranks_bound_height<Label: Owned + Ordered>(ranked: Ranked<Label>, a: Int, b: Int) {
  require ranked.is_valid(), ranked.has(a), ranked.has(b)

  ranks_a = ranked.link_ranks(a, ranked.nodes[a].links)
  ranks_b = ranked.link_ranks(b, ranked.nodes[b].links)

  require every rank in ranks_a { ranks_b.has(rank) }

  claim ranked.height(a) <= ranked.height(b)

  shape = ranked.shape
  prove every child in 0..shape.size() {
    if shape.is_child(child) and shape.parent(child) == a {
      ranked.height(child) < ranked.height(b)
    }
  } by {
    shapes.slot_has_child(shape, child)
    prove ranks_b.has(ranked.rank(child))
    if ranks_b.find(ranked.rank(child)) is some(slot) {
      other = ranked.nodes[b].links[slot]
      ranks_follow_sketches(ranked, other, child)
    }
  }
}

proof fn ranks_are_exact<Label: Owned + Ordered>(ranked: Ranked<Label>, a: Int, b: Int) {
  require ranked.is_valid(), ranked.has(a), ranked.has(b)

  ranks_a = ranked.link_ranks(a, ranked.nodes[a].links)
  ranks_b = ranked.link_ranks(b, ranked.nodes[b].links)
  claim (ranked.rank(a) == ranked.rank(b))
    == are_alike(ranked.nodes[a], ranked.nodes[b], ranks_a, ranks_b)

  arrangement = ranked.nodes[a].arrangement
  arrangements.standard_order_is_exact(ranks_a, ranks_b, arrangement)
  if is_allowed_order(ranks_a, ranks_b, arrangement) {
    link_ranks_bound_height(ranked, a, b)
    link_ranks_bound_height(ranked, b, a)
  }
}

// A rank stands for a group, and a group for a rank.
spec fn group_for(ranks: [Int], groups: [List<Int>], rank: Int) -> Int {
  if ranks.find(rank) is some(node) and rank >= 0 { group_of(groups, node) } else { leads_up }
}

spec fn rank_for(ranks: [Int], groups: [List<Int>], number: Int) -> Int {
  if groups.get(number) is some(group) and group.first() is some(node) {
    ranks.get(node) else 0
  } else {
    parent_rank
  }
}

proof fn groups_stand_for_ranks<Label: Owned + Ordered>(
  ranked: Ranked<Label>,
  groups: [List<Int>],
  node: Int,
) {
  require ranked.is_valid(),
    ranked.has(node),
    are_groups(groups, ranked.nodes.size),
    follow_classes(groups, ranked.ranks)

  links = ranked.nodes[node].links
  its_ranks = ranked.link_ranks(node, links)
  its_groups = link_groups(ranked.shape, groups, node)
  claim its_groups == its_ranks.map(rank => group_for(ranked.ranks, groups, rank))
  claim its_ranks == its_groups.map(number => rank_for(ranked.ranks, groups, number))

  prove every slot in 0..links.size {
    its_groups[slot] == group_for(ranked.ranks, groups, its_ranks[slot])
      and its_ranks[slot] == rank_for(ranked.ranks, groups, its_groups[slot])
  } by {
    link_is_valid(ranked.shape, node, links[slot])
  }
}

proof fn ranks_group_equal_branches<Label: Owned + Ordered>(
  ranked: Ranked<Label>,
  groups: [List<Int>],
) {
  require ranked.is_valid(),
    are_groups(groups, ranked.nodes.size),
    follow_classes(groups, ranked.ranks)
  claim are_branch_groups(ranked.nodes, ranked.shape, groups)

  prove every a in 0..ranked.nodes.size {
    every b in 0..ranked.nodes.size {
      (group_of(groups, a) == group_of(groups, b)) == are_alike(
        ranked.nodes[a],
        ranked.nodes[b],
        link_groups(ranked.shape, groups, a),
        link_groups(ranked.shape, groups, b),
      )
    }
  } by {
    arrangement = ranked.nodes[a].arrangement
    ranks_are_exact(ranked, a, b)
    groups_stand_for_ranks(ranked, groups, a)
    groups_stand_for_ranks(ranked, groups, b)
    pairings.mapping_keeps_order_allowed(
      ranked.link_ranks(a, ranked.nodes[a].links),
      ranked.link_ranks(b, ranked.nodes[b].links),
      arrangement,
      rank => group_for(ranked.ranks, groups, rank),
    )
    pairings.mapping_keeps_order_allowed(
      link_groups(ranked.shape, groups, a),
      link_groups(ranked.shape, groups, b),
      arrangement,
      number => rank_for(ranked.ranks, groups, number),
    )
  }
}
