// Groups the nodes of one tree that are alike.

part proofs/branches, proofs/positions, proofs/symmetries, proofs/moves

import ./arrangements {
  Arrangement, can_move, class_of, classes_are_exact, is_allowed_order, link_classes,
}
import ./groups { are_groups, follow_classes, group_of, nodes_by_class }
import ./hanging { is_hung_by_rule }
import ./proofs/layouts { are_standard, is_layout, sketch_tells_child }
import ./proofs/matching { is_ranking_of, partners_rank_alike }
import ./proofs/walks { is_breadth_first }
import ./ranking { Ranking, parent_rank }
import ./rotations
import ./specs/pairings { Pairing, renumbered, turns_into }
import ./specs/ranked_trees { Ranked, height_is_valid, ranks_follow_sketches }
import ./specs/shapes { Shape, link_is_valid }
import ./trees { Node, Tree }

pub fn interchangeable_branches<Label: Owned + Ordered>(tree: Tree<Label>) -> List<List<Int>> {
  claim are_groups(result, tree.nodes.size) and groups_equal_branches(tree, result)

  ranking = Ranking.of(tree)
  groups = nodes_by_class(ranking.ranks)
  proof ranks_group_equal_branches(ranking.model(tree), groups)
  groups
}

pub fn symmetric_positions<Label: Owned + Ordered>(tree: Tree<Label>) -> List<List<Int>> {
  claim are_groups(result, tree.nodes.size) and groups_symmetric_nodes(tree, result)

  ranking = Ranking.of(tree)
  numbers = position_numbers(tree, ranking)
  prove every a in 0..numbers.size {
    every b in 0..numbers.size { (numbers[a] == numbers[b]) == are_symmetric(tree, a, b) }
  } by {
    numbers_are_exact(tree, ranking.model(tree), numbers, a, b)
  }

  nodes_by_class(numbers)
}

// Gives each node the number of its group. Two nodes are symmetric when their parents are, and
// their links from those are in the same class.
fn position_numbers<Label: Owned + Ordered>(tree: Tree<Label>, ranking: Ranking) -> List<Int> {
  spec ranked = ranking.model(tree)
  proved require ranking.hanging.fits(tree) and ranked.is_valid()
  claim result.size == tree.nodes.size
  claim any layout: Shape { is_numbered(layout, ranked, result) }

  // A group's number is the position of its key, which is the parents' group and the links' class.
  var groups = Map<(Int?, Int), ()>(), numbers = List.filled(tree.nodes.size, 0)
  spec var laid = ranked.shape.links
  proof shapes.tops_are_valid(ranked.shape)
  for at, top in ranking.hanging.tops {
    invariant numbers.size == tree.nodes.size
    invariant every earlier in ranking.hanging.tops[..at] {
      so_far(groups, numbers, laid).has_key(earlier, none, ranked.rank(earlier))
    }

    numbers[top] = groups.position_or_insert((none, ranking.ranks[top]), ())
  }

  proof unfold so_far(groups, numbers, laid).is_done(ranked, 0)
  for done, node in ranking.hanging.top_down {
    invariant laid.size == tree.nodes.size and numbers.size == tree.nodes.size
    invariant so_far(groups, numbers, laid).is_done(ranked, done)

    links = ranking.arranged_links(tree, node)
    ranks = links.map(link => ranking.link_rank(node, link))
    prove are_standard(links, ranked, node)
    prove ranks == ranked.link_ranks(node, links)
    proof numbering_takes_links(ranked, so_far(groups, numbers, laid), node, links)
    spec laid = laid.with_item_at(node, links)
    for slot, class in link_classes(ranks, tree.nodes[node].arrangement) {
      invariant numbers.size == tree.nodes.size
      invariant so_far(groups, numbers, laid).is_done(ranked, done)
      invariant so_far(groups, numbers, laid).has_children(ranked, node, slot)

      proof standard_link_is_valid(ranked, node, links, slot)
      if ranking.hanging.parents[node] == links[slot] { continue }
      spec before = so_far(groups, numbers, laid)
      numbers[links[slot]] = groups.position_or_insert((numbers[node], class), ())
      proof numbering_takes_child(ranked, before, so_far(groups, numbers, laid), node, slot)
    }

    proof numbering_moves_on(ranked, ranking.hanging.top_down, so_far(groups, numbers, laid), done)
  }

  proof numbering_ends(ranked, ranking.hanging.top_down, so_far(groups, numbers, laid))
  numbers
}

// The claims above are written in terms of these definitions.

pub spec fn groups_symmetric_nodes<Label: Owned + Equal>(
  tree: Tree<Label>,
  groups: [List<Int>],
) -> Bool {
  every a in 0..tree.nodes.size {
    every b in 0..tree.nodes.size {
      (group_of(groups, a) == group_of(groups, b)) == are_symmetric(tree, a, b)
    }
  }
}

// Some rearrangement leaves the tree looking the same, and puts `a` in the place of `b`.
spec fn are_symmetric<Label: Owned + Equal>(tree: Tree<Label>, a: Int, b: Int) -> Bool {
  opaque

  any pairing: Pairing {
    turns_into(tree, tree, pairing.partners) and pairing.partners.get(a) == b
  }
}

// Seen from the root or else the centers, the groups are those of equal branches.
pub spec fn groups_equal_branches<Label: Owned + Equal>(
  tree: Tree<Label>,
  groups: [List<Int>],
) -> Bool {
  any shape: Shape {
    shape.describes(tree)
      and is_hung_by_rule(shape)
      and are_branch_groups(tree.nodes, shape, groups)
  }
}

// Two nodes share a group exactly when they're alike, going by the groups of their children. From
// the leaves up, that decides every group, and it's what it means for two branches to be equal.
spec fn are_branch_groups<Label: Owned + Equal>(
  nodes: [Node<Label>],
  shape: Shape,
  groups: [List<Int>],
) -> Bool {
  every a in 0..nodes.size {
    every b in 0..nodes.size {
      (group_of(groups, a) == group_of(groups, b)) == are_alike(
        nodes[a],
        nodes[b],
        link_groups(shape, groups, a),
        link_groups(shape, groups, b),
      )
    }
  }
}

spec fn are_alike<Label: Owned + Equal>(
  a: Node<Label>,
  b: Node<Label>,
  below_a: [Int],
  below_b: [Int],
) -> Bool {
  a.label == b.label
    and a.arrangement == b.arrangement
    and is_allowed_order(below_a, below_b, a.arrangement)
}

const leads_up = -1

spec fn link_groups(shape: Shape, groups: [List<Int>], node: Int) -> [Int] {
  shape.links_of(node)
    .map(link => if shape.parent(node) == link { leads_up } else { group_of(groups, link) })
}
