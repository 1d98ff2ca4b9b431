// Groups the nodes of one tree that are alike.

part proofs/branches

import ./arrangements { is_allowed_order, link_classes }
import ./groups { are_groups, follow_classes, group_of, nodes_by_class }
import ./hanging { is_hung_by_rule }
import ./pairings
import ./ranking { Ranking, parent_rank }
import ./ranks { Ranked, height_is_valid, ranks_follow_sketches }
import ./shapes { Shape, link_is_valid }
import ./trees { Node, Tree }

pub fn interchangeable_branches<Label: Owned + Ordered>(tree: Tree<Label>) -> List<List<Int>> {
  claim are_groups(result, tree.nodes.size) and groups_equal_branches(tree, result)

  ranking = Ranking.of(tree)
  groups = nodes_by_class(ranking.ranks)
  proof ranks_group_equal_branches(ranking.model(tree), groups)
  groups
}

// Two nodes are symmetric when their parents are, and their links from those are in the same class.
pub fn symmetric_positions<Label: Owned + Ordered>(tree: Tree<Label>) -> List<List<Int>> {
  ranking = Ranking.of(tree)

  // A group's number is the position of its key, which is the parents' group and the links' class.
  var groups = Map<(Int?, Int), ()>(), numbers = List.filled(tree.nodes.size, 0)
  for top in ranking.hanging.tops {
    numbers[top] = groups.position_or_insert((none, ranking.ranks[top]), ())
  }

  for node in ranking.hanging.top_down {
    links = ranking.arranged_links(tree, node)
    ranks = links.map(link => ranking.link_rank(node, link))
    for slot, class in link_classes(ranks, tree.nodes[node].arrangement) {
      if ranking.hanging.parents[node] == links[slot] { continue }
      numbers[links[slot]] = groups.position_or_insert((numbers[node], class), ())
    }
  }

  nodes_by_class(numbers)
}

// The claims above are written in terms of these definitions.

// Seen from the root or else the centers, the groups are those of equal branches.
pub spec fn groups_equal_branches<Label: Owned + Equal>(
  tree: Tree<Label>,
  groups: [List<Int>],
) -> Bool {
  any shape: Shape {
    shape.describes(tree)
      and is_hung_by_rule(shape)
      and are_branch_groups(tree.nodes, shape, groups)
  }
}

// Two nodes share a group exactly when they're alike, going by the groups of their children. From
// the leaves up, that decides every group, and it's what it means for two branches to be equal.
spec fn are_branch_groups<Label: Owned + Equal>(
  nodes: [Node<Label>],
  shape: Shape,
  groups: [List<Int>],
) -> Bool {
  every a in 0..nodes.size {
    every b in 0..nodes.size {
      (group_of(groups, a) == group_of(groups, b)) == are_alike(
        nodes[a],
        nodes[b],
        link_groups(shape, groups, a),
        link_groups(shape, groups, b),
      )
    }
  }
}

spec fn are_alike<Label: Owned + Equal>(
  a: Node<Label>,
  b: Node<Label>,
  below_a: [Int],
  below_b: [Int],
) -> Bool {
  a.label == b.label
    and a.arrangement == b.arrangement
    and is_allowed_order(below_a, below_b, a.arrangement)
}

const leads_up = -1

spec fn link_groups(shape: Shape, groups: [List<Int>], node: Int) -> [Int] {
  shape.links_of(node)
    .map(link => if shape.parent(node) == link { leads_up } else { group_of(groups, link) })
}
