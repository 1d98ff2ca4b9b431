// Groups the nodes of one tree that are alike.

import ./arrangements { link_classes }
import ./ranking { Ranking }
import ./trees { Tree }

pub fn interchangeable_branches<Label: Owned + Ordered>(tree: Tree<Label>) -> List<List<Int>> {
  nodes_by_class(Ranking.of(tree).ranks)
}

// Two nodes are symmetric when their parents are, and their links from those are in the same class.
pub fn symmetric_positions<Label: Owned + Ordered>(tree: Tree<Label>) -> List<List<Int>> {
  ranking = Ranking.of(tree)

  // A group's number is the position of its key, which is the parents' group and the links' class.
  var groups = Map<(Int?, Int), ()>(), group_of = List.filled(tree.nodes.size, 0)
  for top in ranking.hanging.tops {
    group_of[top] = groups.position_or_insert((none, ranking.ranks[top]), ())
  }

  for node in ranking.hanging.top_down {
    links = ranking.arranged_links(tree, node)
    ranks = links.map(link => ranking.link_rank(node, link))
    for slot, class in link_classes(ranks, tree.nodes[node].arrangement) {
      if ranking.hanging.parents[node] == links[slot] { continue }
      group_of[links[slot]] = groups.position_or_insert((group_of[node], class), ())
    }
  }

  nodes_by_class(group_of)
}

fn nodes_by_class(classes: [Int]) -> List<List<Int>> {
  List.filled_by(classes.size, node => node).group_by(node => classes[node]).values()
}
