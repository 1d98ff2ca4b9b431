// Ranks a tree's branches from the bottom up. A branch is a node and all that hangs from it.
//
// Two branches get the same rank exactly when they're equal. Ranks come from sorting, so they don't
// depend on how the tree was numbered. They only mean something within one tree.

import ./arrangements { arranged, is_allowed_order }
import ./hanging { Hanging, hang }
import ./trees { Tree }

// In a tree with no root, a node's links include the one to its parent. No branch has this rank, so
// that link marks its place in a list, and comes first in a bag or a ring.
const parent_rank = -1

pub type Ranking { pub readonly hanging: Hanging, pub readonly ranks: List<Int> }

// All that tells a branch from another, once the branches below it are ranked.
type Outline<Label> { label: read Label, arrangement: Int, link_ranks: List<Int> }

Outline is Ordered

pub fn Ranking.of<Label: Owned + Ordered>(tree: Tree<Label>) -> Ranking {
  claim if tree.root is some(root) { result.hanging.tops == [root] }

  var ranking = Ranking { hanging: hang(tree), ranks: List.filled(tree.nodes.size, 0) }
  heights = heights_of(ranking.hanging)
  var lowest_first = List.filled_by(tree.nodes.size, node => node)
  lowest_first.sort_by_int(node => heights[node])

  var rank = 0
  for layer in lowest_first.chunks_by(node => heights[node]) {
    var outlines = layer.map(node => (ranking.outline(tree, node), node))
    outlines.sort()
    for at, (outline, node) in outlines {
      if at == 0 or outline != outlines[at - 1].0 { rank += 1 }
      ranking.ranks[node] = rank
    }
  }

  ranking
}

// Returns a node's links in their standard order.
pub fn Ranking.arranged_links<Label: Owned>(self, tree: Tree<Label>, node: Int) -> List<Int> {
  claim is_allowed_order(result, tree.nodes[node].links, tree.nodes[node].arrangement)

  arranged(tree.nodes[node].links, tree.nodes[node].arrangement, link => @link_rank(node, link))
}

pub fn Ranking.link_rank(self, node: Int, link: Int) -> Int {
  if @hanging.parents[node] == link { parent_rank } else { @ranks[link] }
}

// Returns the root or the centers, in their standard order.
pub fn Ranking.arranged_tops(self) -> List<Int> { @hanging.tops.sorted_by(top => @ranks[top]) }

fn Ranking.outline<Label: Owned>(self, tree: Tree<Label>, node: Int) -> Outline<Label> {
  from tree

  Outline {
    label: tree.nodes[node].label,
    arrangement: Int(tree.nodes[node].arrangement),
    link_ranks: @arranged_links(tree, node).map(link => @link_rank(node, link)),
  }
}

// Returns each node's distance from the farthest leaf below it.
fn heights_of(hanging: Hanging) -> List<Int> {
  var heights = List.filled(hanging.top_down.size, 0)
  for node in reverse hanging.top_down[hanging.tops.size..] {
    parent = hanging.parents[node] else panic("only a root has no parent")
    heights[parent] = max(heights[parent], heights[node] + 1)
  }

  heights
}
