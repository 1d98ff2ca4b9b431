// Ranks a tree's branches from the bottom up. A branch is a node and all that hangs from it.
//
// Two branches get the same rank exactly when they're equal. Ranks come from sorting, so they don't
// depend on how the tree was numbered. They only mean something within one tree.
//
// Careful: saved texts rely on this order, so it can't change. It goes by height and then by an
// Outline's fields, which include the order of Arrangement's cases.

part proofs/ranking

import ./arrangements { arranged, is_allowed_order }
import ./hanging { Hanging, hang, is_hung_by_rule }
import ./specs/ranked_trees { Ranked, Sketch, are_heights, sketches_are_ordered }
import ./specs/shapes
import ./trees { Tree }

// In a tree with no root, a node's links include the one to its parent. No branch has this rank, so
// that link marks its place in a list, and comes first in a bag or a ring.
pub const parent_rank = -1

pub type Ranking {
  pub readonly hanging: Hanging,
  pub readonly ranks: List<Int>,
  heights: ProofOnly<List<Int>>,
}

pub spec fn Ranking.model<Label: Owned>(self, tree: Tree<Label>) -> Ranked<Label> {
  Ranked { nodes: tree.nodes, shape: @hanging.shape, heights: @heights, ranks: @ranks }
}

// The ranking has a parent and a rank for each node of this tree, though some ranks may still be 0.
pub spec fn Ranking.covers<Label: Owned>(self, tree: Tree<Label>) -> Bool {
  @hanging.has_parents(tree.nodes.size) and @ranks.size == tree.nodes.size
}

// All that tells a branch from another, once the branches below it are ranked.
type Outline<Label> { label: read Label, arrangement: Int, link_ranks: List<Int> }

Outline is Ordered

pub fn Ranking.of<Label: Owned + Ordered>(tree: Tree<Label>) -> Ranking {
  claim never panics
  claim if tree.root is some(root) { result.hanging.tops == [root] }
  claim result.hanging.fits(tree) and is_hung_by_rule(result.hanging.shape)
  claim result.model(tree).is_valid()

  hanging = hang(tree)
  heights = heights_of(hanging)
  var ranking = Ranking {
    hanging,
    ranks: List.filled(tree.nodes.size, 0),
    heights: proof_only(heights),
  }

  var lowest_first = List.filled_by(tree.nodes.size, node => node)
  lowest_first.sort_by_int(node => heights[node])
  prove every node in lowest_first { 0 <= node < heights.size }
  layers = lowest_first.chunks_by(node => heights[node])
  proof chunks_are_layers(layers, lowest_first, heights)

  var rank = 0
  spec var last = 0
  proof unfold ranking.model(tree).is_ordered_by(ranking.ranks, 0)
  for done, layer in layers {
    invariant ranking.ranks.size == tree.nodes.size
    invariant ranking.model(tree).is_ordered_by(ranking.ranks, rank)
    invariant has_ranked_layers(ranking.ranks, heights, layers, done)
    invariant if done == 0 { rank == 0 } else { rank > 0 and ranking.ranks.get(last) == rank }

    spec before = ranking.model(tree)
    spec height = heights[layer[0]]
    outlines = ranking.sorted_outlines(tree, layer)
    prove every (_, node) in outlines { 0 <= node < heights.size and heights[node] == height }

    for at, (outline, node) in outlines {
      invariant ranking.ranks.size == tree.nodes.size and before.is_ordered_by(ranking.ranks, rank)
      invariant every n in 0..heights.size {
        heights[n] == height or ranking.ranks[n] == before.rank(n)
      }

      invariant every i in 0..at { ranking.ranks[outlines[i].1] != 0 }
      invariant rank >= 0 and (rank == 0 or ranking.ranks.get(last) == rank)
      invariant if at == 0 {
        rank == 0 or heights[last] < height
      } else {
        rank > 0 and last == outlines[at - 1].1
      }

      spec top = rank
      proof top_rank_is_bounded(before, ranking.ranks, rank)
      if at == 0 or outline != outlines[at - 1].0 { rank += 1 }
      proof if at > 0 {
        outlines_order_sketches(
          outline,
          outlines[at - 1].0,
          before.sketch(node),
          before.sketch(last),
        )
      } else if top > 0 {
        sketches_are_ordered(before.sketch(last), before.sketch(node), before.sketch(node))
      }

      proof next_rank_keeps_order(before, ranking.ranks, top, last, node, rank)
      ranking.ranks[node] = rank
      spec last = node
    }

    proof layer_keeps_order(before, ranking.model(tree), rank, height)
    proof next_layer_is_ranked(before.ranks, ranking.ranks, heights, layers, lowest_first, done)
  }

  ranking
}

// Returns a node's links in their standard order.
//
// This and `arranged_tops` aren't `pub`, or every importer would prove their conditions again.
internal fn Ranking.arranged_links<Label: Owned>(self, tree: Tree<Label>, node: Int) -> List<Int> {
  proved require @covers(tree) and 0 <= node < tree.nodes.size
  claim is_allowed_order(result, tree.nodes[node].links, tree.nodes[node].arrangement)
  claim @model(tree).link_ranks(node, result) == @model(tree).sketch(node).link_ranks by {
    unfold @model(tree).sketch(node)
  }

  arranged(tree.nodes[node].links, tree.nodes[node].arrangement, link => @link_rank(node, link))
}

pub fn Ranking.link_rank(self, node: Int, link: Int) -> Int {
  if @hanging.parents[node] == link { parent_rank } else { @ranks[link] }
}

// Returns the root or the centers, in their standard order.
internal fn Ranking.arranged_tops(self) -> List<Int> {
  proved require @hanging.is_valid() and @ranks.size == @hanging.shape.size()
  claim result == @hanging.tops or (@hanging.tops is [left, right] and result == [right, left])
  claim @ranks.get(result[0]) is some(first)
    and @ranks.get(result[result.size - 1]) is some(last)
    and first <= last

  @hanging.tops.sorted_by(top => @ranks[top])
}

fn Ranking.sorted_outlines<Label: Owned + Ordered>(
  self,
  tree: Tree<Label>,
  layer: [Int],
) -> List<(Outline<Label>, Int)> {
  from tree
  proved require @covers(tree) and every node in layer { 0 <= node < tree.nodes.size }
  claim every (outline, node) in result {
    layer.has(node) and outlines_sketch(outline, @model(tree).sketch(node))
  }

  claim every node in layer {
    any entry in result { entry.1 == node }
  }

  claim every at in 1..result.size { not result[at].0 < result[at - 1].0 }

  var outlines = layer.map(node => (@outline(tree, node), node))
  proof outlines_can_be_sorted(outlines)
  outlines.sort()

  // Without this step the claim takes a long search, which fails in a program that imports us.
  proof sorted_outlines_ascend(outlines)
  outlines
}

fn Ranking.outline<Label: Owned + Ordered>(self, tree: Tree<Label>, node: Int) -> Outline<Label> {
  from tree
  proved require @covers(tree) and 0 <= node < tree.nodes.size
  claim outlines_sketch(result, @model(tree).sketch(node))

  Outline {
    label: tree.nodes[node].label,
    arrangement: Int(tree.nodes[node].arrangement),
    link_ranks: @arranged_links(tree, node).map(link => @link_rank(node, link)),
  }
}

// Returns each node's distance from the farthest leaf below it.
fn heights_of(hanging: Hanging) -> List<Int> {
  spec shape = hanging.shape
  proved require hanging.is_valid()
  claim are_heights(shape, result) and result.size == shape.size()

  var heights = List.filled(hanging.top_down.size, 0)
  for at, node in reverse hanging.top_down[hanging.tops.size..] {
    invariant has_heights_from(shape, heights, at + hanging.tops.size)

    parent = hanging.parents[node] else panic("only a root has no parent")
    heights[parent] = max(heights[parent], heights[node] + 1)
  }

  heights
}
