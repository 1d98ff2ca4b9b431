// Lemmas for `Ranking.of`.

part of ranking

// Each layer has all the nodes of one height, each height has a layer, and they're in order.
spec fn are_layers(layers: [List<Int>], nodes: [Int], heights: [Int]) -> Bool {
  (every layer in layers {
    layer.size > 0 and every n in layer { nodes.has(n) and heights.get(n) == heights.get(layer[0]) }
  })
    and (every j in 0..layers.size {
      every i in 0..j {
        (heights.get(layers[i][0]) else 0) < (heights.get(layers[j][0]) else 0)
      }
    })
    and every n in nodes {
      any layer in layers { layer.has(n) }
    }
}

proof fn chunks_are_layers(layers: [List<Int>], nodes: [Int], heights: [Int]) {
  require every n in nodes { 0 <= n < heights.size }
  require nodes.sorted((a, b) => heights[a] < heights[b])
  require layers == nodes.chunks_by(n => heights[n])
  decreases nodes.size
  claim are_layers(layers, nodes, heights)

  if nodes.size == 0 { return }
  end = layers[0].size
  rest = nodes[end..]
  prove layers == [nodes[..end]] + rest.chunks_by(n => heights[n])
  chunks_are_layers(layers[1..], rest, heights)
  prove every n in rest { heights[nodes[0]] < heights[n] }
  prove every n in nodes { layers[0].has(n) or rest.has(n) }
}

// The first `count` layers have a rank, and no other node does.
spec fn has_ranked_layers(ranks: [Int], heights: [Int], layers: [List<Int>], count: Int) -> Bool {
  every n in 0..ranks.size {
    (ranks[n] == 0)
      == (layers.get(count) is some(next)
        and next.first() is some(first)
        and (heights.get(n) else 0) >= (heights.get(first) else 0))
  }
}

// Ranks a node whose sketch is no earlier than any that's ranked so far, of which `last`'s is the
// latest.
proof fn next_rank_keeps_order<Label: Owned + Ordered>(
  ranked: Ranked<Label>,
  ranks: [Int],
  top: Int,
  last: Int,
  node: Int,
  rank: Int,
) {
  require ranked.is_ordered_by(ranks, top), ranked.has(node), ranks.size == ranked.nodes.size
  require if top == 0 {
    rank == 1
  } else {
    ranked.has(last)
      and ranks[last] == top
      and not ranked.sketch(node).precedes(ranked.sketch(last))
      and rank == if ranked.sketch(node) == ranked.sketch(last) { top } else { top + 1 }
  }

  next = ranks.with_item_at(node, rank)
  claim ranked.is_ordered_by(next, rank)

  prove every n in 0..ranks.size {
    if ranks[n] != 0 {
      not ranked.sketch(node).precedes(ranked.sketch(n))
        and ranked.sketch(n).precedes(ranked.sketch(node)) == (ranks[n] < rank)
    }
  }
}

proof fn top_rank_is_bounded<Label: Owned + Ordered>(
  ranked: Ranked<Label>,
  ranks: [Int],
  top: Int,
) {
  require ranked.is_ordered_by(ranks, top)
  claim top <= ranks.size

  pigeonhole(range_list(1, top + 1), rank => rank, ranks)
}

spec fn outlines_sketch<Label: Owned + Ordered>(
  outline: Outline<Label>,
  sketch: Sketch<Label>,
) -> Bool {
  outline.label == sketch.label
    and outline.arrangement == Int(sketch.arrangement)
    and outline.link_ranks == sketch.link_ranks
}

proof fn outlines_can_be_sorted<Label: Owned + Ordered>(outlines: [(Outline<Label>, Int)]) {
  claim is_strict_weak_order(outlines, (a, b) => a < b)
}

proof fn sorted_outlines_ascend<Label: Owned + Ordered>(outlines: [(Outline<Label>, Int)]) {
  require outlines.sorted((a, b) => a < b)
  claim every at in 1..outlines.size { not outlines[at].0 < outlines[at - 1].0 }
}

proof fn outlines_order_sketches<Label: Owned + Ordered>(
  a: Outline<Label>,
  b: Outline<Label>,
  sketch_a: Sketch<Label>,
  sketch_b: Sketch<Label>,
) {
  require outlines_sketch(a, sketch_a),
    outlines_sketch(b, sketch_b),
    sketch_a.height == sketch_b.height
  claim (a < b) == sketch_a.precedes(sketch_b) and (a == b) == (sketch_a == sketch_b)
}

proof fn layer_keeps_order<Label: Owned + Ordered>(
  before: Ranked<Label>,
  after: Ranked<Label>,
  top: Int,
  height: Int,
) {
  require before.is_well_formed(),
    after == Ranked { ..before, ranks: after.ranks },
    before.is_ordered_by(after.ranks, top)
  require every n in 0..before.nodes.size {
    before.height(n) == height or after.rank(n) == before.rank(n)
  }

  require every n in 0..before.nodes.size { before.height(n) <= height or after.rank(n) == 0 }
  claim after.is_ordered_by(after.ranks, top)

  prove every n in 0..before.nodes.size {
    if after.rank(n) != 0 { after.sketch(n) == before.sketch(n) }
  }
}

proof fn next_layer_is_ranked(
  before: [Int],
  after: [Int],
  heights: [Int],
  layers: [List<Int>],
  nodes: [Int],
  done: Int,
) {
  require every n in nodes { 0 <= n < heights.size }
  require every n in 0..heights.size { nodes.has(n) }
  require are_layers(layers, nodes, heights),
    0 <= done < layers.size,
    has_ranked_layers(before, heights, layers, done)
  require before.size == heights.size, after.size == heights.size
  require every n in 0..heights.size {
    heights[n] == heights[layers[done][0]] or after[n] == before[n]
  }

  require every n in layers[done] { after[n] != 0 }
  claim has_ranked_layers(after, heights, layers, done + 1)
}

// The heights take account of each child whose level is at least `level`.
spec fn has_heights_from(shape: shapes.Shape, heights: [Int], level: Int) -> Bool {
  heights.size == shape.size() and every n in 0..heights.size {
    heights[n] >= 0
      and (not shape.is_child(n)
        or shape.level(n) < level
        or heights[n] < (heights.get(shape.parent(n)) else 0))
      and (heights[n] == 0 or any child in 0..heights.size {
        shape.is_child(child)
          and shape.level(child) >= level
          and shape.parent(child) == n
          and heights[n] == heights[child] + 1
      })
  }
}
