// Says what it means for a tree's branches to be ranked. Only proofs use this.

import ../arrangements { Arrangement, standard_order }
import ../ranking { parent_rank }
import ../trees { Node }
import ./shapes { Shape, links_in }

pub spec data Ranked<Label: Owned> {
  nodes: List<Node<Label>>,
  shape: Shape,
  heights: List<Int>,
  ranks: List<Int>,
}

// Branches are ranked by these fields, in this order.
pub spec data Sketch<Label: Owned> {
  height: Int,
  label: Label,
  arrangement: Arrangement,
  link_ranks: List<Int>,
}

pub spec fn Sketch.precedes<Label: Owned + Ordered>(self, other: Sketch<Label>) -> Bool {
  opaque

  if @height != other.height { return @height < other.height }
  if @label != other.label { return @label < other.label }
  if @arrangement != other.arrangement { return Int(@arrangement) < Int(other.arrangement) }
  @link_ranks < other.link_ranks
}

pub spec fn Ranked.has(self, node: Int) -> Bool { 0 <= node < @nodes.size }

pub spec fn Ranked.height(self, node: Int) -> Int { @heights.get(node) else 0 }

pub spec fn Ranked.rank(self, node: Int) -> Int { @ranks.get(node) else 0 }

pub spec fn Ranked.link_rank(self, node: Int, link: Int) -> Int {
  if @shape.parent(node) == link { parent_rank } else { @rank(link) }
}

pub spec fn Ranked.link_ranks(self, node: Int, links: [Int]) -> [Int] {
  links.map(link => @link_rank(node, link))
}

pub spec fn Ranked.sketch(self, node: Int) -> Sketch<Label> {
  opaque

  require @has(node)
  claim result.height == @height(node) and result.arrangement == @nodes[node].arrangement
  claim identical(result.label, @nodes[node].label)

  Node { label, arrangement, links } = @nodes[node]
  link_ranks = standard_order(@link_ranks(node, links), arrangement)
  Sketch { height: @height(node), label, arrangement, link_ranks }
}

// Each node is higher than its children, and just above one of them unless its height is 0.
pub spec fn are_heights(shape: Shape, heights: [Int]) -> Bool {
  opaque

  heights.size == shape.size() and every n in 0..heights.size {
    heights[n] >= 0
      and (not shape.is_child(n) or heights[n] < (heights.get(shape.parent(n)) else 0))
      and (heights[n] == 0 or rests_on_child(shape, heights, n))
  }
}

pub spec fn rests_on_child(shape: Shape, heights: [Int], node: Int) -> Bool {
  any child in 0..heights.size {
    shape.is_child(child)
      and shape.parent(child) == node
      and heights.get(node) == heights[child] + 1
  }
}

pub spec fn Ranked.is_well_formed(self) -> Bool {
  @shape.is_valid()
    and @shape.links == links_in(@nodes)
    and are_heights(@shape, @heights)
    and @ranks.size == @nodes.size
}

// The ranks go from 1 to `top` without a gap, in the order of the nodes' sketches. A node whose
// rank is 0 has yet to be ranked.
pub spec fn Ranked.is_ordered_by<Label: Owned + Ordered>(self, ranks: [Int], top: Int) -> Bool {
  opaque

  ranks.size == @nodes.size
    and top >= 0
    and (every n in 0..ranks.size { 0 <= ranks[n] <= top })
    and (every rank in 1..=top { ranks.has(rank) })
    and every a in 0..ranks.size {
      every b in 0..ranks.size {
        ranks[a] == 0 or ranks[b] == 0 or (ranks[a] < ranks[b]) == @sketch(a).precedes(@sketch(b))
      }
    }
}

pub spec fn Ranked.is_valid<Label: Owned + Ordered>(self) -> Bool {
  @is_well_formed() and not @ranks.has(0) and any top in @ranks { @is_ordered_by(@ranks, top) }
}

pub proof fn sketches_are_ordered<Label: Owned + Ordered>(
  a: Sketch<Label>,
  b: Sketch<Label>,
  c: Sketch<Label>,
) {
  claim not (a.precedes(b) and b.precedes(a)) and (a.precedes(b) or b.precedes(a)) == (a != b)
  claim if a.precedes(c) { a.precedes(b) or b.precedes(c) }
  claim if a.height < b.height { a.precedes(b) }
}

pub proof fn height_is_valid(shape: Shape, heights: [Int], node: Int) {
  require shape.is_valid(), are_heights(shape, heights), shape.has(node)
  claim heights.size == shape.size() and heights[node] >= 0
  claim if shape.is_child(node) {
    shape.has(shape.parent(node)) and heights[node] < heights[shape.parent(node)]
  }

  claim heights[node] == 0 or rests_on_child(shape, heights, node)
}

pub proof fn ranks_follow_sketches<Label: Owned + Ordered>(ranked: Ranked<Label>, a: Int, b: Int) {
  require ranked.is_valid(), ranked.has(a), ranked.has(b)
  claim ranked.rank(a) >= 1 and ranked.rank(b) >= 1
  claim (ranked.rank(a) < ranked.rank(b)) == ranked.sketch(a).precedes(ranked.sketch(b))
  claim (ranked.rank(a) == ranked.rank(b)) == (ranked.sketch(a) == ranked.sketch(b))
  claim if ranked.height(a) < ranked.height(b) { ranked.rank(a) < ranked.rank(b) }
}

pub proof fn ranks_have_no_gap<Label: Owned + Ordered>(
  ranked: Ranked<Label>,
  node: Int,
  rank: Int,
) {
  require ranked.is_valid(), ranked.has(node), 1 <= rank <= ranked.rank(node)
  claim ranked.ranks.has(rank)
}
