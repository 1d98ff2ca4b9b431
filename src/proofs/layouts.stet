// A layout is a ranked tree's shape, with each node's links in their standard order.

import ../arrangements { is_allowed_order }
import ../ranking { parent_rank }
import ../specs/ranked_trees { Ranked }
import ../specs/shapes { Shape }

pub spec fn is_layout<Label: Owned + Ordered>(layout: Shape, ranked: Ranked<Label>) -> Bool {
  ranked.is_valid()
    and layout.is_valid()
    and has_same_parents(layout, ranked.shape)
    and has_standard_links(layout, ranked)
}

// Two tops may have changed places.
pub spec fn has_same_parents(a: Shape, b: Shape) -> Bool {
  a.size() == b.size()
    and a.parents == b.parents
    and a.has_root == b.has_root
    and ((a.top == b.top and a.twin == b.twin) or (a.top == b.twin and a.twin == b.top))
}

pub spec fn are_standard<Label: Owned>(links: [Int], ranked: Ranked<Label>, node: Int) -> Bool {
  ranked.has(node)
    and is_allowed_order(links, ranked.nodes[node].links, ranked.nodes[node].arrangement)
    and ranked.link_ranks(node, links) == ranked.sketch(node).link_ranks
}

pub spec fn has_standard_links<Label: Owned>(layout: Shape, ranked: Ranked<Label>) -> Bool {
  opaque

  every n in 0..ranked.nodes.size { are_standard(layout.links_of(n), ranked, n) }
}

pub proof fn links_are_standard<Label: Owned + Ordered>(
  layout: Shape,
  ranked: Ranked<Label>,
  node: Int,
) {
  require is_layout(layout, ranked), ranked.has(node)
  claim are_standard(layout.links_of(node), ranked, node)
}

pub proof fn standard_links_lay_out<Label: Owned + Ordered>(layout: Shape, ranked: Ranked<Label>) {
  require ranked.is_valid(),
    has_same_parents(layout, ranked.shape),
    layout.levels == ranked.shape.levels
  require every n in 0..ranked.nodes.size { are_standard(layout.links_of(n), ranked, n) }
  claim is_layout(layout, ranked)

  shape = ranked.shape

  reordering_keeps_valid(shape, layout)
}

pub proof fn reordering_keeps_valid(shape: Shape, layout: Shape) {
  require shape.is_valid(), has_same_parents(layout, shape), layout.levels == shape.levels
  require every n in 0..shape.size() { is_permutation(layout.links_of(n), shape.links_of(n)) }
  claim layout.is_valid()
}

pub proof fn levels_keep_layout<Label: Owned + Ordered>(
  layout: Shape,
  ranked: Ranked<Label>,
  levels: [Int],
) {
  require has_standard_links(layout, ranked)
  claim has_standard_links(Shape { ..layout, levels }, ranked)
}

// A node's sketch says what each of its links leads to: its parent, or a child of some rank.
pub proof fn sketch_tells_link<Label: Owned + Ordered>(
  layout: Shape,
  ranked: Ranked<Label>,
  node: Int,
  slot: Int,
) {
  require is_layout(layout, ranked), ranked.has(node)

  its_ranks = ranked.sketch(node).link_ranks

  require 0 <= slot < its_ranks.size or 0 <= slot < layout.links_of(node).size

  claim layout.links_of(node).size == its_ranks.size and {
    link = layout.links_of(node)[slot]
    layout.has(link)
      and if its_ranks[slot] == parent_rank {
        layout.parent(node) == link
      } else {
        layout.is_child(link)
          and layout.parent(link) == node
          and layout.slot(link) == slot
          and ranked.rank(link) == its_ranks[slot]
      }
  }

  links_are_standard(layout, ranked, node)
}

pub proof fn sketch_tells_child<Label: Owned + Ordered>(
  layout: Shape,
  ranked: Ranked<Label>,
  child: Int,
) {
  require is_layout(layout, ranked), layout.is_child(child)

  parent = layout.parent(child)
  claim layout.has(parent)
    and layout.level(parent) < layout.level(child)
    and ranked.rank(child) >= 1
  claim layout.links_of(parent).get(layout.slot(child)) == child
  claim ranked.has(parent)
    and ranked.sketch(parent).link_ranks.get(layout.slot(child)) == ranked.rank(child)

  links_are_standard(layout, ranked, parent)
}
