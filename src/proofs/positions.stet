// Follows `symmetric_positions` as it gives each node the number of its group.

part of symmetry

spec fn class_at<Label: Owned>(ranked: Ranked<Label>, node: Int, slot: Int) -> Int {
  if not ranked.has(node) { return 0 }
  class_of(ranked.sketch(node).link_ranks, ranked.nodes[node].arrangement, slot)
}

// The keys so far, each node's number, and the links of the nodes whose children have one.
spec data Numbering { keys: List<(Int?, Int)>, numbers: List<Int>, links: List<List<Int>> }

spec fn so_far(groups: Map<(Int?, Int), ()>, numbers: [Int], links: [List<Int>]) -> Numbering {
  Numbering { keys: groups.entry_list().map(entry => entry.key), numbers, links }
}

spec fn Numbering.number(self, node: Int) -> Int { @numbers.get(node) else -1 }

spec fn Numbering.has_key(self, node: Int, above: Int?, class: Int) -> Bool {
  @keys.get(@number(node)) is some(key) and key.0 == above and key.1 == class
}

spec fn Numbering.has_children<Label: Owned>(
  self,
  ranked: Ranked<Label>,
  node: Int,
  count: Int,
) -> Bool {
  links = @links.get(node) else []
  every slot in 0..min(count, links.size) {
    ranked.shape.parent(node) == links[slot]
      or @has_key(links[slot], @numbers.get(node), class_at(ranked, node, slot))
  }
}

// The tops have their numbers, as do the children of the first `done` nodes from the top down.
spec fn Numbering.is_done<Label: Owned>(self, ranked: Ranked<Label>, done: Int) -> Bool {
  opaque

  shape = ranked.shape
  @numbers.size == shape.size()
    and @links.size == shape.size()
    and @has_key(shape.top, none, ranked.rank(shape.top))
    and @has_key(shape.twin, none, ranked.rank(shape.twin))
    and every n in 0..shape.size() {
      if shape.level(n) < done {
        are_standard(@links[n], ranked, n) and @has_children(ranked, n, @links[n].size)
      }
    }
}

proof fn standard_link_is_valid<Label: Owned + Ordered>(
  ranked: Ranked<Label>,
  node: Int,
  links: [Int],
  slot: Int,
) {
  require ranked.is_valid(), are_standard(links, ranked, node), 0 <= slot < links.size

  shape = ranked.shape
  claim shape.has(links[slot]) and every earlier in 0..slot { links[earlier] != links[slot] }
  claim shape.parent(node) == links[slot]
    or (shape.is_child(links[slot])
      and shape.parent(links[slot]) == node
      and shape.level(node) < shape.level(links[slot]))

  pairings.allowed_order_keeps_items(links, shape.links_of(node), ranked.nodes[node].arrangement)
}

proof fn numbering_takes_links<Label: Owned + Ordered>(
  ranked: Ranked<Label>,
  before: Numbering,
  node: Int,
  links: [Int],
) {
  require ranked.is_valid(),
    ranked.has(node),
    before.is_done(ranked, ranked.shape.level(node)),
    before.links.size == ranked.nodes.size

  after = Numbering { ..before, links: before.links.with_item_at(node, links) }
  claim after.is_done(ranked, ranked.shape.level(node))
}

proof fn numbering_takes_child<Label: Owned + Ordered>(
  ranked: Ranked<Label>,
  before: Numbering,
  after: Numbering,
  node: Int,
  slot: Int,
) {
  require ranked.is_valid(),
    ranked.has(node),
    before.links.size == ranked.nodes.size,
    after.links == before.links

  (shape, links) = (ranked.shape, before.links[node])

  require are_standard(links, ranked, node),
    0 <= slot < links.size,
    shape.parent(node) != links[slot]
  require before.is_done(ranked, shape.level(node)), before.has_children(ranked, node, slot)
  require before.keys.is_prefix_of(after.keys), after.numbers.size == before.numbers.size
  require every n in 0..before.numbers.size {
    n == links[slot] or after.numbers[n] == before.numbers[n]
  }

  require after.has_key(links[slot], before.numbers.get(node), class_at(ranked, node, slot))

  claim after.is_done(ranked, shape.level(node)) and after.has_children(ranked, node, slot + 1)

  standard_link_is_valid(ranked, node, links, slot)
  prove every n in 0..shape.size() {
    if shape.level(n) < shape.level(node) { after.has_children(ranked, n, after.links[n].size) }
  } by {
    prove every s in 0..after.links[n].size {
      shape.parent(n) == after.links[n][s] or after.links[n][s] != links[slot]
    } by {
      standard_link_is_valid(ranked, n, after.links[n], s)
    }
  }
}

proof fn numbering_moves_on<Label: Owned + Ordered>(
  ranked: Ranked<Label>,
  order: [Int],
  numbering: Numbering,
  done: Int,
) {
  require is_breadth_first(ranked.shape, order),
    0 <= done < order.size,
    numbering.links.size == order.size

  links = numbering.links[order[done]]

  require numbering.is_done(ranked, done),
    are_standard(links, ranked, order[done]),
    numbering.has_children(ranked, order[done], links.size)

  claim numbering.is_done(ranked, done + 1)
}

// Tops share a number if they have the same rank. Children do if their parents do, and their links
// from those are in the same class.
spec fn should_share<Label: Owned>(
  layout: Shape,
  ranked: Ranked<Label>,
  numbers: [Int],
  a: Int,
  b: Int,
) -> Bool {
  if layout.is_top(a) or layout.is_top(b) {
    return layout.is_top(a) and layout.is_top(b) and ranked.rank(a) == ranked.rank(b)
  }

  numbers.get(layout.parent(a)) == numbers.get(layout.parent(b))
    and class_at(ranked, layout.parent(a), layout.slot(a))
      == class_at(ranked, layout.parent(b), layout.slot(b))
}

spec fn is_numbered<Label: Owned + Ordered>(
  layout: Shape,
  ranked: Ranked<Label>,
  numbers: [Int],
) -> Bool {
  is_layout(layout, ranked)
    and numbers.size == layout.size()
    and follow_parents(layout, ranked, numbers)
}

spec fn follow_parents<Label: Owned>(layout: Shape, ranked: Ranked<Label>, numbers: [Int]) -> Bool {
  opaque

  every a in 0..numbers.size {
    every b in 0..numbers.size {
      (numbers[a] == numbers[b]) == should_share(layout, ranked, numbers, a, b)
    }
  }
}

proof fn child_has_key<Label: Owned + Ordered>(
  layout: Shape,
  ranked: Ranked<Label>,
  order: [Int],
  numbering: Numbering,
  node: Int,
) {
  require is_layout(layout, ranked),
    is_breadth_first(ranked.shape, order),
    numbering.is_done(ranked, order.size)
  require layout.links == numbering.links, layout.has(node)

  parent = layout.parent(node)
  claim if layout.is_top(node) {
    numbering.has_key(node, none, ranked.rank(node))
  } else {
    0 <= parent < numbering.numbers.size
      and numbering.has_key(
        node,
        numbering.numbers.get(parent),
        class_at(ranked, parent, layout.slot(node)),
      )
  }
}

proof fn numbering_ends<Label: Owned + Ordered>(
  ranked: Ranked<Label>,
  order: [Int],
  numbering: Numbering,
) {
  require ranked.is_valid(),
    is_breadth_first(ranked.shape, order),
    numbering.is_done(ranked, order.size)
  require numbering.keys.all_distinct(key => key)

  (layout, numbers) = (Shape { ..ranked.shape, links: numbering.links }, numbering.numbers)
  claim is_numbered(layout, ranked, numbers)

  layouts.standard_links_lay_out(layout, ranked)
  prove every a in 0..numbers.size {
    every b in 0..numbers.size {
      (numbers[a] == numbers[b]) == should_share(layout, ranked, numbers, a, b)
    }
  } by {
    child_has_key(layout, ranked, order, numbering, a)
    child_has_key(layout, ranked, order, numbering, b)
  }
}
