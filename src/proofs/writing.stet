// Shows that a walk's pieces stand for the form that it walks, with its nodes in the walk's order.

part of writing

// The text spells some pieces, and the tree that they stand for is the form, renumbered.
pub spec fn is_text_of(text: [u8], form: Form<Text>) -> Bool {
  opaque

  any script: Script {
    any pairing: pairings.Pairing {
      script.is_spelled(text) and drafts_form(script, form, pairing.partners)
    }
  }
}

// The script stands for the form, whose nodes it gives in this order.
pub spec fn drafts_form(script: Script, form: Form<Text>, order: [Int]) -> Bool {
  drafted(script.has_root, script.pieces) is some(draft)
    and draft.has_root == form.has_root
    and order.size == form.nodes.size
    and lists_nodes(order, form.nodes.size)
    and draft.nodes.size == order.size
    and every n, node in draft.nodes {
      original = form.nodes[order[n]]
      node.label == original.label
        and node.arrangement == original.arrangement
        and renumbered(node.links, order) == original.links
    }
}

// The order starts at node 0, and has no node twice.
spec fn lists_nodes(order: [Int], count: Int) -> Bool {
  order.get(0) == 0 and every n in 0..order.size {
    0 <= order[n] < count and every m in 0..n { order[m] != order[n] }
  }
}

spec fn hangs_from_start(shape: Shape, form: Form<Text>) -> Bool {
  shape.is_valid()
    and shape.links == links_in(form.nodes)
    and shape.has_root == form.has_root
    and shape.top == 0
    and shape.twin == 0
}

spec fn Walk.is_on_track(self, form: Form<Text>) -> Bool {
  opaque

  any shape: Shape { @follows(shape, form) }
}

spec fn Walk.follows(self, shape: Shape, form: Form<Text>) -> Bool {
  hangs_from_start(shape, form)
    and @next_slots.size == form.nodes.size
    and lists_nodes(@order, form.nodes.size)
    and @has_path(shape)
    and @has_reached(shape)
    and drafted(form.has_root, @pieces) is some(draft)
    and draft.has_root == form.has_root
    and @has_opened(shape, draft)
    and @has_drafted(shape, form, draft)
}

// The path leads down from the top.
spec fn Walk.has_path(self, shape: Shape) -> Bool {
  every at, node in @path {
    shape.has(node) and shape.parent(node) == (@path.get(at - 1) else no_parent)
  }
}

spec fn Walk.slot(self, node: Int) -> Int { @next_slots.get(node) else 0 }

// A child is entered when its parent's link is passed, and left when all of its own are.
spec fn Walk.has_reached(self, shape: Shape) -> Bool {
  opaque

  every n in 0..shape.size() {
    0 <= @slot(n) <= shape.links_of(n).size
      and (@order.has(n) or @slot(n) == 0)
      and (not @order.has(n) or @path.has(n) or @slot(n) == shape.links_of(n).size)
      and (n == 0 or @order.has(n) == (shape.slot(n) < @slot(shape.parent(n))))
  }
}

// The node has a link back, which the walk has yet to pass.
spec fn Walk.owes_back(self, shape: Shape, node: Int) -> Bool {
  shape.links_of(node).find(shape.parent(node)) is some(back) and @slot(node) <= back
}

spec fn Walk.has_opened(self, shape: Shape, draft: Draft) -> Bool {
  draft.open.size == @path.size and draft.has_backs.size == @path.size and every at, node in @path {
    @order.get(draft.open[at]) == node and not (draft.has_backs[at] and @owes_back(shape, node))
  }
}

// The links that a node has in the draft. A link back waits at the front until it's passed.
spec fn Walk.links_so_far(self, shape: Shape, node: Int) -> [Int] {
  links = shape.links_of(node)
  passed = links[..@slot(node).clamp(0, links.size)]
  if @owes_back(shape, node) { [shape.parent(node)] + passed } else { passed }
}

spec fn Walk.has_drafted(self, shape: Shape, form: Form<Text>, draft: Draft) -> Bool {
  opaque

  draft.nodes.size == @order.size
    and every n in 0..@order.size { @has_drafted_node(shape, form, draft, n) }
}

spec fn Walk.has_drafted_node(self, shape: Shape, form: Form<Text>, draft: Draft, n: Int) -> Bool {
  draft.nodes.get(n) is some(node)
    and @order.get(n) is some(number)
    and form.nodes.get(number) is some(original)
    and node.label == original.label
    and node.arrangement == original.arrangement
    and (every link in node.links { 0 <= link < @order.size })
    and renumbered(node.links, @order) == @links_so_far(shape, number)
}

// Each move passes a link or closes a node, and passing a link may open one.
spec fn Walk.work_left(self, form: Form<Text>) -> Int {
  2 * (form.nodes.sum(node => node.links.size) - @next_slots.sum()) + @path.size
}

// These say what each of a walk's moves changes.

spec fn has_entered(before: Walk, after: Walk, form: Form<Text>, node: Int) -> Bool {
  Node { label, arrangement, links } = form.nodes.get(node) else return false
  if before.next_slots.size != form.nodes.size { return false }
  skips = before.path.last() is some(parent) and links.first() == parent
  has_brackets = arrangement is not :list or after.slot(node) < links.size
  after.next_slots
      == (if skips { before.next_slots.with_item_at(node, 1) } else { before.next_slots })
    and after.pieces
      == before.pieces
        + [:head(Head { label, brackets: if has_brackets { arrangement } else { none } })]
    and after.path == (if has_brackets { before.path + [node] } else { before.path })
    and after.order == before.order + [node]
}

spec fn Walk.node(self) -> Int { @path.last() else -1 }

spec fn Walk.next_link(self, form: Form<Text>) -> Int? {
  (try form.nodes.get(@node())).links.get(@slot(@node()))
}

spec fn has_closed(before: Walk, after: Walk, form: Form<Text>) -> Bool {
  form.nodes.get(before.node()) is some(node)
    and before.next_link(form) is none
    and after.pieces == before.pieces + [:close(node.arrangement)]
    and after.path == before.path[..before.path.size - 1]
    and after.next_slots == before.next_slots
    and after.order == before.order
}

spec fn has_passed_link(before: Walk, after: Walk) -> Bool {
  0 <= before.node() < before.next_slots.size
    and after.next_slots
      == before.next_slots.with_item_at(before.node(), before.slot(before.node()) + 1)
    and after.path == before.path
    and after.order == before.order
}

spec fn has_gone_back(before: Walk, after: Walk, form: Form<Text>) -> Bool {
  before.next_link(form) is some(link)
    and before.path.get(before.path.size - 2) == link
    and has_passed_link(before, after)
    and after.pieces == before.pieces + [:back]
}

spec fn has_gone_down(before: Walk, between: Walk, after: Walk, form: Form<Text>) -> Bool {
  before.next_link(form) is some(link)
    and before.path.get(before.path.size - 2) != link
    and has_passed_link(before, between)
    and between.pieces == before.pieces
    and has_entered(between, after, form, link)
}

proof fn form_hangs(form: Form<Text>) {
  claim form.nodes.size > 0 and any shape: Shape { hangs_from_start(shape, form) }

  prove every first: Shape {
    if first.shows_tree(form.nodes, if form.has_root { 0 } else { none }) {
      form.nodes.size > 0 and any shape: Shape { hangs_from_start(shape, form) }
    }
  } by {
    if not form.has_root { rehanging.rehung_is_valid(first, 0) }
  }
}

proof fn walk_starts(before: Walk, after: Walk, form: Form<Text>) {
  require before.pieces.size == 0, before.path.size == 0, before.order.size == 0
  require (every slot in before.next_slots { slot == 0 }), has_entered(before, after, form, 0)
  claim after.is_on_track(form)

  form_hangs(form)
}

proof fn walk_is_in_range(walk: Walk, form: Form<Text>) {
  require walk.is_on_track(form)
  claim walk.next_slots.size == form.nodes.size and trees.links_exist(form.nodes)
  claim every node in walk.path { 0 <= node < form.nodes.size }
  claim every n, slot in walk.next_slots { 0 <= slot <= form.nodes[n].links.size }
}

proof fn closing_follows(before: Walk, after: Walk, form: Form<Text>, shape: Shape) {
  require before.follows(shape, form), has_closed(before, after, form)
  claim after.follows(shape, form)

  draft = drafted(form.has_root, before.pieces) else return
  prove before.has_drafted_node(shape, form, draft, draft.open[draft.open.size - 1])
  prove drafted(form.has_root, after.pieces) is not none
  next = drafted(form.has_root, after.pieces) else return
  prove after.has_reached(shape)
  prove after.has_drafted(shape, form, next)
}

proof fn going_back_follows(before: Walk, after: Walk, form: Form<Text>, shape: Shape) {
  require before.follows(shape, form), has_gone_back(before, after, form)
  claim after.follows(shape, form)

  draft = drafted(form.has_root, before.pieces) else return
  node = before.node()
  number = draft.open[draft.open.size - 1]
  shapes.link_is_valid(shape, node, shape.parent(node))
  shapes.links_are_valid(shape, node)
  shapes.tops_are_valid(shape)
  prove shape.links_of(node).find(shape.parent(node)) == before.slot(node)
  prove before.has_drafted_node(shape, form, draft, number)
  prove drafted(form.has_root, after.pieces) is not none
  next = drafted(form.has_root, after.pieces) else return
  prove every n in 1..shape.size() {
    shape.parent(n) != node or shape.slot(n) != before.slot(node)
  } by {
    shapes.slot_has_child(shape, n)
  }

  prove after.has_reached(shape)
  prove after.has_drafted_node(shape, form, next, number)
  prove every n in 0..after.order.size { after.has_drafted_node(shape, form, next, n) } by {
    prove before.has_drafted_node(shape, form, draft, n)
  }

  prove after.has_opened(shape, next)
}

proof fn going_down_follows(
  before: Walk,
  between: Walk,
  after: Walk,
  form: Form<Text>,
  shape: Shape,
) {
  require before.follows(shape, form), has_gone_down(before, between, after, form)
  claim after.follows(shape, form)

  draft = drafted(form.has_root, before.pieces) else return
  node = before.node()
  number = draft.open[draft.open.size - 1]
  child = before.next_link(form) else return
  shapes.link_is_valid(shape, node, child)
  shapes.links_are_valid(shape, node)
  shapes.links_are_valid(shape, child)
  shapes.parent_is_valid(shape, child)
  shapes.slot_has_child(shape, child)
  prove shape.slot(child) == before.slot(node)
  prove not before.order.has(child) and before.slot(child) == 0
  prove shape.links_of(child).has(node) != shape.has_root
  prove before.has_drafted_node(shape, form, draft, number)
  prove drafted(form.has_root, after.pieces) is not none
  next = drafted(form.has_root, after.pieces) else return
  prove every n in 1..shape.size() {
    (shape.parent(n) != node or shape.slot(n) != before.slot(node) or n == child)
      and (shape.parent(n) != child or shape.slot(n) >= after.slot(child))
  } by {
    shapes.slot_has_child(shape, n)
    shapes.parent_is_valid(shape, n)
  }

  prove after.has_reached(shape)
  prove after.has_drafted_node(shape, form, next, number)
  prove after.has_drafted_node(shape, form, next, before.order.size)
  prove every n in 0..before.order.size { after.has_drafted_node(shape, form, next, n) } by {
    prove before.has_drafted_node(shape, form, draft, n)
  }

  prove after.has_drafted(shape, form, next)
  prove after.has_opened(shape, next)
}

proof fn move_stays_on_track(before: Walk, between: Walk, after: Walk, form: Form<Text>) {
  require before.is_on_track(form)
  require has_closed(before, after, form)
    or has_gone_back(before, after, form)
    or has_gone_down(before, between, after, form)
  claim after.is_on_track(form)
  claim 0 <= after.work_left(form) < before.work_left(form)

  prove every shape: Shape {
    if before.follows(shape, form) { after.follows(shape, form) }
  } by {
    if has_closed(before, after, form) {
      closing_follows(before, after, form, shape)
    } else if has_gone_back(before, after, form) {
      going_back_follows(before, after, form, shape)
    } else {
      going_down_follows(before, between, after, form, shape)
    }
  }

  prove after.is_on_track(form)

  walk_is_in_range(after, form)
}

proof fn walk_reaches(walk: Walk, shape: Shape, node: Int) {
  require shape.is_valid(), shape.top == 0, shape.twin == 0, shape.has(node)
  require walk.has_reached(shape), walk.order.has(0), walk.path.size == 0
  decreases shape.level(node)
  claim walk.order.has(node) and walk.slot(node) == shape.links_of(node).size

  if node != 0 { walk_reaches(walk, shape, shape.parent(node)) }
}

proof fn walk_ends(walk: Walk, form: Form<Text>, text: [u8]) {
  require walk.is_on_track(form), walk.path.size == 0
  require text == notation.text_bytes(form.has_root, walk.pieces)
  claim is_text_of(text, form)

  script = Script { has_root: form.has_root, pieces: walk.pieces }
  pairing = pairings.Pairing { partners: walk.order }
  prove every shape: Shape {
    if walk.follows(shape, form) {
      script.is_spelled(text) and drafts_form(script, form, pairing.partners)
    }
  } by {
    prove every node in 0..shape.size() {
      walk.order.has(node) and walk.slot(node) == shape.links_of(node).size
    } by {
      walk_reaches(walk, shape, node)
    }

    pigeonhole_in_range(walk.order, node => node, 0, shape.size())
    pigeonhole_in_range(
      range_list(0, shape.size()),
      node => walk.order.find(node) else -1,
      0,
      walk.order.size,
    )
  }
}
