// Says what it means for links to make a tree. Only proofs use this.

import ../trees { Node, Tree }

pub const no_parent = -1

// Links that hang from one top, or from two that are each other's parent. With one, `twin` is the
// same as `top`. Every other node is a child, and its level is greater than its parent's. So
// following parents always leads to a top, and the links have no cycle.
pub spec data Shape {
  links: List<List<Int>>,
  has_root: Bool,
  top: Int,
  twin: Int,
  parents: List<Int>,
  levels: List<Int>,
}

pub spec fn Shape.size(self) -> Int { @links.size }

pub spec fn Shape.has(self, node: Int) -> Bool { 0 <= node < @links.size }

pub spec fn Shape.is_top(self, node: Int) -> Bool { node == @top or node == @twin }

pub spec fn Shape.is_child(self, node: Int) -> Bool { @has(node) and not @is_top(node) }

pub spec fn Shape.links_of(self, node: Int) -> [Int] { @links.get(node) else [] }

pub spec fn Shape.parent(self, node: Int) -> Int { @parents.get(node) else no_parent }

pub spec fn Shape.level(self, node: Int) -> Int { max(@levels.get(node) else 0, 0) }

pub spec fn Shape.top_count(self) -> Int {
  if @top == @twin { 1 } else { 2 }
}

pub spec fn Shape.tops(self) -> [Int] {
  if @top == @twin { [@top] } else { [@top, @twin] }
}

// Where a child is among its parent's links.
pub spec fn Shape.slot(self, child: Int) -> Int {
  opaque

  claim result >= 0

  @links_of(@parent(child)).find(child) else 0
}

pub spec fn Shape.is_valid(self) -> Bool {
  opaque

  @has_valid_tops()
    and (every node in 0..@size() { @has_valid_parent(node) })
    and every node in 0..@size() { @has_valid_links(node, @links_of(node).size) }
}

pub spec fn Shape.has_valid_tops(self) -> Bool {
  @parents.size == @size()
    and @levels.size == @size()
    and @has(@top)
    and @has(@twin)
    and if @top == @twin {
      @parent(@top) == no_parent
    } else {
      not @has_root and @parent(@top) == @twin and @parent(@twin) == @top
    }
}

// A child's parent links to it. With no root, each node links to its parent too.
pub spec fn Shape.has_valid_parent(self, node: Int) -> Bool {
  parent = @parent(node)
  (@is_top(node)
      or (@has(parent) and @level(parent) < @level(node) and @links_of(parent).has(node)))
    and (@has_root or parent == no_parent or @links_of(node).has(parent))
}

// A node's first `count` links lead to its children or its parent, and none is repeated.
pub spec fn Shape.has_valid_links(self, node: Int, count: Int) -> Bool {
  links = @links_of(node)
  every slot in 0..min(count, links.size) {
    @may_link(node, links[slot]) and every earlier in 0..slot { links[earlier] != links[slot] }
  }
}

pub spec fn Shape.may_link(self, node: Int, link: Int) -> Bool {
  (@is_child(link) and @parent(link) == node)
    or (not @has_root and @has(link) and @parent(node) == link)
}

pub spec fn links_in<Label: Owned>(nodes: [Node<Label>]) -> [List<Int>] {
  nodes.map(node => node.links)
}

// The nodes' links hang from one top, which is the root if there is one.
pub spec fn Shape.shows_tree<Label: Owned>(self, nodes: [Node<Label>], root: Int?) -> Bool {
  @is_valid()
    and @links == links_in(nodes)
    and @has_root == (root is not none)
    and @twin == @top
    and @top == (root else @top)
}

pub spec fn is_tree<Label: Owned>(nodes: [Node<Label>], root: Int?) -> Bool {
  opaque

  any shape: Shape { shape.shows_tree(nodes, root) }
}

pub spec fn Shape.describes<Label: Owned>(self, tree: Tree<Label>) -> Bool {
  @is_valid()
    and @links == links_in(tree.nodes)
    and @has_root == (tree.root is not none)
    and @top == (tree.root else @top)
}

pub proof fn tops_are_valid(shape: Shape) {
  require shape.is_valid()
  claim shape.has_valid_tops()
}

pub proof fn parent_is_valid(shape: Shape, node: Int) {
  require shape.is_valid(), shape.has(node)
  claim shape.has_valid_tops() and shape.has_valid_parent(node)
}

pub proof fn links_are_valid(shape: Shape, node: Int) {
  require shape.is_valid(), shape.has(node)
  claim shape.has_valid_links(node, shape.links_of(node).size)
}

// A link leads either up or down, and never both.
pub proof fn link_is_valid(shape: Shape, node: Int, link: Int) {
  require shape.is_valid(), shape.has(node), shape.links_of(node).has(link)
  claim shape.has(link) and shape.may_link(node, link)
  claim (shape.parent(node) == link) != (shape.is_child(link) and shape.parent(link) == node)
}

pub proof fn slot_has_child(shape: Shape, child: Int) {
  require shape.is_valid(), shape.is_child(child)

  links = shape.links_of(shape.parent(child))
  claim shape.slot(child) < links.size and links[shape.slot(child)] == child
}
