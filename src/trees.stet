// Labeled trees, with or without a root. Nodes are kept in a flat list and refer to each other by
// number, so nothing that works on a tree has to recurse.

part proofs/trees, proofs/accepting

import ./arrangements { Arrangement }
import ./proofs/layouts
import ./proofs/rehanging
import ./specs/shapes { Shape, is_tree, links_in, no_parent }

// In a tree with a root, a node's links are its children. In a tree with none, they're all of its
// neighbors, so each link is listed at both of its ends.
pub data Node<Label: Owned> { label: Label, arrangement: Arrangement, links: List<Int> = [] }

// A node's number is its index in `nodes`. Every way to make a Tree ensures that it is one.
//
// Careful: `==` on trees compares their numbering and order too. To ignore those, compare forms.
pub type Tree<Label: Owned> { pub readonly nodes: List<Node<Label>>, pub readonly root: Int? }
  claim @nodes.size > 0 and links_exist(@nodes)
  claim if @root is some(root) { 0 <= root < @nodes.size }
  claim is_tree(@nodes, @root)

pub spec fn links_exist<Label: Owned>(nodes: [Node<Label>]) -> Bool {
  every node in nodes {
    every link in node.links { 0 <= link < nodes.size }
  }
}

pub type NotATree =
  | empty
  | unknown_node(Int)
  | reached_twice(Int)
  | unreachable(Int)
  | no_link_back(Int, Int)

pub NotATree is Shown {
  fn text(self) -> Text {
    match self {
      :empty => "a tree needs at least one node"
      :unknown_node(node) => "there is no node {node}"
      :reached_twice(node) => "more than one path leads to node {node}"
      :unreachable(node) => "no path leads to node {node}"
      :no_link_back(from, to) => "node {from} links to node {to}, which doesn't link back"
    }
  }
}

// Starts a tree with just its root, which is node 0.
pub fn Tree.new(take label: Label, arrangement: Arrangement) -> Tree<Label> {
  claim result.root == 0 and result.nodes.size == 1
  claim is_node(result.nodes[0], label, arrangement, [])

  nodes: List<Node<Label>> = [Node { label, arrangement }]
  proof lone_root_is_tree(nodes)
  Tree { nodes, root: 0 }
}

// Adds a leaf after the other links of `parent`, and returns its number.
pub fn Tree.add(
  edit self,
  parent: Int,
  take label: Label,
  arrangement: Arrangement,
) -> ignorable Int {
  require 0 <= parent < @nodes.size
  claim never panics
  claim result == old @nodes.size and @nodes.size == result + 1 and @root == old @root
  claim is_node(@nodes[result], label, arrangement, if @root is none { [parent] } else { [] })
  claim every n, node in old @nodes {
    is_node(
      @nodes[n],
      node.label,
      node.arrangement,
      if n == parent { node.links + [result] } else { node.links },
    )
  }

  leaf = @nodes.size
  @nodes.push(Node { label, arrangement, links: if @root is none { [parent] } else { [] } })
  @nodes[parent].links.push(leaf)
  proof leaf_keeps_tree(old @nodes, @nodes, @root, parent)
  leaf
}

// Moves a node's first link, if it has any, after its others.
internal fn Tree.move_first_link_last(edit self, node: Int) {
  require 0 <= node < @nodes.size
  claim @nodes.size == old @nodes.size and @root == old @root
  claim every n, before in old @nodes {
    is_node(
      @nodes[n],
      before.label,
      before.arrangement,
      if n == node and before.links.size > 0 {
        before.links[1..] + before.links[..1]
      } else {
        before.links
      },
    )
  }

  if @nodes[node].links.is_empty() { return }
  @nodes[node].links.rotate_left(1)
  proof reordering_keeps_tree(old @nodes, @nodes, @root)
}

// Adds a copy of one of `parent`'s branches after its other links. The branch is the nodes from
// `top` up to `end`.
internal fn Tree.copy_branch<Label: Owned + Copy>(edit self, parent: Int, top: Int, end: Int) {
  proved require is_branch(@nodes, parent, top, end) and (@root else 0) == 0
  claim never panics
  claim @root == old @root and has_copy(old @nodes, @nodes, parent, top, end)

  shift = @nodes.size - top
  for n in top..end {
    invariant @nodes.size == n + shift and are_copied(old @nodes, @nodes, top, n)

    node = @nodes[n]

    // In JavaScript, `map` would leave spare room in each list, and `copy` doesn't.
    var links = copy node.links
    for edit link in links {
      if link >= top { link += shift }
    }

    @nodes.push(Node { label: node.label, arrangement: node.arrangement, links })
  }

  @nodes[parent].links.push(top + shift)
  proof copy_keeps_tree(old @nodes, @nodes, @root, parent, top, end)
}

// Makes a tree from nodes that each list their children.
pub fn Tree.rooted(take nodes: List<Node<Label>>, root: Int) -> Tree<Label> fails NotATree {
  claim never panics
  claim terminates
  claim succeeds == is_tree(nodes, root)
  claim if succeeds { identical(result.nodes, nodes) and result.root == root }

  check_links(nodes, root)
  Tree { nodes, root }
}

// Makes a tree with no root, from nodes that each list all of their neighbors.
pub fn Tree.unrooted(take nodes: List<Node<Label>>) -> Tree<Label> fails NotATree {
  claim never panics
  claim terminates
  claim succeeds == is_tree(nodes, none)
  claim if succeeds { identical(result.nodes, nodes) and result.root is none }

  check_links(nodes, none)
  Tree { nodes, root: none }
}

// Makes a tree with no root, from edges that are each given once, in either direction. A node's
// neighbors are in the order of its edges.
pub fn Tree.from_edges<Label: Owned + Copy>(
  labels: [(Label, Arrangement)],
  edges: [(Int, Int)],
) -> Tree<Label> fails NotATree {
  claim never panics
  claim terminates
  claim if succeeds {
    result.root is none and has_edges(result.nodes, labels, edges)
  }

  claim if succeeds { edges_exist(edges, labels.size) }
  claim if fails and edges_exist(edges, labels.size) {
    every linked: List<Node<Label>> {
      not (has_edges(linked, labels, edges) and is_tree(linked, none))
    }
  }

  var nodes = labels.map(((label, arrangement)) => Node<Label> { label, arrangement })
  for at, (from, to) in edges {
    invariant has_edges(nodes, labels, edges[..at]) and edges_exist(edges[..at], labels.size)

    check_exists(from, nodes.size)
    check_exists(to, nodes.size)
    nodes[from].links.push(to)
    nodes[to].links.push(from)
  }

  Tree.unrooted(nodes)
}

// Forgets the root, and keeps the nodes' numbers. A node's parent becomes its first neighbor.
//
// Careful: that puts the parent between a ring's last child and its first. So two equal trees can
// differ afterward, if a ring below the root was listed from different children.
pub fn Tree.without_root<Label: Owned + Copy>(self) -> Tree<Label> {
  claim never panics
  claim terminates
  claim result.root is none and result.nodes.size == @nodes.size
  claim every n, node in @nodes {
    identical(result.nodes[n].label, node.label) and result.nodes[n].arrangement == node.arrangement
  }

  claim if @root is some(root) {
    result.nodes[root].links == @nodes[root].links and every parent, node in @nodes {
      every child in node.links { result.nodes[child].links == [parent] + @nodes[child].links }
    }
  } else {
    identical(result, self)
  }

  var nodes = copy @nodes
  if @root is some(root) {
    proof has_one_parent(@nodes, root)
    for parent, node in @nodes {
      invariant links_back(@nodes, nodes, parent, 0) and nodes[root].links == @nodes[root].links

      for slot, child in node.links {
        invariant links_back(@nodes, nodes, parent, slot)
          and nodes[root].links == @nodes[root].links

        nodes[child].links.insert(0, parent)
      }
    }

    proof links_back_keep_tree(@nodes, nodes, root)
  }

  Tree { nodes, root: none }
}

// Converts each label, in the order of the nodes, and keeps all else. If `convert` fails, so does
// this.
//
// Careful: a function that gives two labels the same result can make different trees equal.
pub fn Tree.map_labels<Label: Owned, New: Owned, E>(
  self,
  convert: fn(Label) -> New fails E,
) -> Tree<New> fails E {
  claim succeeds == every node in @nodes { convert(node.label) succeeds }
  claim if succeeds {
    result.root == @root and result.nodes.size == @nodes.size and every n, node in @nodes {
      is_node(result.nodes[n], convert(node.label), node.arrangement, node.links)
    }
  }

  nodes = @nodes.map(node => {
    Node<New> { label: convert(node.label), arrangement: node.arrangement, links: node.links }
  })

  Tree { nodes, root: @root }
}

// Fails unless exactly one path leads to each node, from the root or else from node 0.
fn check_links<Label: Owned>(nodes: [Node<Label>], root: Int?) fails NotATree {
  claim if succeeds { links_exist(nodes) and 0 <= (root else 0) < nodes.size }
  claim succeeds == is_tree(nodes, root)

  proof tree_is_in_range(nodes, root)
  if nodes.is_empty() { fail :empty }
  start = root else 0
  check_exists(start, nodes.size)
  for at, node in nodes {
    invariant every earlier in nodes[..at] {
      every link in earlier.links { 0 <= link < nodes.size }
    }

    for link in node.links { check_exists(link, nodes.size) }
  }

  var is_reached = List.filled(nodes.size, false)
  var waiting: List<(Int, Int?)> = [(start, none)]
  is_reached[start] = true
  spec var shape = unhung(nodes, root)
  while waiting.pop() is some((node, came_from)) {
    decreases is_reached.count_of(false) + waiting.size
    invariant shape.links == links_in(nodes) and shape.has_root == (root is not none)
    invariant shape.top == start and shape.twin == start and has_hung(shape, is_reached)
    invariant are_waiting(shape, is_reached, waiting)
    invariant none_is_lost(shape, is_reached, waiting, none)
    invariant is_orderly(shape, is_reached, waiting, none, 0)

    proof tree_has_goal(nodes, root, shape)
    proof tree_links_back(shape, is_reached, node)

    spec work_left = is_reached.count_of(false) + waiting.size
    links = nodes[node].links
    var way_back: Int? = none
    if root is none and came_from is some(previous) {
      way_back = links.find(previous) else fail :no_link_back(previous, node)
    }

    proof unfold is_checked(shape, is_reached, node, 0)
    for slot, link in links {
      invariant shape.links == links_in(nodes) and shape.has_root == (root is not none)
      invariant shape.top == start and shape.twin == start and has_hung(shape, is_reached)
      invariant is_reached[node] and shape.parent(node) == (came_from else no_parent)
      invariant are_waiting(shape, is_reached, waiting)
      invariant none_is_lost(shape, is_reached, waiting, node)
      invariant is_checked(shape, is_reached, node, slot)
      invariant is_reached.count_of(false) + waiting.size == work_left
      invariant is_orderly(shape, is_reached, waiting, node, slot)

      proof tree_has_goal(nodes, root, shape)
      proof tree_links_once(shape, is_reached, waiting, node, slot)

      if way_back == slot {
        proof unfold is_checked(shape, is_reached, node, slot)
        proof unfold is_checked(shape, is_reached, node, slot + 1)
        continue
      }

      if is_reached[link] { fail :reached_twice(link) }
      proof reaching_checks_link(shape, is_reached, node, slot)
      spec shape = with_child(shape, node, link)
      is_reached[link] = true
      waiting.push((link, node))
    }
  }

  proof tree_has_goal(nodes, root, shape)
  proof tree_is_all_reached(shape, is_reached)
  if is_reached.find(false) is some(node) { fail :unreachable(node) }
  proof checked_shape_is_valid(shape, is_reached)
  proof shape_shows_tree(shape, nodes, root)
}

fn check_exists(node: Int, node_count: Int) fails NotATree {
  if not 0 <= node < node_count { fail :unknown_node(node) }
}

// The claims above are written in terms of these definitions.

spec fn is_node<Label: Owned>(
  node: Node<Label>,
  label: Label,
  arrangement: Arrangement,
  links: [Int],
) -> Bool {
  identical(node.label, label) and node.arrangement == arrangement and node.links == links
}

// The nodes from `top` up to `end` are linked to no others, except that `top` is to `parent`.
pub spec fn is_branch<Label: Owned>(nodes: [Node<Label>], parent: Int, top: Int, end: Int) -> Bool {
  0 <= parent < top < end <= nodes.size and every n, node in nodes {
    every link in node.links {
      (top <= n < end) == (top <= link < end)
        or (n == parent and link == top)
        or (n == top and link == parent)
    }
  }
}

// Some numbers of nodes, once those from `top` on have moved up by `shift`.
pub spec fn shifted(numbers: [Int], top: Int, shift: Int) -> [Int] {
  numbers.map(n => if n < top { n } else { n + shift })
}

// In `grown`, the nodes are followed by copies of those from `top` up to `end`.
spec fn are_copied<Label: Owned>(
  nodes: [Node<Label>],
  grown: [Node<Label>],
  top: Int,
  end: Int,
) -> Bool {
  shift = nodes.size - top
  0 <= top <= end <= nodes.size
    and grown.size == end + shift
    and every n in nodes.size..grown.size {
      node = nodes[n - shift]
      is_node(grown[n], node.label, node.arrangement, shifted(node.links, top, shift))
    }
}

// And the only other change is that `parent` links to the first copy.
pub spec fn has_copy<Label: Owned>(
  nodes: [Node<Label>],
  grown: [Node<Label>],
  parent: Int,
  top: Int,
  end: Int,
) -> Bool {
  are_copied(nodes, grown, top, end) and every n, node in nodes {
    links = if n == parent { node.links + [nodes.size] } else { node.links }
    is_node(grown[n], node.label, node.arrangement, links)
  }
}

spec fn has_edges<Label: Owned>(
  nodes: [Node<Label>],
  labels: [(Label, Arrangement)],
  edges: [(Int, Int)],
) -> Bool {
  nodes.size == labels.size and every n in 0..nodes.size {
    is_node(nodes[n], labels[n].0, labels[n].1, neighbors(edges, n))
  }
}

spec fn edges_exist(edges: [(Int, Int)], node_count: Int) -> Bool {
  every (from, to) in edges { 0 <= from < node_count and 0 <= to < node_count }
}

// The far end of each edge that touches a node, in the order of the edges.
spec fn neighbors(edges: [(Int, Int)], node: Int) -> [Int] {
  (from, to) = edges.last() else return []
  earlier = neighbors(edges[..edges.size - 1], node)
  earlier + (if from == node { [to] } else { [] }) + (if to == node { [from] } else { [] })
}
