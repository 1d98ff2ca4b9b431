// Reads a tree from text, in one pass that doesn't recurse.

import ./arrangements { Arrangement }
import ./notation { closer, read_head, skip_blanks, skip_mark }
import ./refusals { InvalidText, Problem, refusal }
import ./trees { Tree }

pub fn read(text: Str) -> Tree<Text> fails InvalidText {
  var rest = text
  read_tree(edit rest) catch problem { fail refusal(problem, text.bytes[..text.size - rest.size]) }
}

// A node whose closing bracket is still to come, and whether it has had its `^`.
data OpenNode { node: Int, has_back: Bool = false }

// Each open node is in the tree. With no root, each but the starting node has its link back.
spec fn are_in_tree(open: [OpenNode], tree: Tree<Text>) -> Bool {
  every entry in open {
    tree.nodes.get(entry.node) is some(node)
      and (tree.root is not none or entry.node == 0 or node.links.size > 0)
  }
}

fn read_tree(edit rest: Str) -> Tree<Text> fails Problem {
  claim rest.size <= old rest.size

  skip_blanks(edit rest)
  has_root = not skip_mark(edit rest, '~')
  head = read_head(edit rest) else fail :no_label
  var tree = Tree<Text>.new(head.label, head.brackets else :list)
  if not has_root { tree = tree.without_root() }
  var open: List<OpenNode> = if head.brackets is none { [] } else { [OpenNode { node: 0 }] }
  while not open.is_empty() {
    decreases rest.size
    invariant are_in_tree(open, tree) and rest.size <= old rest.size

    read_piece(edit rest, edit tree, edit open)
  }

  if not rest.is_empty() { fail :after_tree }
  tree
}

// Reads the next link of the innermost open node, or else its closing bracket.
fn read_piece(edit rest: Str, edit tree: Tree<Text>, edit open: List<OpenNode>) fails Problem {
  proved require not open.is_empty() and are_in_tree(open, tree)
  claim rest.size <= old rest.size
  claim if succeeds { rest.size < old rest.size and are_in_tree(open, tree) }

  OpenNode { node, has_back } = open[open.size - 1]
  arrangement = tree.nodes[node].arrangement
  if rest.get(0) == '^' {
    if tree.root is not none { fail :back_with_root }
    if node == 0 { fail :back_at_start }
    if has_back { fail :back_twice }
  }

  if skip_mark(edit rest, '^') {
    // `add` put the link back first, which is its place if no `^` says otherwise.
    tree.move_first_link_last(node)
    open[open.size - 1].has_back = true
  } else if skip_mark(edit rest, closer(arrangement)) {
    _ = open.pop()
  } else {
    head = read_head(edit rest) else fail unclosed(arrangement)
    child = tree.add(node, head.label, head.brackets else :list)
    if head.brackets is not none { open.push(OpenNode { node: child }) }
  }
}

table unclosed(arrangement: Arrangement) -> Problem {
  :list => :unclosed_list
  :bag  => :unclosed_bag
  :ring => :unclosed_ring
}
