// Reads a tree from text, in one pass that doesn't recurse.

part proofs/reading

import ./arrangements { Arrangement }
import ./drafts { Draft, DraftNode, Script, drafted }
import ./notation {
  Piece, bytes_from, closer, past_piece, read_head, skip_blanks, skip_mark, starts_with_piece,
}
import ./refusals { InvalidText, Problem, refusal }
import ./trees { Tree }

pub fn read(text: Str) -> Tree<Text> fails InvalidText {
  claim every script: Script {
    if script.is_spelled(text) { succeeds and script.builds(result) }
  }

  var rest = text
  read_tree(edit rest) catch problem { fail refusal(problem, text.bytes[..text.size - rest.size]) }
}

// A node whose closing bracket is still to come, and whether it has had its `^`.
data OpenNode { node: Int, has_back: Bool = false }

fn read_tree(edit rest: Str) -> Tree<Text> fails Problem {
  claim rest.size <= old rest.size
  claim every script: Script {
    if script.is_spelled(old rest) { succeeds and script.builds(result) }
  }

  prove every script: Script {
    if script.is_spelled(rest) { starts_well(script, rest) }
  } by {
    script_starts(script, rest)
  }

  skip_blanks(edit rest)
  has_root = not skip_mark(edit rest, '~')
  head = read_head(edit rest) else fail :no_label
  var tree = Tree<Text>.new(head.label, head.brackets else :list)
  if not has_root { tree = tree.without_root() }
  var open: List<OpenNode> = if head.brackets is none { [] } else { [OpenNode { node: 0 }] }
  spec var count = 1
  while not open.is_empty() {
    decreases rest.size

    // This holds for any text, and is why reading can't panic.
    invariant are_in_tree(open, tree)
    invariant every script: Script {
      if script.is_spelled(old rest) { has_read(script, count, rest, draft_of(tree, open)) }
    }

    prove every script: Script {
      if script.is_spelled(old rest) { goes_on(script, count, rest, draft_of(tree, open)) }
    } by {
      script_goes_on(script, count, rest, draft_of(tree, open))
    }

    read_piece(edit rest, edit tree, edit open)
    spec count += 1
  }

  prove every script: Script {
    if script.is_spelled(old rest) { rest.is_empty() and script.builds(tree) }
  } by {
    script_ends(script, count, rest, tree)
  }

  if not rest.is_empty() { fail :after_tree }
  tree
}

// Reads the next link of the innermost open node, or else its closing bracket.
fn read_piece(edit rest: Str, edit tree: Tree<Text>, edit open: List<OpenNode>) fails Problem {
  proved require not open.is_empty() and are_in_tree(open, tree)
  claim rest.size <= old rest.size
  claim if succeeds { rest.size < old rest.size and are_in_tree(open, tree) }
  claim every piece: Piece {
    if starts_with_piece(old rest, piece)
        and draft_of(old tree, old open).after(piece) is some(next) {
      succeeds and rest.bytes == past_piece(old rest, piece) and draft_of(tree, open) == next
    }
  }

  OpenNode { node, has_back } = open[open.size - 1]
  arrangement = tree.nodes[node].arrangement
  if rest.get(0) == '^' {
    if tree.root is not none { fail :back_with_root }
    if node == 0 { fail :back_at_start }
    if has_back { fail :back_twice }
  }

  if skip_mark(edit rest, '^') {
    // `add` put the link back first, which is its place if no `^` says otherwise.
    tree.move_first_link_last(node)
    open[open.size - 1].has_back = true
  } else if skip_mark(edit rest, closer(arrangement)) {
    _ = open.pop()
  } else {
    head = read_head(edit rest) else fail unclosed(arrangement)
    child = tree.add(node, head.label, head.brackets else :list)
    if head.brackets is not none { open.push(OpenNode { node: child }) }
  }
}

table unclosed(arrangement: Arrangement) -> Problem {
  :list => :unclosed_list
  :bag  => :unclosed_bag
  :ring => :unclosed_ring
}
