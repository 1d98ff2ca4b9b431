// Reads a tree from text. It goes through the text once, and doesn't recurse.
//
// Each piece goes straight into the tree, until there's a count. From there on the pieces are held
// back, so that no copy is made unless the whole text is valid and within the limit.

import ./copying { first_count_over, order_with_copies }
import ./notation { Head, Piece }
import ./parsing { Parser, check_end, read_start, starts_with_count }
import ./refusals { InvalidText, Problem, refusal }
import ./specs/counted_texts { Counted }
import ./specs/drafts { Script }
import ./trees { Tree }

pub fn read(text: Str, max_copies: Size) -> Tree<Text> fails InvalidText {
  claim every script: Script {
    if script.is_spelled(text) { succeeds and script.builds(result) }
  }

  claim every counted: Counted {
    if counted.is_spelled(text) and counted.written_out().is_complete() {
      succeeds == (counted.added_weight(counted.size()) <= max_copies)
        and if succeeds { counted.written_out().builds(result) }
    }
  }

  var rest = text
  read_tree(edit rest, max_copies) catch problem {
    fail refusal(problem, text.bytes[..text.size - rest.size])
  }
}

fn read_tree(edit rest: Str, max_copies: Size) -> Tree<Text> fails Problem {
  (has_root, head) = read_start(edit rest)
  var parser = Parser.new(has_root, head), builder = Builder.new(has_root, head)
  while not parser.is_done() and not starts_with_count(rest) {
    builder.add(parser.read_piece(edit rest))
  }

  if parser.is_done() {
    check_end(rest)
  } else {
    read_with_copies(edit rest, edit parser, edit builder, max_copies)
  }

  builder.tree
}

// Reads the rest of a text, from its first count on.
fn read_with_copies(edit rest: Str, edit parser: Parser, edit builder: Builder, max_copies: Size)
    fails Problem {
  from_first_count = rest
  pieces = parser.read_to_end(edit rest)
  if first_count_over(max_copies, pieces) is some(count) {
    rest = from_first_count.last_bytes(count.unread)
    fail :too_many_copies
  }

  for at in order_with_copies(pieces) { builder.add(pieces[at].piece) }
}

// Grows a tree from pieces that are in their places. `open` has the nodes whose closing brackets
// are still to come, apart from node 0, which all others are within.
type Builder { tree: Tree<Text>, open: List<Int> = [] }

fn Builder.new(has_root: Bool, take head: Head) -> Builder {
  tree = Tree<Text>.new(head.label, head.brackets else :list)
  Builder { tree: if has_root { tree } else { tree.without_root() } }
}

inline fn Builder.add(edit self, take piece: Piece) {
  node = @open.last() else 0
  match take piece {
    :head(head) => {
      child = @tree.add(node, head.label, head.brackets else :list)
      if head.brackets is not none { @open.push(child) }
    }

    // `add` put the link back first, which is its place if no `^` says otherwise.
    :back => @tree.move_first_link_last(node)
    :close(_) => _ = @open.pop()
  }
}
