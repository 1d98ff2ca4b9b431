// Reads a tree from text, and doesn't recurse.
//
// Each piece goes straight into the tree, and a counted node is copied there once it has ended, so
// reading holds little but the tree. No copy may be made unless the whole text is valid and within
// the limit. So at the first count, the rest of the text is checked before it's read.

part proofs/reading

import ./copying { CountedNode, OpenCounts, check_rest }
import ./notation { Head, Piece }
import ./parsing { Copies, Parser, check_end, goes_on, read_start, starts_with_count }
import ./refusals { InvalidText, Problem, refusal }
import ./specs/counted_texts { Counted, digits_at, expansion }
import ./specs/drafts { Script, drafted, node_count, nodes_of, pieces_from }
import ./trees { Node, Tree, has_copy, is_branch }

pub fn read(text: Str, max_copies: Size) -> Tree<Text> fails InvalidText {
  claim every script: Script {
    if script.is_spelled(text) { succeeds and script.builds(result) }
  }

  claim every counted: Counted {
    if counted.is_spelled(text) and counted.written_out().is_complete() {
      succeeds == (counted.added_weight(counted.size()) <= max_copies)
        and if succeeds { counted.written_out().builds(result) }
    }
  }

  // A text with no counts is the simplest case of one with them.
  prove every script: Script {
    if script.is_spelled(text) { is_plain(counted_texts.uncounted(script), text) }
  } by {
    spelled_script_is_plain(script, text)
  }

  var rest = text
  read_tree(edit rest, max_copies) catch problem {
    fail refusal(problem, text.bytes[..text.size - rest.size])
  }
}

fn read_tree(edit rest: Str, max_copies: Size) -> Tree<Text> fails Problem {
  claim rest.size <= old rest.size
  claim every counted: Counted {
    if counted.is_spelled(old rest) and counted.written_out().is_complete() {
      succeeds == (counted.added_weight(counted.size()) <= max_copies)
        and if succeeds { counted.written_out().builds(result) }
    }
  }

  (has_root, head) = read_start(edit rest)
  var parser = Parser.new(has_root, head), builder = Builder.new(has_root, head)
  while not parser.is_done() and not starts_with_count(rest) {
    decreases rest.size

    invariant builder.keeps_up_with(parser) and builder.has_root() == has_root
    invariant every counted: Counted {
      if counted.is_spelled(old rest) { parser.is_before_counts(counted, rest) }
    }

    prove every counted: Counted {
      if counted.is_spelled(old rest) { goes_on(counted, parser.pieces, rest) }
    } by {
      parsing.text_goes_on(parser, counted, rest)
    }

    builder.add(parser.read_piece(edit rest))
  }

  if parser.is_done() {
    prove every counted: Counted {
      if counted.is_spelled(old rest) { rest.is_empty() and stays_as_typed(counted, parser.pieces) }
    } by {
      parsing.text_ends(parser, counted, rest)
      counted_texts.uncounted_text_stays(counted, counted.size())
    }

    check_end(rest)
  } else {
    read_with_copies(edit rest, edit parser, edit builder, max_copies)
  }

  proof builder_builds(builder)
  builder.tree
}

// Reads the rest of a text, from its first count on.
fn read_with_copies(edit rest: Str, edit parser: Parser, edit builder: Builder, max_copies: Size)
    fails Problem {
  proved require builder.keeps_up_with(parser)
  claim rest.size <= old rest.size and builder.has_root() == (old builder).has_root()
  claim every counted: Counted {
    if (old parser).is_before_counts(counted, old rest) {
      succeeds == (counted.added_weight(counted.size()) <= max_copies)
        and if succeeds { builder.pieces == counted.written_out().pieces }
    }
  }

  check_rest(edit rest, copy parser, max_copies)
  var counts = OpenCounts()
  prove every counted: Counted {
    if parser.is_before_counts(counted, rest) {
      has_built(counted, parser.pieces.size, builder.pieces, [])
    }
  } by {
    copying.following_starts(counted, parser.pieces.size, :number)
  }

  while not parser.is_done() {
    decreases rest.size
    invariant builder.is_as_deep_as(parser) and builder.has_root() == (old builder).has_root()
    invariant every node in counts.nodes { builder.open.get(node.depth - 1) == node.before }
    invariant every counted: Counted {
      if (old parser).is_before_counts(counted, old rest) {
        parser.is_reading(counted, rest)
          and has_built(counted, parser.pieces.size, builder.pieces, counts.nodes)
      }
    }

    spec at = parser.pieces.size
    spec earlier = counts.nodes
    typed = parser.read_typed_piece(edit rest)
    ended = counts.follow(typed, builder.tree.nodes.size)
    prove every counted: Counted {
      if (old parser).is_before_counts(counted, old rest) {
        has_built(
          counted,
          at + 1,
          with_copies_of(builder.pieces + [typed.piece], ended),
          counts.nodes,
        )
      }
    } by {
      copying.following_goes_on(counted, at, :number, earlier, counts.nodes, typed, ended)
      building_goes_on(counted, at, counts.nodes, ended, max_copies)
    }

    builder.add(take typed.piece)
    if ended is some(node) { builder.add_copies(node.before, node.count.copies) }
  }

  prove every counted: Counted {
    if parser.is_reading(counted, rest) { parser.pieces == counted.script.pieces }
  } by {
    parsing.text_ends(parser, counted, rest)
  }
}

// Grows a tree from pieces that a Parser has checked. `open` has the nodes whose closing brackets
// are still to come, apart from node 0, which all others are within.
type Builder { tree: Tree<Text>, open: List<Int> = [], pieces: ProofOnly<List<Piece>> }
  claim every node in @open { 0 <= node < @tree.nodes.size }
  claim is_built_from(@pieces, @tree, @open) and @tree.nodes.size == node_count(@pieces)
  claim are_last_branches(@tree.nodes, @open)

fn Builder.new(has_root: Bool, take head: Head) -> Builder {
  claim result.has_root() == has_root and result.pieces == [:head(head)]

  spec first = head
  var tree = Tree<Text>.new(head.label, head.brackets else :list)
  if not has_root { tree = tree.without_root() }
  Builder { tree, pieces: proof_only([:head(first)]) }
}

// This and `Parser.read_piece` are inline so that a piece is used where it's made, which is faster.
inline fn Builder.add(edit self, take piece: Piece) {
  claim @pieces == old @pieces + [piece] and @has_root() == (old self).has_root()
  claim match piece {
    :head(head) if head.brackets is none =>
      @open == old @open and @has_just_ended(old @tree.nodes.size)
    :head(_) => @open == old @open + [old @tree.nodes.size]
    :close(_) if (old @open).last() is some(top) =>
      old @open == @open + [top] and @has_just_ended(top)
    :close(_) | :back => @open == old @open
  }

  spec added = piece
  node = @open.last() else 0
  match take piece {
    :head(head) => {
      child = @tree.add(node, head.label, head.brackets else :list)
      if head.brackets is not none { @open.push(child) }
    }

    // `add` put the link back first, which is its place if no `^` says otherwise.
    :back => @tree.move_first_link_last(node)
    :close(_) => _ = @open.pop()
  }

  @pieces = proof_only(@pieces + [added])
}

// Adds copies of the node that has just ended, whose number is `top`, with all that's within it.
fn Builder.add_copies(edit self, top: Int, copies: Copies) {
  proved require @has_just_ended(top)

  spec branch = pieces_from(old @pieces, top)
  claim @pieces == old @pieces + branch.repeat(copies)
  claim @open == old @open and @has_root() == (old self).has_root()

  (parent, end) = (@open.last() else 0, @tree.nodes.size)
  for made in 0..copies {
    // Each copy leaves the tree as adding the node's pieces again would have.
    invariant (old self).has_grown_to(@pieces + branch.repeat(made), @tree, top)

    spec earlier = @tree
    @tree.copy_branch(parent, top, end)
    proof copy_is_built(old self, @pieces + branch.repeat(made), earlier, @tree, top)
  }

  @pieces = proof_only(@pieces + branch.repeat(copies))
}
