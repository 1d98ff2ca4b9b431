// Reads a tree from text, in one pass that doesn't recurse. If the text has counts, that pass only
// checks it, and the tree is read from the text with its copies written out.

part proofs/reading

import ./arrangements { Arrangement }
import ./copies { Counted }
import ./counts { count_at, count_digits, past_count, read_count }
import ./drafts { Draft, DraftNode, Script, drafted }
import ./labels { starts_label }
import ./notation {
  Piece, closer, past_piece, read_head, skip_blanks, skip_mark, starts_with_piece,
}
import ./refusals { InvalidText, Problem, refusal }
import ./trees { Tree }

pub fn read(text: Str, max_copies: Size) -> Tree<Text> fails InvalidText {
  claim every script: Script {
    if script.is_spelled(text) { succeeds and script.builds(result) }
  }

  claim every counted: Counted {
    if counted.is_spelled(text) and counted.written_out().is_complete() {
      succeeds == (counted.added_weight(counted.size()) <= max_copies)
        and if succeeds { counted.written_out().builds(result) }
    }
  }

  prove every script: Script {
    if script.is_spelled(text) { copies.uncounted(script).is_spelled(text) }
  } by {
    copies.plain_text_is_spelled(script, 0)
  }

  var has_counts = false
  tree = run_pass(text, (edit rest) => read_tree(edit rest, edit has_counts))
  prove every counted: Counted {
    if counted.is_spelled(text) and not has_counts {
      counted.written_out() == counted.script and counted.added_weight(counted.size()) == 0
    }
  } by {
    copies.uncounted_text_stays(counted, counted.size())
  }

  if not has_counts { return tree }
  long = run_pass(text, (edit rest) => counts.write_out(edit rest, max_copies))
  prove every counted: Counted {
    if counted.is_spelled(text) and counted.written_out().is_complete() {
      copies.uncounted(counted.written_out()).is_spelled(long)
    }
  } by {
    // The written-out text has no counts, so the last pass gives its whole tree.
    copies.plain_text_is_spelled(counted.written_out(), 0)
  }

  run_pass(long, (edit rest) => read_tree(edit rest, edit has_counts))
}

// Runs a pass over a text, and turns its problem into a refusal at the place where it stopped.
inline fn run_pass<T: Owned>(text: Str, pass: fn(edit Str) -> T fails Problem) -> T
    fails InvalidText {
  var rest = text
  pass(edit rest) catch problem { fail refusal(problem, text.bytes[..text.size - rest.size]) }
}

// A node whose closing bracket is still to come, and whether it has had its `^`.
data OpenNode { node: Int, has_back: Bool = false }

// Reads a counted node just once, and sets `has_counts` if there is one.
fn read_tree(edit rest: Str, edit has_counts: Bool) -> Tree<Text> fails Problem {
  claim rest.size <= old rest.size
  claim every counted: Counted {
    if counted.is_spelled(old rest) {
      succeeds
        and counted.script.builds(result)
        and has_counts == (old has_counts or not counted.has_none(counted.size()))
    }
  }

  prove every counted: Counted {
    if counted.is_spelled(rest) { starts_well(counted, rest) }
  } by {
    // The first piece is a head with no count.
    script_starts(counted, rest)
  }

  skip_blanks(edit rest)
  has_root = not skip_mark(edit rest, '~')
  refuse_count(edit rest, :count_at_start)
  head = read_head(edit rest) else fail :no_label
  var tree = Tree<Text>.new(head.label, head.brackets else :list)
  if not has_root { tree = tree.without_root() }
  var open: List<OpenNode> = if head.brackets is none { [] } else { [OpenNode { node: 0 }] }
  spec var done = 1
  while not open.is_empty() {
    decreases rest.size

    // This holds for any text, and is why reading can't panic.
    invariant are_in_tree(open, tree)
    invariant every counted: Counted {
      if counted.is_spelled(old rest) {
        has_read(counted, done, rest, draft_of(tree, open))
          and has_counts == (old has_counts or not counted.has_none(done))
      }
    }

    prove every counted: Counted {
      if counted.is_spelled(old rest) { goes_on(counted, done, rest, draft_of(tree, open)) }
    } by {
      script_goes_on(counted, done, rest, draft_of(tree, open))
    }

    if skip_count(edit rest) { has_counts = true }
    read_piece(edit rest, edit tree, edit open)
    spec done += 1
  }

  prove every counted: Counted {
    if counted.is_spelled(old rest) {
      rest.is_empty() and done == counted.size() and counted.script.builds(tree)
    }
  } by {
    script_ends(counted, done, rest, tree)
  }

  if not rest.is_empty() { fail :after_tree }
  tree
}

// Moves past a count if one comes next, and checks that a node follows it.
fn skip_count(edit rest: Str) -> Bool fails Problem {
  spec after = past_count(old rest)

  claim rest.size <= old rest.size
  claim if count_digits(old rest).size == 0
      or (after.get(0) is some(byte) and starts_label(byte) and count_digits(after).size == 0) {
    succeeds and result == (count_digits(old rest).size > 0) and rest.bytes == after
  }

  if read_count(edit rest) is none { return false }
  if not (rest.get(0) is some(byte) and starts_label(byte)) { fail :no_counted_node }
  refuse_count(edit rest, :count_twice)
  true
}

// Fails if a count comes next. The place is its `*`, since its digits could have been a label.
fn refuse_count(edit rest: Str, problem: Problem) fails Problem {
  count = count_at(rest) else return
  rest = count.from_star
  fail problem
}

// Reads the next link of the innermost open node, or else its closing bracket.
fn read_piece(edit rest: Str, edit tree: Tree<Text>, edit open: List<OpenNode>) fails Problem {
  proved require not open.is_empty() and are_in_tree(open, tree)
  claim rest.size <= old rest.size
  claim if succeeds { rest.size < old rest.size and are_in_tree(open, tree) }
  claim every piece: Piece {
    if starts_with_piece(old rest, piece)
        and draft_of(old tree, old open).after(piece) is some(next) {
      succeeds and rest.bytes == past_piece(old rest, piece) and draft_of(tree, open) == next
    }
  }

  OpenNode { node, has_back } = open[open.size - 1]
  arrangement = tree.nodes[node].arrangement
  if rest.get(0) == '^' {
    if tree.root is not none { fail :back_with_root }
    if node == 0 { fail :back_at_start }
    if has_back { fail :back_twice }
  }

  if skip_mark(edit rest, '^') {
    // `add` put the link back first, which is its place if no `^` says otherwise.
    tree.move_first_link_last(node)
    open[open.size - 1].has_back = true
  } else if skip_mark(edit rest, closer(arrangement)) {
    _ = open.pop()
  } else {
    head = read_head(edit rest) else {
      fail if rest.get(0) == '*' { :no_count } else { unclosed(arrangement) }
    }

    child = tree.add(node, head.label, head.brackets else :list)
    if head.brackets is not none { open.push(OpenNode { node: child }) }
  }
}

table unclosed(arrangement: Arrangement) -> Problem {
  :list => :unclosed_list
  :bag  => :unclosed_bag
  :ring => :unclosed_ring
}
