// Finds where each counted node ends, and weighs the copies that a text's counts ask for.

part proofs/copying

import ./notation { Piece }
import ./parsing { Count, Parser, TypedPiece, check_end, is_typed_at, stands_for }
import ./refusals { Problem }
import ./specs/counted_texts { Counted, Expansion, copy_count, digits_at, expansion, total_weight }
import ./specs/drafts { node_count }

// `before` is the weight or the number of the nodes that precede this one.
pub data CountedNode { count: Count, depth: Int, before: Int }

// The nodes that are to be copied once they end, with the innermost last. No others are kept, so a
// text within the limit has only a few here, however deep it is.
pub type OpenCounts { pub readonly nodes: List<CountedNode> }
  claim @nodes.strictly_sorted((outer, inner) => outer.depth < inner.depth)

pub fn OpenCounts.new() -> OpenCounts { OpenCounts { nodes: [] } }

// Takes a text's next piece, and returns the counted node that it ends, if there is one.
pub inline fn OpenCounts.follow(edit self, typed: TypedPiece, before: Int) -> CountedNode? {
  proved require @are_within(depth_before(typed))
  claim has_followed(old @nodes, @nodes, typed, before, result)

  match typed.piece {
    :head(head) => {
      node = CountedNode { count: try typed.count, depth: typed.depth, before }
      if head.brackets is none { return node }
      if node.count.copies > 0 { @nodes.push(node) }
      none
    }
    :back => none
    :close(_) => if @nodes.last()?.depth == typed.depth { @nodes.pop() } else { none }
  }
}

// Goes through the rest of a text, from its first count on, and keeps none of it. Fails unless it's
// valid, and its copies are within the limit. If it succeeds, `rest` is left where it was.
pub fn check_rest(edit rest: Str, take parser: Parser, max_copies: Size) fails Problem {
  claim never panics
  claim rest.size <= old rest.size and if succeeds { rest == old rest }
  claim every counted: Counted {
    if (old parser).is_before_counts(counted, old rest) {
      succeeds == (counted.added_weight(counted.size()) <= max_copies)
    }
  }

  from_first_count = rest
  var scale = Scale { room: max_copies, pieces: proof_only(parser.pieces) }
  prove every counted: Counted {
    if parser.is_before_counts(counted, rest) { scale.has_weighed(counted, max_copies) }
  } by {
    following_starts(counted, parser.pieces.size, scale.measure(counted))
  }

  while not parser.is_done() {
    decreases rest.size
    invariant scale.pieces == parser.pieces and rest.size <= old rest.size
    invariant scale.weight + scale.room <= old rest.size - rest.size + max_copies
    invariant scale.counts.are_within(parser.depth())
    invariant every counted: Counted {
      if (old parser).is_before_counts(counted, old rest) {
        parser.is_reading(counted, rest) and scale.has_weighed(counted, max_copies)
      }
    }

    scale.add(parser.read_typed_piece(edit rest))
  }

  prove every counted: Counted {
    if parser.is_reading(counted, rest) {
      rest.is_empty() and parser.pieces == counted.script.pieces
    }
  } by {
    parsing.text_ends(parser, counted, rest)
  }

  // Only a text that's otherwise valid is refused for its copies.
  check_end(rest)
  if scale.first_over is some(count) {
    rest = from_first_count.last_bytes(count.unread)
    fail :too_many_copies
  }

  rest = from_first_count
}

// Weighs a text a piece at a time. `weight` is that of its nodes and their copies, and `room` is
// how much more copies may add. `first_over` is the first count that there was no room for, taking
// them in the order that their nodes end.
type Scale {
  counts: OpenCounts = OpenCounts(),
  weight: Int = 0,
  room: Size,
  first_over: Count? = none,
  pieces: ProofOnly<List<Piece>>,
}
  claim @weight >= 0 and every node in @counts.nodes { 0 <= node.before < @weight }

// If a `proved require` made this call itself, a file that says `must not panic` couldn't call
// `read`.
const largest_size: Int = Size.largest()

inline fn Scale.add(edit self, typed: TypedPiece) {
  // The typed nodes weigh no more than their text has bytes, and the copies no more than the limit.
  // Both of those are Sizes, so no weight here can overflow.
  proved require @weight + @room <= 2 * largest_size
  proved require @counts.are_within(depth_before(typed))
  claim @pieces == old @pieces + [typed.piece]
  claim @weight + @room == old @weight + old @room + total_weight([typed.piece])
  claim @counts.are_within(parsing.depth_after(depth_before(typed), typed.piece))
  claim every counted: Counted {
    every limit: Size {
      if (old self).weighs_next(counted, limit, typed) { @has_weighed(counted, limit) }
    }
  }

  ended = @counts.follow(typed, @weight)
  if typed.piece is :head(head) { @weight += weight_of(head.label) }
  if ended is some(node) and @first_over is none {
    (copies, node_weight) = (node.count.copies, @weight - node.before)
    if copies > @room / node_weight {
      @first_over = node.count
    } else {
      @weight += copies * node_weight
      @room -= copies * node_weight
    }
  }

  @pieces = proof_only(@pieces + [typed.piece])
  prove every counted: Counted {
    every limit: Size {
      if (old self).weighs_next(counted, limit, typed) { @has_weighed(counted, limit) }
    }
  } by {
    if old @first_over is none {
      weighing_goes_on(counted, limit, old self, self, typed, ended)
    }
  }
}

// How many nodes one with this label counts as, since each copy holds its own label.
fn weight_of(label: Str) -> Int { 1 + label.size / 32 }
