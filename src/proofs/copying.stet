// Shows that the open counts and the weights follow a counted text's expansion, a piece at a time.

part of copying

// What a node's `before` holds: the number of the nodes that precede it, or else their weight less
// that of the text before its first count.
pub spec type Measure = number | weight(Int)

pub spec fn Measure.of(self, pieces: [Piece]) -> Int {
  match self {
    :number => node_count(pieces)
    :weight(skipped) => total_weight(pieces) - skipped
  }
}

// The node stands for the unfinished one of an expansion that's at its depth.
pub spec fn is_unfinished(node: CountedNode, whole: Expansion, measure: Measure) -> Bool {
  whole.unfinished.get(node.depth) is some(begun)
    and whole.pieces.get(begun.start) is some(:head(_))
    and stands_for(node.count, begun.digits)
    and node.before == measure.of(whole.pieces[..begun.start])
}

// The nodes are some of an expansion's unfinished ones, and the others have no copies.
pub spec fn are_open_counts(nodes: [CountedNode], whole: Expansion, measure: Measure) -> Bool {
  opaque

  (every node in nodes { is_unfinished(node, whole, measure) })
    and every depth, begun in whole.unfinished {
      copy_count(begun.digits) == 0 or any node in nodes { node.depth == depth }
    }
}

spec fn OpenCounts.are_within(self, depth: Int) -> Bool {
  every node in @nodes { node.depth < depth }
}

// How many brackets are open before a piece.
spec fn depth_before(typed: TypedPiece) -> Int {
  if typed.piece is :close(_) { typed.depth + 1 } else { typed.depth }
}

spec fn is_begun_by(node: CountedNode, typed: TypedPiece, before: Int) -> Bool {
  typed.count == node.count and node.depth == typed.depth and node.before == before
}

// How a piece changes the open counts, and which counted node it ends.
spec fn has_followed(
  earlier: [CountedNode],
  nodes: [CountedNode],
  typed: TypedPiece,
  before: Int,
  ended: CountedNode?,
) -> Bool {
  match typed.piece {
    :head(head) if head.brackets is none and typed.count is not none =>
      nodes == earlier and ended is some(node) and is_begun_by(node, typed, before)
    :head(_) if parsing.copies_of(typed.count) > 0 => ended is none
      and nodes.last() is some(node)
      and nodes == earlier + [node]
      and is_begun_by(node, typed, before)
    :close(_) if earlier.last()?.depth == typed.depth =>
      ended == earlier.last() and nodes == earlier[..earlier.size - 1]
    else => ended is none and nodes == earlier
  }
}

pub proof fn following_starts(counted: Counted, at: Int, measure: Measure) {
  require 0 <= at <= counted.size(), counted_texts.has_no_counts(counted, at)
  claim are_open_counts([], expansion(counted, at), measure)
  claim expansion(counted, at).pieces == counted.script.pieces[..at]
}

// The piece at `at` has been followed. The only copies that come after it are those of `ended`.
pub spec fn is_past(
  counted: Counted,
  at: Int,
  measure: Measure,
  nodes: [CountedNode],
  ended: CountedNode?,
) -> Bool {
  piece = counted.script.pieces.get(at) else return false
  longer = expansion(counted, at).with_piece(digits_at(counted, at), piece)
  next = expansion(counted, at + 1)
  are_open_counts(nodes, next, measure)
    and if ended is some(node) {
      node.depth == longer.unfinished.size - 1
        and is_unfinished(node, longer, measure)
        and next == longer.with_copies()
    } else {
      next.pieces == longer.pieces
    }
}

pub proof fn following_goes_on(
  counted: Counted,
  at: Int,
  measure: Measure,
  earlier: [CountedNode],
  nodes: [CountedNode],
  typed: TypedPiece,
  ended: CountedNode?,
) {
  whole = expansion(counted, at)

  require is_typed_at(counted, at, typed), are_open_counts(earlier, whole, measure)
  require earlier.strictly_sorted((outer, inner) => outer.depth < inner.depth)
  require has_followed(earlier, nodes, typed, measure.of(whole.pieces), ended)

  claim is_past(counted, at, measure, nodes, ended)

  longer = whole.with_piece(digits_at(counted, at), typed.piece)
  next = expansion(counted, at + 1)
  prove every node in earlier { is_unfinished(node, longer, measure) }

  prove every node in nodes {
    is_unfinished(node, longer, measure) and node.depth < next.unfinished.size
  }

  prove every node in nodes { is_unfinished(node, next, measure) }
}

spec fn Scale.measure(self, counted: Counted) -> Measure {
  :weight(total_weight(expansion(counted, @pieces.size).pieces) - @weight)
}

// The scale is right about as much of the text as it has been given.
spec fn Scale.has_weighed(self, counted: Counted, limit: Int) -> Bool {
  if @first_over is not none { return counted.added_weight(counted.size()) > limit }
  are_open_counts(@counts.nodes, expansion(counted, @pieces.size), @measure(counted))
    and counted.added_weight(@pieces.size) == limit - @room
}

spec fn Scale.weighs_next(self, counted: Counted, limit: Int, typed: TypedPiece) -> Bool {
  @has_weighed(counted, limit) and is_typed_at(counted, @pieces.size, typed)
}

// Ending a node adds the weight of its copies. If a count is too large for an Int, they're over any
// limit, both as it was typed and as it was read.
proof fn ending_adds_weight(node: CountedNode, whole: Expansion, measure: Measure) {
  require is_unfinished(node, whole, measure), node.depth == whole.unfinished.size - 1
  require measure is :weight(_)

  added = total_weight(whole.with_copies().pieces) - total_weight(whole.pieces)
  more = node.count.copies * (measure.of(whole.pieces) - node.before)
  claim more == added or (more > Size.largest() and added > Size.largest())

  counted_texts.copies_add_weight(whole)
}

proof fn weighing_goes_on(
  counted: Counted,
  limit: Size,
  scale: Scale,
  next: Scale,
  typed: TypedPiece,
  ended: CountedNode?,
) {
  weight = scale.weight + total_weight([typed.piece])
  more = if ended is some(node) { node.count.copies * (weight - node.before) } else { 0 }

  require scale.first_over is none, scale.weighs_next(counted, limit, typed)
  require has_followed(scale.counts.nodes, next.counts.nodes, typed, scale.weight, ended)
  require next.pieces == scale.pieces + [typed.piece]
  require (next.first_over is none) == (more <= scale.room)
  require more > scale.room or (next.weight == weight + more and next.room == scale.room - more)

  claim next.has_weighed(counted, limit)

  (at, measure) = (scale.pieces.size, scale.measure(counted))
  longer = expansion(counted, at).with_piece(digits_at(counted, at), typed.piece)
  following_goes_on(counted, at, measure, scale.counts.nodes, next.counts.nodes, typed, ended)
  counted_texts.piece_adds_copies(counted, at)
  prove measure.of(longer.pieces) == weight
  if ended is some(node) { ending_adds_weight(node, longer, measure) }
  counted_texts.added_weight_grows(counted, at + 1, counted.size())
}
