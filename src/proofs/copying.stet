// Shows that weighing and ordering both follow a counted text's expansion, a piece at a time.

part of copying

// The expansion of a text, once `done` of the pieces that it ends with are taken.
spec fn expansion_at(counted: Counted, pieces: [TypedPiece], done: Int) -> Expansion {
  expansion(counted, counted.size() - pieces.size + done)
}

// What a node's `before` holds: the weight or else the number of the pieces that precede it, less
// the `skipped` part that's before the first count.
spec data Measure { is_weight: Bool, skipped: Int }

spec fn Measure.of(self, pieces: [Piece]) -> Int {
  (if @is_weight { total_weight(pieces) } else { pieces.size }) - @skipped
}

// The nodes are the innermost of an expansion's unfinished ones, and the others have no count.
spec fn are_innermost(nodes: [Unfinished], whole: Expansion, measure: Measure) -> Bool {
  opaque

  outer = whole.unfinished.size - nodes.size
  outer >= 0
    and (every at in 0..outer { whole.unfinished[at].digits.size == 0 })
    and every at, node in nodes {
      begun = whole.unfinished[outer + at]
      whole.pieces.get(begun.start) is some(:head(_))
        and stands_for(node.count, begun.digits)
        and node.before == measure.of(whole.pieces[..begun.start])
    }
}

// A head begins a node, and other pieces don't.
spec fn has_begun(
  earlier: [Unfinished],
  nodes: [Unfinished],
  typed: TypedPiece,
  before: Int,
) -> Bool {
  if typed.piece is not :head(_) { return nodes == earlier }
  nodes.last() is some(node)
    and nodes == earlier + [node]
    and node.count == typed.count
    and node.before == before
}

proof fn beginning_keeps_innermost(
  earlier: [Unfinished],
  nodes: [Unfinished],
  whole: Expansion,
  measure: Measure,
  typed: TypedPiece,
  digits: [u8],
) {
  require are_innermost(earlier, whole, measure), stands_for(typed.count, digits)
  require has_begun(earlier, nodes, typed, measure.of(whole.pieces))
  claim are_innermost(nodes, whole.with_piece(digits, typed.piece), measure)
}

proof fn ending_keeps_innermost(nodes: [Unfinished], whole: Expansion, measure: Measure) {
  require are_innermost(nodes, whole, measure)
  claim are_innermost(nodes[..max(nodes.size - 1, 0)], whole.with_copies(), measure)
  claim if nodes.last() is some(node) {
    whole.unfinished.last() is some(begun)
      and whole.pieces.get(begun.start) is some(:head(_))
      and stands_for(node.count, begun.digits)
      and node.before == measure.of(whole.pieces[..begun.start])
  } else {
    whole.with_copies().pieces == whole.pieces
  }
}

spec fn by_weight(counted: Counted, pieces: [TypedPiece]) -> Measure {
  Measure { is_weight: true, skipped: total_weight(start_of(counted, pieces)) }
}

spec fn has_weighed(
  counted: Counted,
  pieces: [TypedPiece],
  done: Int,
  nodes: [Unfinished],
  weight: Int,
  added: Int,
) -> Bool {
  whole = expansion_at(counted, pieces, done)
  are_innermost(nodes, whole, by_weight(counted, pieces))
    and weight == by_weight(counted, pieces).of(whole.pieces)
    and added == counted.added_weight(counted.size() - pieces.size + done)
}

// The piece at `at` has been taken, and what's left is to end its node if it's the last of one.
spec fn weighs_next(
  counted: Counted,
  pieces: [TypedPiece],
  at: Int,
  nodes: [Unfinished],
  weight: Int,
  limit: Int,
  room: Int,
) -> Bool {
  typed = pieces.get(at) else return false
  if not is_last_of_node(typed.piece) or nodes.size == 0 {
    return has_weighed(counted, pieces, at + 1, nodes, weight, limit - room)
  }

  node = nodes[nodes.size - 1]
  more = copies_of(node.count) * (weight - node.before)
  if more > room { return counted.added_weight(counted.size()) > limit }
  has_weighed(counted, pieces, at + 1, nodes[..nodes.size - 1], weight + more, limit - room + more)
}

proof fn typed_weight_grows(pieces: [TypedPiece], at: Int) {
  require 0 <= at < pieces.size

  weight = total_weight(untyped(pieces[..at + 1]))
  claim weight == total_weight(untyped(pieces[..at])) + total_weight([pieces[at].piece])
  claim weight <= total_weight(untyped(pieces))
}

proof fn weighing_starts(counted: Counted, pieces: [TypedPiece]) {
  require is_end_of(counted, pieces)
  claim has_weighed(counted, pieces, 0, [], 0, 0)

  counted_texts.uncounted_text_stays(counted, counted.size() - pieces.size)
}

// Ending a node adds the weight of its copies. If a count is too large for an Int, they're over any
// limit, both as it was typed and as it was read.
proof fn ending_adds_weight(nodes: [Unfinished], whole: Expansion, measure: Measure) {
  require are_innermost(nodes, whole, measure), measure.is_weight

  added = total_weight(whole.with_copies().pieces) - total_weight(whole.pieces)
  claim if nodes.last() is some(node) {
    more = copies_of(node.count) * (measure.of(whole.pieces) - node.before)
    more == added or (more > largest_size and added > largest_size)
  } else {
    added == 0
  }

  ending_keeps_innermost(nodes, whole, measure)
  counted_texts.copies_add_weight(whole)
}

proof fn weighing_goes_on(
  counted: Counted,
  pieces: [TypedPiece],
  at: Int,
  earlier: [Unfinished],
  nodes: [Unfinished],
  weight: Int,
  limit: Int,
  room: Int,
) {
  require is_end_of(counted, pieces), 0 <= at < pieces.size, 0 <= room <= limit <= largest_size
  require has_weighed(counted, pieces, at, earlier, weight, limit - room)
  require has_begun(earlier, nodes, pieces[at], weight)
  claim weighs_next(
    counted,
    pieces,
    at,
    nodes,
    weight + total_weight([pieces[at].piece]),
    limit,
    room,
  )

  done = counted.size() - pieces.size + at
  (whole, measure) = (expansion(counted, done), by_weight(counted, pieces))
  longer = whole.with_piece(digits_at(counted, done), pieces[at].piece)
  beginning_keeps_innermost(earlier, nodes, whole, measure, pieces[at], digits_at(counted, done))
  ending_keeps_innermost(nodes, longer, measure)
  counted_texts.piece_adds_copies(counted, done)
  prove measure.of(longer.pieces) == weight + total_weight([pieces[at].piece])
  if not is_last_of_node(pieces[at].piece) { return }
  prove expansion_at(counted, pieces, at + 1) == longer.with_copies()
  ending_adds_weight(nodes, longer, measure)
  counted_texts.added_weight_grows(counted, done + 1, counted.size())
}

spec fn by_number(counted: Counted, pieces: [TypedPiece]) -> Measure {
  Measure { is_weight: false, skipped: counted.size() - pieces.size }
}

spec fn has_ordered(
  counted: Counted,
  pieces: [TypedPiece],
  done: Int,
  nodes: [Unfinished],
  order: [Int],
) -> Bool {
  whole = expansion_at(counted, pieces, done)
  are_innermost(nodes, whole, by_number(counted, pieces))
    and whole.pieces == start_of(counted, pieces) + picked(pieces, order)
}

// The piece at `at` has been taken, and what's left is to end its node if it's the last of one.
spec fn orders_next(
  counted: Counted,
  pieces: [TypedPiece],
  at: Int,
  nodes: [Unfinished],
  order: [Int],
) -> Bool {
  typed = pieces.get(at) else return false
  if not is_last_of_node(typed.piece) or nodes.size == 0 {
    return has_ordered(counted, pieces, at + 1, nodes, order)
  }

  node = nodes[nodes.size - 1]
  0 <= node.before <= order.size
    and has_ordered(
      counted,
      pieces,
      at + 1,
      nodes[..nodes.size - 1],
      order + order[node.before..].repeat(copies_of(node.count)),
    )
}

proof fn ordering_starts(counted: Counted, pieces: [TypedPiece]) {
  require is_end_of(counted, pieces)
  claim has_ordered(counted, pieces, 0, [], [])

  counted_texts.uncounted_text_stays(counted, counted.size() - pieces.size)
}

proof fn copies_are_picked(pieces: [TypedPiece], order: [Int], node: [Int], count: Int) {
  require count >= 0
  decreases count
  claim picked(pieces, order + node.repeat(count))
    == picked(pieces, order) + picked(pieces, node).repeat(count)

  if count > 0 { copies_are_picked(pieces, order, node, count - 1) }
}

proof fn ordering_goes_on(
  counted: Counted,
  pieces: [TypedPiece],
  at: Int,
  earlier: [Unfinished],
  nodes: [Unfinished],
  order: [Int],
) {
  require is_within_limit(counted, pieces), 0 <= at < pieces.size
  require has_ordered(counted, pieces, at, earlier, order)
  require has_begun(earlier, nodes, pieces[at], order.size)
  require every node in nodes { 0 <= node.before <= order.size }
  claim orders_next(counted, pieces, at, nodes, order + [at])

  done = counted.size() - pieces.size + at
  (whole, measure) = (expansion(counted, done), by_number(counted, pieces))
  longer = whole.with_piece(digits_at(counted, done), pieces[at].piece)
  beginning_keeps_innermost(earlier, nodes, whole, measure, pieces[at], digits_at(counted, done))
  ending_keeps_innermost(nodes, longer, measure)
  prove longer.pieces == start_of(counted, pieces) + picked(pieces, order + [at])
  if not is_last_of_node(pieces[at].piece) { return }
  node = nodes.last() else return
  begun = longer.unfinished[longer.unfinished.size - 1]

  // The text is within a limit, so this count fits in an Int.
  prove copies_of(node.count) == copy_count(begun.digits) by {
    counted_texts.piece_adds_copies(counted, done)
    counted_texts.copies_add_weight(longer)
    counted_texts.added_weight_grows(counted, 0, done)
    counted_texts.added_weight_grows(counted, done + 1, counted.size())
  }

  prove longer.pieces[begun.start..] == picked(pieces, (order + [at])[node.before..])
  copies_are_picked(pieces, order + [at], (order + [at])[node.before..], copies_of(node.count))
}
