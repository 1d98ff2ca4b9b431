// Weighs the copies that a text's counts ask for, and works out where they go.
//
// Both functions take a text's pieces from its first count on. So some of their closing brackets
// belong to nodes that began earlier, which have no count.

part proofs/copying

import ./notation { Piece }
import ./parsing { Count, TypedPiece, are_typed_from, copies_of, stands_for, untyped }
import ./specs/counted_texts {
  Counted, Expansion, copy_count, digits_at, expansion, has_no_counts, is_last_of_node,
  total_weight,
}

// If a `proved require` here made this call itself, a file that says `must not panic` couldn't call
// `read`.
const largest_size: Int = Size.largest()

// A node that hasn't ended yet. `before` is the weight or the number of all that precedes it.
data Unfinished { count: Count?, before: Int }

// Returns the count whose copies take the added weight over the limit, if there is one. It takes
// the counts in the order that their nodes end.
pub fn first_count_over(max_copies: Size, pieces: [TypedPiece]) -> Count? {
  // The typed nodes weigh no more than their text has bytes, and the copies no more than the limit.
  // Both of those are Sizes, so no weight here can overflow.
  proved require total_weight(untyped(pieces)) <= largest_size
  claim never panics
  claim every counted: Counted {
    if is_end_of(counted, pieces) {
      (result is none) == (counted.added_weight(counted.size()) <= max_copies)
    }
  }

  var unfinished = List<Unfinished>(), weight = 0, room: Int = max_copies
  prove every counted: Counted {
    if is_end_of(counted, pieces) {
      has_weighed(counted, pieces, 0, unfinished, weight, max_copies - room)
    }
  } by {
    weighing_starts(counted, pieces)
  }

  for at, typed in pieces {
    invariant 0 <= room <= max_copies
    invariant 0 <= weight == total_weight(untyped(pieces[..at])) + max_copies - room
    invariant every node in unfinished { 0 <= node.before < weight }
    invariant every counted: Counted {
      if is_end_of(counted, pieces) {
        has_weighed(counted, pieces, at, unfinished, weight, max_copies - room)
      }
    }

    proof typed_weight_grows(pieces, at)
    spec earlier = unfinished
    spec earlier_weight = weight
    if typed.piece is :head(head) {
      unfinished.push(Unfinished { count: typed.count, before: weight })
      weight += weight_of(head.label)
    }

    prove every counted: Counted {
      if is_end_of(counted, pieces) {
        weighs_next(counted, pieces, at, unfinished, weight, max_copies, room)
      }
    } by {
      weighing_goes_on(counted, pieces, at, earlier, unfinished, earlier_weight, max_copies, room)
    }

    if ends_node(typed.piece) and unfinished.pop() is some(node) and node.count is some(count) {
      node_weight = weight - node.before
      prove (count.copies > room / node_weight) == (copies_of(node.count) * node_weight > room)
      if count.copies > room / node_weight { return count }
      weight += count.copies * node_weight
      room -= count.copies * node_weight
    }
  }

  none
}

// How many nodes one with this label counts as, since each copy holds its own label.
fn weight_of(label: Str) -> Int { 1 + label.size / 32 }

// Returns the pieces' indexes in the order that they'd have with their copies written out. A few
// characters can ask for more memory than there is, so check the limit first.
pub fn order_with_copies(pieces: [TypedPiece]) -> List<Int> {
  claim never panics
  claim every at in result { 0 <= at < pieces.size }
  claim every counted: Counted {
    if is_within_limit(counted, pieces) {
      counted.written_out().pieces == start_of(counted, pieces) + picked(pieces, result)
    }
  }

  var unfinished = List<Unfinished>(), order = List<Int>()
  prove every counted: Counted {
    if is_within_limit(counted, pieces) { has_ordered(counted, pieces, 0, unfinished, order) }
  } by {
    ordering_starts(counted, pieces)
  }

  for at, typed in pieces {
    invariant every counted: Counted {
      if is_within_limit(counted, pieces) { has_ordered(counted, pieces, at, unfinished, order) }
    }

    spec earlier = unfinished
    if typed.piece is :head(_) {
      unfinished.push(Unfinished { count: typed.count, before: order.size })
    }

    prove every counted: Counted {
      if is_within_limit(counted, pieces) {
        orders_next(counted, pieces, at, unfinished, order + [at])
      }
    } by {
      ordering_goes_on(counted, pieces, at, earlier, unfinished, order)
    }

    order.push(at)
    if ends_node(typed.piece) and unfinished.pop() is some(node) and node.count is some(count) {
      repeat_end(edit order, node.before, count.copies)
    }
  }

  order
}

// Adds the items from `start` on again that many times.
fn repeat_end(edit order: List<Int>, start: Int, times: Int) {
  proved require 0 <= start <= order.size and times >= 0
  claim order == old order + (old order)[start..].repeat(times)
  claim every item in order { (old order).has(item) }

  // Without this, a deep chain of `1*` would take quadratic time.
  if times == 0 { return }
  end = copy order[start..]
  for made in 0..times {
    invariant order == old order + end.repeat(made)

    order.extend(end)
  }
}

fn ends_node(piece: Piece) -> Bool {
  match piece {
    :head(head) => head.brackets is none
    :back => false
    :close(_) => true
  }
}

// The claims above are written in terms of these definitions.

// The text ends with these pieces, and has no count before them.
pub spec fn is_end_of(counted: Counted, pieces: [TypedPiece]) -> Bool {
  start = counted.size() - pieces.size
  start >= 0 and has_no_counts(counted, start) and are_typed_from(counted, start, pieces)
}

pub spec fn is_within_limit(counted: Counted, pieces: [TypedPiece]) -> Bool {
  is_end_of(counted, pieces) and counted.added_weight(counted.size()) <= largest_size
}

// All of the text that comes before these pieces.
pub spec fn start_of(counted: Counted, pieces: [TypedPiece]) -> [Piece] {
  counted.script.pieces[..max(counted.size() - pieces.size, 0)]
}

// The pieces that are at these indexes. One that's out of range, which none is, gives a `^`.
pub spec fn picked(pieces: [TypedPiece], order: [Int]) -> [Piece] {
  order.map(at => untyped(pieces).get(at) else :back)
}
