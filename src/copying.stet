// Weighs the copies that a text's counts ask for, and works out where they go.
//
// Both functions take a text's pieces from its first count on. So some of their closing brackets
// belong to nodes that began earlier, which have no count.

import ./notation { Piece }
import ./parsing { Count, TypedPiece }

// A node that hasn't ended yet. `before` is the weight or the number of all that precedes it.
data Unfinished { count: Count?, before: Int }

// Returns the count whose copies take the added weight over the limit, if there is one. It takes
// the counts in the order that their nodes end.
pub fn first_count_over(max_copies: Size, pieces: [TypedPiece]) -> Count? {
  var unfinished = List<Unfinished>(), weight = 0, room: Int = max_copies
  for typed in pieces {
    if typed.piece is :head(head) {
      unfinished.push(Unfinished { count: typed.count, before: weight })
      weight += weight_of(head.label)
    }

    if ends_node(typed.piece) and unfinished.pop() is some(node) and node.count is some(count) {
      node_weight = weight - node.before
      if count.copies > room / node_weight { return count }
      weight += count.copies * node_weight
      room -= count.copies * node_weight
    }
  }

  none
}

// How many nodes one with this label counts as, since each copy holds its own label.
fn weight_of(label: Str) -> Int { 1 + label.size / 32 }

// Returns the pieces' indexes in the order that they'd have with their copies written out. A few
// characters can ask for more memory than there is, so check the limit first.
pub fn order_with_copies(pieces: [TypedPiece]) -> List<Int> {
  var unfinished = List<Unfinished>(), order = List<Int>()
  for at, typed in pieces {
    if typed.piece is :head(_) {
      unfinished.push(Unfinished { count: typed.count, before: order.size })
    }

    order.push(at)
    if ends_node(typed.piece) and unfinished.pop() is some(node) and node.count is some(count) {
      repeat_end(edit order, node.before, count.copies)
    }
  }

  order
}

// Adds the items from `start` on again that many times.
fn repeat_end(edit order: List<Int>, start: Int, times: Int) {
  // Without this, a deep chain of `1*` would take quadratic time.
  if times == 0 { return }
  end = copy order[start..]
  for _ in 0..times { order.extend(end) }
}

fn ends_node(piece: Piece) -> Bool {
  match piece {
    :head(head) => head.brackets is none
    :back => false
    :close(_) => true
  }
}
