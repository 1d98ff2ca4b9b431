// Shows that writing out any text ends without a panic.

part of counts

// A node weighs no more than its text has bytes, so no weight can overflow.
spec fn Output.is_in_range(self) -> Bool {
  @room >= 0 and 0 <= @weight <= @text.size + (1 << 56) - @room and every node in @unfinished {
    0 <= node.weight_before < @weight
      and 0 <= node.start < @text.size
      and @text.bytes[node.start] < 0x80
  }
}

spec fn Output.has_counts_within(self, size: Int) -> Bool {
  every node in @unfinished {
    if node.count is some(count) { count.from_star.size <= size }
  }
}

// These say what each of an output's methods changes.

spec fn has_added(before: Output, after: Output, count: Count?, piece: Piece) -> Bool {
  is_spaced = before.last_piece is some(last) and are_spaced(last, piece)
  lead = before.text.bytes + if is_spaced { [' '] } else { [] }
  after.text.bytes == lead + notation.piece_bytes(piece)
    and after.last_piece == piece
    and after.room == before.room
    and if piece is :head(head) {
      after.weight == before.weight + weight_of(head.label)
        and after.unfinished.last() is some(node)
        and after.unfinished == before.unfinished + [node]
        and node.count == count
        and node.start == lead.size
        and node.weight_before == before.weight
    } else {
      after.weight == before.weight and after.unfinished == before.unfinished
    }
}

spec fn has_finished(before: Output, after: Output, refused: Count?) -> Bool {
  node = before.unfinished.last() else return refused is none and after == before
  copies = if node.count is some(count) { max((parsed_int(count.digits) else 1) - 1, 0) } else { 0 }
  weight = copies * (before.weight - node.weight_before)
  if refused is not none {
    return refused == node.count
      and (weight > before.room or node.count is some(count) and not_a_count(count.digits))
  }

  0 <= node.start <= before.text.size
    and after.text.bytes
      == before.text.bytes + ([' '] + before.text.bytes[node.start..]).repeat(copies)
    and after.last_piece == before.last_piece
    and after.unfinished == before.unfinished[..before.unfinished.size - 1]
    and after.weight == before.weight + weight
    and after.room == before.room - weight
}

spec fn not_a_count(digits: [u8]) -> Bool { (parsed_int(digits) else -1) < 0 }
