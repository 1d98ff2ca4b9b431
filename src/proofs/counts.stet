// Shows that writing out any text ends without a panic, and that it spells a counted text's
// expansion, a piece at a time.

part of counts

import ../copies { Counted, Expansion, copy_count, total_weight }

// A node weighs no more than its text has bytes, so no weight can overflow. Each starts at an ASCII
// character, so the text stays UTF-8 when one is copied.
spec fn Output.is_in_range(self) -> Bool {
  is_utf8(@bytes)
    and @room >= 0
    and 0 <= @weight <= @bytes.size + (1 << 56) - @room
    and every node in @unfinished {
      0 <= node.weight_before < @weight
        and 0 <= node.start < @bytes.size
        and @bytes[node.start] < 0x80
    }
}

spec fn Output.has_counts_within(self, size: Int) -> Bool {
  every node in @unfinished {
    if node.count is some(count) { count.from_star.size <= size }
  }
}

// These say what each of an output's methods changes.

spec fn has_added(before: Output, after: Output, count: Count?, piece: Piece) -> Bool {
  is_spaced = before.last_piece is some(last) and are_spaced(last, piece)
  lead = before.bytes + if is_spaced { [' '] } else { [] }
  after.bytes == lead + notation.piece_bytes(piece)
    and after.last_piece == piece
    and after.room == before.room
    and if piece is :head(head) {
      after.weight == before.weight + weight_of(head.label)
        and after.unfinished.last() is some(node)
        and after.unfinished == before.unfinished + [node]
        and node.count == count
        and node.start == lead.size
        and node.weight_before == before.weight
    } else {
      after.weight == before.weight and after.unfinished == before.unfinished
    }
}

spec fn has_finished(before: Output, after: Output, refused: Count?) -> Bool {
  node = before.unfinished.last() else return refused is none and after == before
  extra = if node.count is some(count) { copy_count(count.digits) } else { 0 }
  weight = extra * (before.weight - node.weight_before)
  if refused is not none {
    return refused == node.count
      and (weight > before.room or node.count is some(count) and not_a_count(count.digits))
  }

  0 <= node.start <= before.bytes.size
    and after.bytes == before.bytes + ([' '] + before.bytes[node.start..]).repeat(extra)
    and after.last_piece == before.last_piece
    and after.unfinished == before.unfinished[..before.unfinished.size - 1]
    and after.weight == before.weight + weight
    and after.room == before.room - weight
}

spec fn not_a_count(digits: [u8]) -> Bool { (parsed_int(digits) else -1) < 0 }

// The text up to where a head would start, after these pieces.
spec fn lead_of(has_root: Bool, pieces: [Piece]) -> [u8] {
  is_spaced =
    pieces.last() is some(last) and not (last is :head(head) and head.brackets is not none)
  notation.text_bytes(has_root, pieces) + if is_spaced { [' '] } else { [] }
}

spec fn Output.spells(self, has_root: Bool, expansion: Expansion) -> Bool {
  opaque

  @bytes == notation.text_bytes(has_root, expansion.pieces)
    and @last_piece == expansion.pieces.last()
    and @weight == total_weight(expansion.pieces)
    and are_begun(@unfinished, has_root, expansion)
}

// The nodes that haven't ended are the expansion's.
spec fn are_begun(nodes: [Unfinished], has_root: Bool, expansion: Expansion) -> Bool {
  nodes.size == expansion.unfinished.size and every at, node in nodes {
    begun = expansion.unfinished[at]
    expansion.pieces.get(begun.start) is some(:head(_))
      and node.starts_after(has_root, expansion.pieces[..begun.start])
      and has_digits(node.count, begun.digits)
      and (begun.digits.size == 0 or not not_a_count(begun.digits))
  }
}

spec fn Unfinished.starts_after(self, has_root: Bool, pieces: [Piece]) -> Bool {
  opaque

  @start == lead_of(has_root, pieces).size and @weight_before == total_weight(pieces)
}

// The output has the first `done` pieces, and `rest` has the others.
spec fn has_written(counted: Counted, done: Int, rest: [u8], out: Output, limit: Int) -> Bool {
  0 <= done <= counted.size()
    and rest == counted.bytes_from(done)
    and out.spells(counted.script.has_root, counted.expansion(done))
    and out.room == limit - counted.added_weight(done)
}

spec fn goes_on(counted: Counted, done: Int, rest: [u8]) -> Bool {
  counted.script.pieces.get(done) is some(piece)
    and copies.comes_next(rest, counted.digits(done), piece, counted.bytes_from(done + 1))
}

spec fn starts_plainly(counted: Counted, text: [u8]) -> Bool {
  past_blanks(text) == text
    and (text.get(0) == '~') != counted.script.has_root
    and goes_on(counted, 0, counted.bytes_from(0))
}

proof fn bytes_shift(first: [Piece], second: [Piece], at: Int) {
  require 0 <= at <= second.size
  decreases second.size - at
  claim notation.bytes_from(first + second, first.size + at) == notation.bytes_from(second, at)

  if at < second.size { bytes_shift(first, second, at + 1) }
}

proof fn bytes_join(first: [Piece], second: [Piece], at: Int) {
  require 0 <= at <= first.size
  decreases first.size - at

  gap = if at < first.size { notation.gap_after(first + second, first.size - 1) } else { [] }
  claim notation.bytes_from(first + second, at)
    == notation.bytes_from(first, at) + gap + notation.bytes_from(second, 0)

  if at < first.size { bytes_join(first, second, at + 1) } else { bytes_shift(first, second, 0) }
}

proof fn copies_are_spelled(pieces: [Piece], node: [Piece], count: Int) {
  require count >= 0, node.first() is some(:head(_))
  require pieces.last() is some(last) and node.last() == last and copies.is_last_of_node(last)
  decreases count

  longer = pieces + node.repeat(count)
  claim longer.last() == pieces.last()
  claim notation.bytes_from(longer, 0)
    == notation.bytes_from(pieces, 0) + ([' '] + notation.bytes_from(node, 0)).repeat(count)

  if count > 0 {
    copies_are_spelled(pieces, node, count - 1)
    bytes_join(pieces + node.repeat(count - 1), node, 0)
  }
}

proof fn start_is_written(counted: Counted, limit: Int, out: Output) {
  require out.bytes == if counted.script.has_root { [] } else { ['~'] }
  require out.last_piece is none, out.unfinished.size == 0, out.weight == 0, out.room == limit
  claim has_written(counted, 0, counted.bytes_from(0), out, limit)
}

proof fn adding_spells(
  before: Output,
  after: Output,
  has_root: Bool,
  expansion: Expansion,
  count: Count?,
  digits: [u8],
  piece: Piece,
) {
  require before.spells(has_root, expansion), has_added(before, after, count, piece)
  require has_digits(count, digits), every digit in digits { '0' <= digit <= '9' }
  claim after.spells(has_root, expansion.with_piece(digits, piece))

  bytes_join(expansion.pieces, [piece], 0)
  prove digits.size == 0 or not not_a_count(digits)
  prove notation.bytes_from([piece], 0) == notation.piece_bytes(piece)
}

proof fn outer_nodes_stay(nodes: [Unfinished], has_root: Bool, expansion: Expansion) {
  require are_begun(nodes, has_root, expansion), nodes.size > 0
  claim are_begun(nodes[..nodes.size - 1], has_root, expansion.with_copies())
}

// A node's text and weight are all that the output has gained since it began.
proof fn node_is_at_end(out: Output, has_root: Bool, expansion: Expansion) {
  require out.spells(has_root, expansion), out.unfinished.size > 0

  node = out.unfinished[out.unfinished.size - 1]
  start = expansion.unfinished[out.unfinished.size - 1].start
  claim 0 <= node.start <= out.bytes.size
    and out.bytes[node.start..] == notation.bytes_from(expansion.pieces[start..], 0)
  claim out.weight - node.weight_before == total_weight(expansion.pieces[start..])

  (earlier, pieces) = (expansion.pieces[..start], expansion.pieces[start..])
  prove node.starts_after(has_root, earlier)
  bytes_join(earlier, pieces, 0)
  prove out.bytes == lead_of(has_root, earlier) + notation.bytes_from(pieces, 0)
}

proof fn finishing_spells(
  before: Output,
  after: Output,
  has_root: Bool,
  expansion: Expansion,
  refused: Count?,
) {
  require before.spells(has_root, expansion), has_finished(before, after, refused)
  require expansion.pieces.last() is some(last) and copies.is_last_of_node(last)

  added = total_weight(expansion.with_copies().pieces) - total_weight(expansion.pieces)
  claim if refused is none {
    after.spells(has_root, expansion.with_copies()) and after.room == before.room - added
  } else {
    added > before.room
  }

  begun = expansion.unfinished.last() else return
  node = expansion.pieces[begun.start..]
  copies.copies_weigh(expansion.pieces, node, copy_count(begun.digits))
  copies_are_spelled(expansion.pieces, node, copy_count(begun.digits))

  // Proving these two here takes a long search, which fails in a program that imports us.
  node_is_at_end(before, has_root, expansion)
  outer_nodes_stay(before.unfinished, has_root, expansion)
}

proof fn step_is_written(
  counted: Counted,
  done: Int,
  limit: Int,
  before: Output,
  between: Output,
  after: Output,
  count: Count?,
  refused: Count?,
) {
  require counted.is_valid(), 0 <= done < counted.size()
  require has_written(counted, done, counted.bytes_from(done), before, limit)
  require has_digits(count, counted.digits(done)),
    has_added(before, between, count, counted.script.pieces[done])
  require if copies.is_last_of_node(counted.script.pieces[done]) {
    has_finished(between, after, refused)
  } else {
    after == between and refused is none
  }

  claim if refused is none {
    has_written(counted, done + 1, counted.bytes_from(done + 1), after, limit)
  } else {
    counted.added_weight(counted.size()) > limit
  }

  (has_root, piece, digits) =
    (counted.script.has_root, counted.script.pieces[done], counted.digits(done))
  adding_spells(before, between, has_root, counted.expansion(done), count, digits, piece)
  if copies.is_last_of_node(piece) {
    finishing_spells(
      between,
      after,
      has_root,
      counted.expansion(done).with_piece(digits, piece),
      refused,
    )
  }

  copies.added_weight_grows(counted, done + 1, counted.size())
}
