// Says how a text with counts is spelled, and what it stands for. Only proofs use this.

part proofs/counted_texts

import ../labels { starts_label }
import ../notation {
  Piece, closer, gap_after, past_blanks, past_piece, piece_bytes, starts_with_piece,
}
import ./drafts { Script }

// All that a text with counts says. `counts` has the digits before each piece, which may be empty.
//
// Users can call its methods, so the terms that only our own proofs need are plain functions.
pub spec data Counted { script: Script, counts: List<List<u8>> }

pub spec fn Counted.size(self) -> Int { @script.pieces.size }

pub spec fn digits_at(counted: Counted, at: Int) -> [u8] { counted.counts.get(at) else [] }

// A count is a number with no leading zero, before any node but the first.
spec fn has_valid_count(counted: Counted, at: Int) -> Bool {
  digits = digits_at(counted, at)
  digits.size == 0
    or (at > 0
      and counted.script.pieces.get(at) is some(:head(_))
      and digits[0] != '0'
      and every digit in digits { '0' <= digit <= '9' })
}

// None of the first `size` pieces has a count.
pub spec fn has_no_counts(counted: Counted, size: Int) -> Bool {
  every at in 0..size { digits_at(counted, at).size == 0 }
}

pub spec fn Counted.is_valid(self) -> Bool {
  @script.is_complete() and every at in 0..@size() { has_valid_count(self, at) }
}

// The text is spaced and quoted as writing would do it, with no blanks around a `*`.
pub spec fn Counted.is_spelled(self, text: [u8]) -> Bool {
  @is_valid()
    and text == if @script.has_root { typed_from(self, 0) } else { ['~'] + typed_from(self, 0) }
}

pub spec fn typed_from(counted: Counted, at: Int) -> [u8] {
  opaque

  decreases counted.size() - at

  if not 0 <= at < counted.size() { return [] }
  (if digits_at(counted, at).size == 0 { [] } else { digits_at(counted, at) + ['*'] })
    + piece_bytes(counted.script.pieces[at])
    + gap_after(counted.script.pieces, at)
    + typed_from(counted, at + 1)
}

pub spec fn uncounted(script: Script) -> Counted { Counted { script, counts: [] } }

// The same text with its copies written out.
pub spec fn Counted.written_out(self) -> Script {
  Script { has_root: @script.has_root, pieces: expansion(self, @size()).pieces }
}

// What the copies in the first `size` pieces weigh, beyond the nodes that are typed.
pub spec fn Counted.added_weight(self, size: Int) -> Int {
  total_weight(expansion(self, size).pieces)
    - total_weight(@script.pieces[..size.clamp(0, @size())])
}

pub spec fn total_weight(pieces: [Piece]) -> Int {
  pieces.sum(piece => if piece is :head(head) { 1 + head.label.size / 32 } else { 0 })
}

// Some pieces, where each node that has ended is followed by its copies.
pub spec data Expansion { pieces: List<Piece>, unfinished: List<Begun> }

// Where a node starts among an expansion's pieces, and its count.
pub spec data Begun { start: Int, digits: List<u8> }

pub spec fn expansion(counted: Counted, size: Int) -> Expansion {
  decreases size

  if not 0 < size <= counted.size() { return Expansion { pieces: [], unfinished: [] } }
  piece = counted.script.pieces[size - 1]
  longer = expansion(counted, size - 1).with_piece(digits_at(counted, size - 1), piece)
  if is_last_of_node(piece) { longer.with_copies() } else { longer }
}

pub spec fn is_last_of_node(piece: Piece) -> Bool {
  piece is :close(_) or (piece is :head(head) and head.brackets is none)
}

pub spec fn Expansion.with_piece(self, digits: [u8], piece: Piece) -> Expansion {
  begun = if piece is :head(_) { [Begun { start: @pieces.size, digits }] } else { [] }
  Expansion { pieces: @pieces + [piece], unfinished: @unfinished + begun }
}

pub spec fn Expansion.with_copies(self) -> Expansion {
  node = @unfinished.last() else return self
  Expansion {
    pieces: @pieces + @pieces[node.start.clamp(0, @pieces.size)..].repeat(copy_count(node.digits)),
    unfinished: @unfinished[..@unfinished.size - 1],
  }
}

// How many copies a count adds to the node that's typed.
pub spec fn copy_count(digits: [u8]) -> Int { max((parsed_int(digits) else 1) - 1, 0) }
