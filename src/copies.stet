// Says how a text with counts is spelled, and what it stands for. Only proofs use this.

part proofs/copies

import ./drafts { Script }
import ./labels { starts_label }
import ./notation {
  Piece, closer, gap_after, past_blanks, past_piece, piece_bytes, starts_with_piece,
}

// All that a text with counts says. `counts` has the digits before each piece, which may be empty.
pub spec data Counted { script: Script, counts: List<List<u8>> }

pub spec fn Counted.size(self) -> Int { @script.pieces.size }

pub spec fn Counted.digits(self, at: Int) -> [u8] { @counts.get(at) else [] }

// A count is a number with no leading zero, before any node but the first.
pub spec fn Counted.has_valid_count(self, at: Int) -> Bool {
  digits = @digits(at)
  digits.size == 0
    or (at > 0
      and @script.pieces.get(at) is some(:head(_))
      and digits[0] != '0'
      and every digit in digits { '0' <= digit <= '9' })
}

// None of the first `size` pieces has a count.
pub spec fn Counted.has_none(self, size: Int) -> Bool {
  every at in 0..size { @digits(at).size == 0 }
}

pub spec fn Counted.is_valid(self) -> Bool {
  @script.is_complete() and every at in 0..@size() { @has_valid_count(at) }
}

// The text is spaced and quoted as writing would do it, with no blanks around a `*`.
pub spec fn Counted.is_spelled(self, text: [u8]) -> Bool {
  @is_valid() and text == if @script.has_root { @bytes_from(0) } else { ['~'] + @bytes_from(0) }
}

pub spec fn Counted.bytes_from(self, at: Int) -> [u8] {
  opaque

  decreases @size() - at

  if not 0 <= at < @size() { return [] }
  (if @digits(at).size == 0 { [] } else { @digits(at) + ['*'] })
    + piece_bytes(@script.pieces[at])
    + gap_after(@script.pieces, at)
    + @bytes_from(at + 1)
}

pub spec fn uncounted(script: Script) -> Counted { Counted { script, counts: [] } }
