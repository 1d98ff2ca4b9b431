// Shows that a parser accepts each piece of a valid text, and is done just where the text ends.

part of parsing

// A parser's lists agree with the draft that its pieces make.
spec fn is_in_step(has_root: Bool, pieces: [Piece], open: [Arrangement], had_backs: [Int]) -> Bool {
  opaque

  draft = drafted(has_root, pieces) else return pieces.size > 0
  draft.has_root == has_root
    and draft.nodes.size > 0
    and draft.open.size == open.size
    and draft.has_backs.size == open.size
    and (draft.open.first() else 0) == 0
    and (every at, node in draft.open {
      0 <= node < draft.nodes.size and draft.nodes[node].arrangement == open[at]
    })
    and had_backs.strictly_sorted((a, b) => a < b)
    and every depth in had_backs { draft.has_backs.get(depth - 1) == true }
}

proof fn piece_keeps_step(
  has_root: Bool,
  pieces: [Piece],
  open: [Arrangement],
  had_backs: [Int],
  piece: Piece,
  next_open: [Arrangement],
  next_backs: [Int],
) {
  require is_in_step(has_root, pieces, open, had_backs), open.size > 0
  require match piece {
    :head(head) => next_backs == had_backs
      and next_open == if head.brackets is some(kind) { open + [kind] } else { open }
    :back =>
      next_open == open and next_backs == had_backs + [open.size] and had_backs.last() != open.size
    :close(_) => next_open == open[..open.size - 1]
      and next_backs
        == if had_backs.last() == open.size { had_backs[..had_backs.size - 1] } else { had_backs }
  }

  claim is_in_step(has_root, pieces + [piece], next_open, next_backs)
}

// There's another piece, which comes next in the text and may follow the earlier ones.
pub spec fn goes_on(counted: Counted, earlier: [Piece], rest: [u8]) -> Bool {
  after = typed_from(counted, earlier.size + 1)
  counted.script.pieces.get(earlier.size) is some(piece)
    and counted_texts.comes_next(rest, digits_at(counted, earlier.size), piece, after)
    and (piece is :head(_) or digits_at(counted, earlier.size).size == 0)
    and drafted(counted.script.has_root, earlier + [piece]) is not none
    and is_partway(counted, earlier + [piece], after)
}

proof fn piece_fits(counted: Counted, earlier: [Piece]) {
  require counted.is_valid(), earlier.size < counted.size()
  require earlier == counted.script.pieces[..earlier.size]
  claim goes_on(counted, earlier, typed_from(counted, earlier.size))

  drafts.beginning_is_drafted(counted.script.has_root, counted.script.pieces, earlier.size + 1)
  counted_texts.piece_comes_next(counted, earlier.size)
}

spec fn starts_well(counted: Counted, text: [u8]) -> Bool {
  past_blanks(text) == text
    and (text.get(0) == '~') != counted.script.has_root
    and digits_at(counted, 0).size == 0
    and counted.script.pieces.get(0) is some(:head(_))
    and goes_on(counted, [], typed_from(counted, 0))
}

proof fn text_starts(counted: Counted, text: [u8]) {
  require counted.is_spelled(text)
  claim starts_well(counted, text)

  piece_fits(counted, [])
  drafts.piece_is_drafted(counted.script.has_root, [], counted.script.pieces[0])
}

pub proof fn text_goes_on(parser: Parser, counted: Counted, rest: [u8]) {
  require parser.is_reading(counted, rest), not parser.is_done()
  claim goes_on(counted, parser.pieces, rest)

  piece_fits(counted, parser.pieces)
}

pub proof fn text_ends(parser: Parser, counted: Counted, rest: [u8]) {
  require parser.is_reading(counted, rest), parser.is_done()
  claim rest.size == 0 and parser.pieces == counted.script.pieces

  if counted.script.pieces.get(parser.pieces.size) is some(piece) {
    piece_fits(counted, parser.pieces)
  }
}
