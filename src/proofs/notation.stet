// Shows that no piece of a text runs into the next.

part of notation

pub proof fn piece_starts_plainly(pieces: [Piece], at: Int) {
  require 0 <= at < pieces.size

  text = bytes_from(pieces, at)
  claim text.size > 0 and past_blanks(text) == text and match pieces[at] {
    :head(_) => starts_label(text[0])
    :back => text[0] == '^'
    :close(arrangement) => text[0] == closer(arrangement)
  }
}

pub proof fn piece_comes_next(pieces: [Piece], at: Int) {
  require 0 <= at < pieces.size

  text = bytes_from(pieces, at)
  claim starts_with_piece(text, pieces[at])
  claim past_piece(text, pieces[at]) == bytes_from(pieces, at + 1)

  if at + 1 < pieces.size { piece_starts_plainly(pieces, at + 1) }
}
