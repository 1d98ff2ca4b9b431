// The pieces that a tree's text is made of. README.md describes the notation.
//
// Users save these texts, so no later version may write a form differently.

import ./arrangements { Arrangement }
import ./labels { label_bytes, read_label, starts_label, starts_with_label, write_label }
import ./refusals { Problem }

// A node's label, and the kind of brackets that open after it. With none, it's a list.
pub data Head { label: Text, brackets: Arrangement? }

// `back` is a node's link to the one that it's written within, and `close` ends a node's links.
pub type Piece = head(Head) | back | close(Arrangement)

pub table opener(arrangement: Arrangement) -> Ascii {
  :list => '['
  :bag  => '{'
  :ring => '('
}

pub table closer(arrangement: Arrangement) -> Ascii {
  :list => ']'
  :bag  => '}'
  :ring => ')'
}

pub fn write_pieces(has_root: Bool, pieces: [Piece]) -> Text {
  claim result.bytes == text_bytes(has_root, pieces)

  var out: Text = if has_root { "" } else { "~" }
  for at, piece in pieces {
    invariant out.bytes + bytes_from(pieces, at) == text_bytes(has_root, pieces)

    write_piece(edit out, piece)
    if pieces.get(at + 1) is some(next) and are_spaced(piece, next) { out.push(' ') }
  }

  out
}

pub fn write_piece(edit out: Text, piece: Piece) {
  claim out.bytes == (old out).bytes + piece_bytes(piece)

  match piece {
    :head(head) => {
      write_label(edit out, head.label)
      if head.brackets is some(arrangement) { out.push(opener(arrangement)) }
    }
    :back => out.push('^')
    :close(arrangement) => out.push(closer(arrangement))
  }
}

// A space goes between two links, and not just inside a bracket.
pub fn are_spaced(piece: Piece, next: Piece) -> Bool {
  not (piece is :head(head) and head.brackets is not none) and next is not :close(_)
}

const blanks = ascii_set(" \t\r\n")

pub fn skip_blanks(edit rest: Str) {
  claim rest.bytes == past_blanks(old rest)

  // Most pieces have no blank after them, and this test is quicker than a search.
  if rest.get(0) is some(byte) and byte <= ' ' { rest = rest[rest.bytes.skip(0, blanks)..] }
}

// If `rest` starts with the mark, moves past it and the blanks that follow.
pub fn skip_mark(edit rest: Str, mark: Ascii) -> Bool {
  claim result == ((old rest).get(0) == mark)
  claim rest.bytes == if result { past_blanks((old rest).bytes[1..]) } else { (old rest).bytes }

  if rest.get(0) != mark { return false }
  rest = rest[1..]
  skip_blanks(edit rest)
  true
}

// Moves past a head and the blanks that follow. Returns none if `rest` doesn't start with one.
pub fn read_head(edit rest: Str) -> Head? fails Problem {
  claim rest.size <= old rest.size
  claim if succeeds and result is some(head) {
    rest.size < old rest.size and head.label.size <= old rest.size - rest.size
  }

  claim every head: Head {
    if starts_with_head(old rest, head) {
      succeeds and result == head and rest.bytes == past_piece(old rest, :head(head))
    }
  }

  label = try read_label(edit rest)
  skip_blanks(edit rest)

  // This spares importers a long search.
  prove every head: Head {
    if starts_with_head(old rest, head) {
      label == head.label and rest.bytes == past_blanks((old rest).bytes[label_bytes(label).size..])
    }
  }

  Head { label, brackets: read_opener(edit rest) }
}

fn read_opener(edit rest: Str) -> Arrangement? {
  claim if result is some(arrangement) {
    (old rest).get(0) == opener(arrangement) and rest.bytes == past_blanks((old rest).bytes[1..])
  } else {
    (old rest).get(0) is not some('[' | '{' | '(') and rest == old rest
  }

  for arrangement in Arrangement.all {
    if skip_mark(edit rest, opener(arrangement)) { return arrangement }
  }

  none
}

// The claims above are written in terms of these definitions.

pub spec fn text_bytes(has_root: Bool, pieces: [Piece]) -> [u8] {
  if has_root { bytes_from(pieces, 0) } else { ['~'] + bytes_from(pieces, 0) }
}

pub spec fn bytes_from(pieces: [Piece], at: Int) -> [u8] {
  opaque

  decreases pieces.size - at

  if not 0 <= at < pieces.size { return [] }
  piece_bytes(pieces[at]) + gap_after(pieces, at) + bytes_from(pieces, at + 1)
}

pub spec fn gap_after(pieces: [Piece], at: Int) -> [u8] {
  if pieces.get(at) is some(piece)
      and pieces.get(at + 1) is some(next)
      and are_spaced(piece, next) {
    [' ']
  } else {
    []
  }
}

pub spec fn piece_bytes(piece: Piece) -> [u8] {
  match piece {
    :head(head) => label_bytes(head.label)
      + if head.brackets is some(kind) { [opener(kind)] } else { [] }
    :back => ['^']
    :close(arrangement) => [closer(arrangement)]
  }
}

pub spec fn past_blanks(text: [u8]) -> [u8] { text[text.skip(0, blanks)..] }

pub spec fn past_piece(text: [u8], piece: Piece) -> [u8] {
  past_blanks(text[min(piece_bytes(piece).size, text.size)..])
}

pub spec fn starts_with_piece(text: [u8], piece: Piece) -> Bool {
  match piece {
    :head(head) => starts_with_head(text, head)
    :back => text.get(0) == '^'
    :close(arrangement) => text.get(0) == closer(arrangement)
  }
}

// The label comes first, and then its opening bracket. If it has none, no other's follows.
pub spec fn starts_with_head(text: [u8], head: Head) -> Bool {
  starts_with_label(text, head.label) and {
    after = text[label_bytes(head.label).size..]
    if head.brackets is some(arrangement) {
      after.get(0) == opener(arrangement)
    } else {
      past_blanks(after).get(0) is not some('[' | '{' | '(')
    }
  }
}
