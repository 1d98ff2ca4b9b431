// The pieces that a tree's text is made of. README.md describes the notation.
//
// Users save these texts, so no later version may write a form differently.

import ./arrangements { Arrangement }
import ./labels { read_label, write_label }
import ./refusals { Problem }

// A node's label, and the kind of brackets that open after it. With none, it's a list.
pub data Head { label: Text, brackets: Arrangement? }

// `back` is a node's link to the one that it's written within, and `close` ends a node's links.
pub type Piece = head(Head) | back | close(Arrangement)

pub table opener(arrangement: Arrangement) -> Ascii {
  :list => '['
  :bag  => '{'
  :ring => '('
}

pub table closer(arrangement: Arrangement) -> Ascii {
  :list => ']'
  :bag  => '}'
  :ring => ')'
}

pub fn write_pieces(has_root: Bool, pieces: [Piece]) -> Text {
  var out: Text = if has_root { "" } else { "~" }
  for at, piece in pieces {
    write_piece(edit out, piece)
    if pieces.get(at + 1) is some(next) and are_spaced(piece, next) { out.push(' ') }
  }

  out
}

fn write_piece(edit out: Text, piece: Piece) {
  match piece {
    :head(head) => {
      write_label(edit out, head.label)
      if head.brackets is some(arrangement) { out.push(opener(arrangement)) }
    }
    :back => out.push('^')
    :close(arrangement) => out.push(closer(arrangement))
  }
}

// A space goes between two links, and not just inside a bracket.
fn are_spaced(piece: Piece, next: Piece) -> Bool {
  not (piece is :head(head) and head.brackets is not none) and next is not :close(_)
}

const blanks = ascii_set(" \t\r\n")

pub fn skip_blanks(edit rest: Str) { rest = rest[rest.bytes.skip(0, blanks)..] }

// If `rest` starts with the mark, moves past it and the blanks that follow.
pub fn skip_mark(edit rest: Str, mark: Ascii) -> Bool {
  if rest.get(0) != mark { return false }
  rest = rest[1..]
  skip_blanks(edit rest)
  true
}

// Moves past a head and the blanks that follow. Returns none if `rest` doesn't start with one.
pub fn read_head(edit rest: Str) -> Head? fails Problem {
  claim rest.size <= old rest.size
  claim if succeeds and result is not none { rest.size < old rest.size }

  label = try read_label(edit rest)
  skip_blanks(edit rest)
  for arrangement in Arrangement.all {
    if skip_mark(edit rest, opener(arrangement)) { return Head { label, brackets: arrangement } }
  }

  Head { label, brackets: none }
}
