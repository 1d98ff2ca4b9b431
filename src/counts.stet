// Reads counts, such as the one in `k{4*bolt}`, and writes out the copies that they stand for.

import ./arrangements { Arrangement }
import ./notation { Piece, are_spaced, closer, read_head, skip_mark, write_piece }
import ./refusals { Problem }

// A count's digits, and all of the text from its `*` on.
pub data Count { digits: Str, from_star: Str }

const digit_bytes = ascii_set("0123456789")

// Returns the count that a text starts with. Digits with no `*` after them are a label.
pub fn count_at(text: Str) -> Count? {
  if text.get(0) is not some('1'..='9') { return none }
  size = text.bytes.skip(0, digit_bytes)
  var rest = text[size..]
  notation.skip_blanks(edit rest)
  if rest.get(0) == '*' { Count { digits: text[..size], from_star: rest } } else { none }
}

// Moves past a count, its `*` and the blanks that follow, if `rest` starts with one.
pub fn read_count(edit rest: Str) -> Count? {
  count = try count_at(rest)
  rest = count.from_star[1..]
  notation.skip_blanks(edit rest)
  count
}

// A node that hasn't ended yet, and where its text starts in the output.
data Unfinished { count: Count?, start: Int }

// Returns a valid text with its copies written out, and no counts.
pub fn write_out(edit rest: Str) -> Text fails Problem {
  notation.skip_blanks(edit rest)
  var out: Text = if skip_mark(edit rest, '~') { "~" } else { "" }
  var unfinished = List<Unfinished>(), previous: Piece? = none
  while not rest.is_empty() {
    count = read_count(edit rest)
    piece = read_any_piece(edit rest)
    if previous is some(last) and are_spaced(last, piece) { out.push(' ') }
    if piece is :head(_) { unfinished.push(Unfinished { count, start: out.size }) }
    write_piece(edit out, piece)
    if ends_node(piece) and unfinished.pop() is some(node) and node.count is some(wanted) {
      times = wanted.digits.to_int() else {
        rest = wanted.from_star
        fail :too_many_copies
      }

      repeat_node(edit out, node.start, times)
    }

    previous = piece
  }

  out
}

fn read_any_piece(edit rest: Str) -> Piece fails Problem {
  if skip_mark(edit rest, '^') { return :back }
  for arrangement in Arrangement.all {
    if skip_mark(edit rest, closer(arrangement)) { return :close(arrangement) }
  }

  :head(read_head(edit rest) else fail :no_label)
}

// Adds copies of the node that `out` ends with, so that there are `times` of it.
fn repeat_node(edit out: Text, start: Int, times: Int) {
  // Without this, a deep chain of `1*` would take quadratic time.
  if times <= 1 { return }
  node = copy out[start..]
  for _ in 1..times {
    out.push(' ')
    out.add(node)
  }
}

fn ends_node(piece: Piece) -> Bool {
  match piece {
    :head(head) => head.brackets is none
    :back => false
    :close(_) => true
  }
}
