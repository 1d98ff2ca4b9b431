// Reads counts, such as the one in `k{4*bolt}`, and writes out the copies that they stand for.

import ./arrangements { Arrangement }
import ./notation { Piece, are_spaced, closer, read_head, skip_mark, write_piece }
import ./refusals { Problem }

// A count's digits, and all of the text from its `*` on.
pub data Count { digits: Str, from_star: Str }

const digit_bytes = ascii_set("0123456789")

// Returns the count that a text starts with. Digits with no `*` after them are a label.
pub fn count_at(text: Str) -> Count? {
  if text.get(0) is not some('1'..='9') { return none }
  size = text.bytes.skip(0, digit_bytes)
  var rest = text[size..]
  notation.skip_blanks(edit rest)
  if rest.get(0) == '*' { Count { digits: text[..size], from_star: rest } } else { none }
}

// Moves past a count, its `*` and the blanks that follow, if `rest` starts with one.
pub fn read_count(edit rest: Str) -> Count? {
  count = try count_at(rest)
  rest = count.from_star[1..]
  notation.skip_blanks(edit rest)
  count
}

// Returns a valid text with its copies written out, and no counts. A few characters can ask for
// more memory than there is, so this fails before it adds copies that weigh over `max_copies`.
pub fn write_out(edit rest: Str, max_copies: Size) -> Text fails Problem {
  notation.skip_blanks(edit rest)
  var out = Output { text: if skip_mark(edit rest, '~') { "~" } else { "" }, room: max_copies }
  var unfinished = List<(Start, Count?)>(), previous: Piece? = none
  while not rest.is_empty() {
    count = read_count(edit rest)
    piece = read_any_piece(edit rest)
    if previous is some(last) and are_spaced(last, piece) { out.text.push(' ') }
    if piece is :head(head) {
      unfinished.push((Start { at: out.text.size, weight: out.weight }, count))
      out.weight += weight_of(head.label)
    }

    write_piece(edit out.text, piece)
    if ends_node(piece) and unfinished.pop() is some((start, some(wanted))) {
      if not (wanted.digits.to_int() is some(times) and out.repeat(start, times)) {
        rest = wanted.from_star
        fail :too_many_copies
      }
    }

    previous = piece
  }

  out.text
}

// `weight` is that of all the nodes in `text`, and `room` is how much more copies may add to it.
type Output { text: Text, weight: Int = 0, room: Int }

// The size and the weight that the output had just before some node.
data Start { at: Int, weight: Int }

// Adds copies of the node that the text ends with, so that there are `times` of it. Returns false
// if there's no room for them.
fn Output.repeat(edit self, start: Start, times: Int) -> Bool {
  // Without this, a deep chain of `1*` would take quadratic time.
  if times <= 1 { return true }
  weight = @weight - start.weight
  if times - 1 > @room / weight { return false }
  @weight += (times - 1) * weight
  @room -= (times - 1) * weight
  node = copy @text[start.at..]
  for _ in 1..times {
    @text.push(' ')
    @text.add(node)
  }

  true
}

// How many nodes one with this label counts as, since each copy holds its own label.
fn weight_of(label: Str) -> Int { 1 + label.size / 32 }

fn read_any_piece(edit rest: Str) -> Piece fails Problem {
  if skip_mark(edit rest, '^') { return :back }
  for arrangement in Arrangement.all {
    if skip_mark(edit rest, closer(arrangement)) { return :close(arrangement) }
  }

  :head(read_head(edit rest) else fail :no_label)
}

fn ends_node(piece: Piece) -> Bool {
  match piece {
    :head(head) => head.brackets is none
    :back => false
    :close(_) => true
  }
}
