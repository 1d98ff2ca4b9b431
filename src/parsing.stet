// Takes a text apart into its pieces and their counts, and refuses any that's out of place.

import ./arrangements { Arrangement }
import ./labels { starts_label }
import ./notation { Head, Piece, closer, past_blanks, read_head, skip_blanks, skip_mark }
import ./refusals { Problem }

// A piece as it was typed. Only a head can have a count.
pub data TypedPiece { piece: Piece, count: Count? }

// `copies` is how many a count adds to the node that's typed, so it's 3 in `k{4*bolt}`. `unread` is
// the size of the text from its `*` on.
pub data Count { copies: Int, unread: Size }

// A count that doesn't fit in an Int is read as this, since both are over any limit on copies.
const largest_count = Int.max_value()

// Reads whether the tree has a root, and the starting node's head.
pub fn read_start(edit rest: Str) -> (Bool, Head) fails Problem {
  skip_blanks(edit rest)
  has_root = not skip_mark(edit rest, '~')
  refuse_count(edit rest, :count_at_start)
  (has_root, read_head(edit rest) else fail :no_label)
}

// Knows which pieces may come next. `open` has the arrangement of each node whose closing bracket
// is still to come. `had_backs` has the depths of those that have had their `^`.
//
// A record for each node would make deep texts slower to read in JavaScript.
pub type Parser { has_root: Bool, open: List<Arrangement>, had_backs: List<Int> = [] }

// `brackets` are the starting node's.
pub fn Parser.new(has_root: Bool, brackets: Arrangement?) -> Parser {
  Parser { has_root, open: if brackets is some(arrangement) { [arrangement] } else { [] } }
}

pub fn Parser.is_done(self) -> Bool { @open.is_empty() }

// Reads the next link of the innermost open node, or else its closing bracket.
pub inline fn Parser.read_piece(edit self, edit rest: Str) -> Piece fails Problem {
  arrangement = @open[@open.size - 1]
  if rest.get(0) == '^' {
    if @has_root { fail :back_with_root }
    if @open.size == 1 { fail :back_at_start }
    if @had_backs.last() == @open.size { fail :back_twice }
    _ = skip_mark(edit rest, '^')
    @had_backs.push(@open.size)
    return :back
  }

  if skip_mark(edit rest, closer(arrangement)) {
    if @had_backs.last() == @open.size { _ = @had_backs.pop() }
    _ = @open.pop()
    return :close(arrangement)
  }

  head = read_head(edit rest) else {
    fail if rest.get(0) == '*' { :no_count } else { unclosed(arrangement) }
  }

  if head.brackets is some(brackets) { @open.push(brackets) }
  :head(head)
}

table unclosed(arrangement: Arrangement) -> Problem {
  :list => :unclosed_list
  :bag  => :unclosed_bag
  :ring => :unclosed_ring
}

// Reads all the pieces that are left, with their counts, and checks that nothing follows the tree.
pub fn Parser.read_to_end(edit self, edit rest: Str) -> List<TypedPiece> fails Problem {
  var pieces = List<TypedPiece>()
  while not @is_done() {
    count = read_count(edit rest)
    pieces.push(TypedPiece { piece: @read_piece(edit rest), count })
  }

  check_end(rest)
  pieces
}

pub fn check_end(rest: Str) fails Problem {
  if not rest.is_empty() { fail :after_tree }
}

// Moves past a count if one comes next, and checks that a node follows it.
fn read_count(edit rest: Str) -> Count? fails Problem {
  (digits, from_star) = try split_count(rest)
  rest = from_star[1..]
  skip_blanks(edit rest)
  if not (rest.get(0) is some(byte) and starts_label(byte)) { fail :no_counted_node }
  refuse_count(edit rest, :count_twice)
  Count { copies: (digits.to_int() else largest_count) - 1, unread: from_star.size }
}

// Fails if a count comes next. The place is its `*`, since its digits could have been a label.
fn refuse_count(edit rest: Str, problem: Problem) fails Problem {
  (_, from_star) = split_count(rest) else return
  rest = from_star
  fail problem
}

pub fn starts_with_count(text: Str) -> Bool { split_count(text) is not none }

const digit_bytes = ascii_set("0123456789")

// If a text starts with a count, returns its digits and all of the text from its `*` on. Digits
// with no `*` after them are a label.
inline fn split_count(text: Str) -> (Str, Str)? {
  claim (result is none) == (count_digits(text).size == 0)
  claim if result is some((digits, from_star)) {
    digits.bytes == count_digits(text)
      and from_star.bytes == past_blanks(text.bytes[digits.size..])
      and from_star.get(0) == '*'
  }

  if text.get(0) is not some('1'..='9') { return none }
  size = text.bytes.skip(0, digit_bytes)
  var rest = text[size..]
  skip_blanks(edit rest)
  if rest.get(0) == '*' { (text[..size], rest) } else { none }
}

// The claims above are written in terms of these definitions.

// The digits of the count that a text starts with. They're empty if it doesn't start with one.
pub spec fn count_digits(text: [u8]) -> [u8] {
  size = text.skip(0, digit_bytes)
  if text.get(0) != '0' and past_blanks(text[size..]).get(0) == '*' { text[..size] } else { [] }
}

pub spec fn past_count(text: [u8]) -> [u8] {
  size = count_digits(text).size
  if size == 0 { text } else { past_blanks(past_blanks(text[size..])[1..]) }
}
