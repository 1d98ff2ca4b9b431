// Takes a text apart into its pieces and their counts, and refuses any that's out of place.

part proofs/parsing

import ./arrangements { Arrangement }
import ./labels { starts_label }
import ./notation {
  Head, Piece, closer, past_blanks, past_piece, read_head, skip_blanks, skip_mark,
  starts_with_piece,
}
import ./refusals { Problem }
import ./specs/counted_texts {
  Counted, copy_count, digits_at, expansion, has_no_counts, total_weight, typed_from,
}
import ./specs/drafts { Draft, drafted }

// A piece as it was typed. Only a head can have a count. `depth` is how many pairs of brackets are
// around the piece, so it's the same for a head and its closing bracket.
pub data TypedPiece { piece: Piece, count: Count?, depth: Int }

// `copies` is how many a count adds to the node that's typed, so it's 3 in `k{4*bolt}`. `unread` is
// the size of the text from its `*` on.
pub data Count { copies: Copies, unread: Size }

pub type Copies = Int where it >= 0

// A count that doesn't fit in an Int is read as this, since both are over any limit on copies.
const largest_count = Int.max_value()

// Reads whether the tree has a root, and the starting node's head.
pub fn read_start(edit rest: Str) -> (Bool, Head) fails Problem {
  claim rest.size <= old rest.size
  claim every counted: Counted {
    if counted.is_spelled(old rest) {
      succeeds
        and result.0 == counted.script.has_root
        and is_partway(counted, [:head(result.1)], rest)
        and has_no_counts(counted, 1)
    }
  }

  prove every counted: Counted {
    if counted.is_spelled(rest) { starts_well(counted, rest) }
  } by {
    text_starts(counted, rest)
  }

  skip_blanks(edit rest)
  has_root = not skip_mark(edit rest, '~')
  refuse_count(edit rest, :count_at_start)
  (has_root, read_head(edit rest) else fail :no_label)
}

// Knows which pieces may come next. `open` has the arrangement of each node whose closing bracket
// is still to come, and `had_backs` has the depths of those that have had their `^`. A record for
// each node would make deep texts slower to read in JavaScript.
pub type Parser {
  pub readonly has_root: Bool,
  open: List<Arrangement>,
  had_backs: List<Int> = [],
  pub readonly pieces: ProofOnly<List<Piece>>,
}
  claim is_in_step(@has_root, @pieces, @open, @had_backs)

// `head` is the starting node's.
pub fn Parser.new(has_root: Bool, head: Head) -> Parser {
  claim result.has_root == has_root and result.pieces == [:head(head)]

  open: List<Arrangement> = if head.brackets is some(arrangement) { [arrangement] } else { [] }
  Parser { has_root, open, pieces: proof_only([:head(head)]) }
}

pub fn Parser.is_done(self) -> Bool { @open.is_empty() }

// Reads the next link of the innermost open node, or else its closing bracket.
pub inline fn Parser.read_piece(edit self, edit rest: Str) -> Piece fails Problem {
  // If this called `is_done`, a file that says `must not panic` couldn't call `read`.
  proved require @open.size > 0
  claim rest.size <= old rest.size and @has_root == old @has_root
  claim if succeeds {
    rest.size < old rest.size
      and total_weight([result]) <= old rest.size - rest.size
      and @pieces == old @pieces + [result]
      and @depth() == depth_after((old self).depth(), result)
  }

  claim every piece: Piece {
    if starts_with_piece(old rest, piece)
        and drafted(@has_root, old @pieces + [piece]) is not none {
      succeeds and result == piece and rest.bytes == past_piece(old rest, piece)
    }
  }

  arrangement = @open[@open.size - 1]
  piece: Piece = if rest.get(0) == '^' {
    if @has_root { fail :back_with_root }
    if @open.size == 1 { fail :back_at_start }
    if @had_backs.last() == @open.size { fail :back_twice }
    _ = skip_mark(edit rest, '^')
    @had_backs.push(@open.size)
    :back
  } else if skip_mark(edit rest, closer(arrangement)) {
    if @had_backs.last() == @open.size { _ = @had_backs.pop() }
    _ = @open.pop()
    :close(arrangement)
  } else {
    head = read_head(edit rest) else {
      fail if rest.get(0) == '*' { :no_count } else { unclosed(arrangement) }
    }

    if head.brackets is some(brackets) { @open.push(brackets) }
    :head(head)
  }

  proof piece_keeps_step(@has_root, @pieces, old @open, old @had_backs, piece, @open, @had_backs)
  @pieces = proof_only(@pieces + [piece])
  piece
}

table unclosed(arrangement: Arrangement) -> Problem {
  :list => :unclosed_list
  :bag  => :unclosed_bag
  :ring => :unclosed_ring
}

// Reads the next piece, with its count if it has one.
pub inline fn Parser.read_typed_piece(edit self, edit rest: Str) -> TypedPiece fails Problem {
  proved require @depth() > 0
  claim rest.size <= old rest.size and @has_root == old @has_root
  claim if succeeds {
    rest.size < old rest.size
      and total_weight([result.piece]) <= old rest.size - rest.size
      and @pieces == old @pieces + [result.piece]
      and @depth() == depth_after((old self).depth(), result.piece)
      and result.depth == min((old self).depth(), @depth())
  }

  claim every counted: Counted {
    if (old self).is_reading(counted, old rest) {
      succeeds and @is_reading(counted, rest) and is_typed_at(counted, (old @pieces).size, result)
    }
  }

  prove every counted: Counted {
    if @is_reading(counted, rest) {
      goes_on(counted, @pieces, rest)
        and @depth() == expansion(counted, @pieces.size).unfinished.size
    }
  } by {
    text_goes_on(self, counted, rest)
    counted_texts.unfinished_are_open(counted, @pieces.size)
  }

  depth = @open.size
  count = read_count(edit rest)
  piece = @read_piece(edit rest)
  TypedPiece { piece, count, depth: min(depth, @open.size) }
}

pub fn check_end(rest: Str) fails Problem {
  if not rest.is_empty() { fail :after_tree }
}

// Moves past a count if one comes next, and checks that a node follows it.
fn read_count(edit rest: Str) -> Count? fails Problem {
  spec after = past_count(old rest)

  claim rest.size <= old rest.size
  claim if count_digits(old rest).size == 0
      or (after.get(0) is some(byte) and starts_label(byte) and count_digits(after).size == 0) {
    succeeds and stands_for(result, count_digits(old rest)) and rest.bytes == after
  }

  (digits, from_star) = try split_count(rest)
  rest = from_star[1..]
  skip_blanks(edit rest)
  if not (rest.get(0) is some(byte) and starts_label(byte)) { fail :no_counted_node }
  refuse_count(edit rest, :count_twice)
  proof one_decimal(digits)
  Count { copies: (digits.to_int() else largest_count) - 1, unread: from_star.size }
}

// Fails if a count comes next. The place is its `*`, since its digits could have been a label.
fn refuse_count(edit rest: Str, problem: Problem) fails Problem {
  (_, from_star) = split_count(rest) else return
  rest = from_star
  fail problem
}

pub fn starts_with_count(text: Str) -> Bool {
  claim result == (count_digits(text).size > 0)

  split_count(text) is not none
}

const digit_bytes = ascii_set("0123456789")

// If a text starts with a count, returns its digits and all of the text from its `*` on. Digits
// with no `*` after them are a label.
inline fn split_count(text: Str) -> (Str, Str)? {
  claim (result is none) == (count_digits(text).size == 0)
  claim if result is some((digits, from_star)) {
    digits.bytes == count_digits(text)
      and from_star.bytes == past_blanks(text.bytes[digits.size..])
      and from_star.get(0) == '*'
  }

  if text.get(0) is not some('1'..='9') { return none }
  size = text.bytes.skip(0, digit_bytes)
  var rest = text[size..]
  skip_blanks(edit rest)
  if rest.get(0) == '*' { (text[..size], rest) } else { none }
}

// The claims above are written in terms of these definitions.

// The digits of the count that a text starts with. They're empty if it doesn't start with one.
pub spec fn count_digits(text: [u8]) -> [u8] {
  size = text.skip(0, digit_bytes)
  if text.get(0) != '0' and past_blanks(text[size..]).get(0) == '*' { text[..size] } else { [] }
}

pub spec fn past_count(text: [u8]) -> [u8] {
  size = count_digits(text).size
  if size == 0 { text } else { past_blanks(past_blanks(text[size..])[1..]) }
}

pub spec fn copies_of(count: Count?) -> Int {
  if count is some(given) { given.copies } else { 0 }
}

// A count, or the lack of one, is what these digits are read as.
pub spec fn stands_for(count: Count?, digits: [u8]) -> Bool {
  copies_of(count) == min(copy_count(digits), largest_count - 1)
}

pub spec fn Parser.depth(self) -> Int { @open.size }

pub spec fn depth_after(depth: Int, piece: Piece) -> Int {
  match piece {
    :head(head) => if head.brackets is none { depth } else { depth + 1 }
    :back => depth
    :close(_) => depth - 1
  }
}

// This is the text's piece at that index, with its count and its depth.
pub spec fn is_typed_at(counted: Counted, at: Int, typed: TypedPiece) -> Bool {
  depth = expansion(counted, at).unfinished.size
  counted.script.pieces.get(at) == typed.piece
    and stands_for(typed.count, digits_at(counted, at))
    and typed.depth == min(depth, depth_after(depth, typed.piece))
}

// The text starts with these pieces, and `rest` has the others.
pub spec fn is_partway(counted: Counted, pieces: [Piece], rest: [u8]) -> Bool {
  counted.is_valid()
    and 1 <= pieces.size <= counted.size()
    and pieces == counted.script.pieces[..pieces.size]
    and rest == typed_from(counted, pieces.size)
}

pub spec fn Parser.is_reading(self, counted: Counted, rest: [u8]) -> Bool {
  @has_root == counted.script.has_root and is_partway(counted, @pieces, rest)
}

// The parser is partway through the text, and hasn't come to a count.
pub spec fn Parser.is_before_counts(self, counted: Counted, rest: [u8]) -> Bool {
  @is_reading(counted, rest) and has_no_counts(counted, @pieces.size)
}
