// Reads counts, such as the one in `k{4*bolt}`, and writes out the copies that they stand for.

part proofs/counts

import ./arrangements { Arrangement }
import ./notation { Piece, are_spaced, closer, past_blanks, read_head, skip_mark, write_piece }
import ./refusals { Problem }

// A count's digits, and all of the text from its `*` on.
pub data Count { digits: Str, from_star: Str }

const digit_bytes = ascii_set("0123456789")

// Returns the count that a text starts with. Digits with no `*` after them are a label.
pub fn count_at(text: Str) -> Count? {
  claim (result is none) == (count_digits(text).size == 0)
  claim if result is some(count) {
    count.digits.bytes == count_digits(text)
      and count.from_star.bytes == past_blanks(text.bytes[count.digits.size..])
      and count.from_star.get(0) == '*'
  }

  if text.get(0) is not some('1'..='9') { return none }
  size = text.bytes.skip(0, digit_bytes)
  var rest = text[size..]
  notation.skip_blanks(edit rest)
  if rest.get(0) == '*' { Count { digits: text[..size], from_star: rest } } else { none }
}

// Moves past a count, its `*` and the blanks that follow, if `rest` starts with one.
pub fn read_count(edit rest: Str) -> Count? {
  claim rest.bytes == past_count(old rest) and has_digits(result, count_digits(old rest))
  claim rest.size <= old rest.size
  claim if result is some(count) { count.from_star.size <= old rest.size }

  count = try count_at(rest)
  rest = count.from_star[1..]
  notation.skip_blanks(edit rest)
  count
}

// Returns a valid text with its copies written out, and no counts. A few characters can ask for
// more memory than there is, so this fails before it adds copies that weigh over `max_copies`.
pub fn write_out(edit rest: Str, max_copies: Size) -> Text fails Problem {
  claim never panics
  claim terminates
  claim rest.size <= old rest.size
  claim every counted: Counted {
    if counted.is_spelled(old rest) {
      succeeds == (counted.added_weight(counted.size()) <= max_copies)
        and if succeeds {
          result.bytes == notation.text_bytes(counted.script.has_root, counted.written_out().pieces)
        }
    }
  }

  prove every counted: Counted {
    if counted.is_spelled(rest) { starts_plainly(counted, rest) }
  } by {
    copies.piece_comes_next(counted, 0)
  }

  notation.skip_blanks(edit rest)
  var out = Output { bytes: if skip_mark(edit rest, '~') { ['~'] } else { [] }, room: max_copies }
  prove every counted: Counted {
    if counted.is_spelled(old rest) { has_written(counted, 0, rest, out, max_copies) }
  } by {
    // This spares importers a long search.
    start_is_written(counted, max_copies, out)
  }

  spec var done = 0
  while not rest.is_empty() {
    decreases rest.size
    invariant out.is_in_range() and out.has_counts_within(old rest.size)
    invariant every counted: Counted {
      if counted.is_spelled(old rest) { has_written(counted, done, rest, out, max_copies) }
    }

    prove every counted: Counted {
      if counted.is_spelled(old rest) { goes_on(counted, done, rest) }
    } by {
      copies.piece_comes_next(counted, done)
    }

    count = read_count(edit rest)
    piece = read_any_piece(edit rest)
    spec before = out
    out.add(count, piece)
    spec between = out
    refused = if ends_node(piece) { out.finish_node() } else { none }
    prove every counted: Counted {
      if counted.is_spelled(old rest) {
        if refused is none {
          has_written(counted, done + 1, rest, out, max_copies)
        } else {
          counted.added_weight(counted.size()) > max_copies
        }
      }
    } by {
      step_is_written(counted, done, max_copies, before, between, out, count, refused)
    }

    if refused is some(too_many) {
      rest = too_many.from_star
      fail :too_many_copies
    }

    spec done += 1
  }

  prove every counted: Counted {
    if counted.is_spelled(old rest) { done == counted.size() }
  } by {
    // If a piece were left, the text wouldn't have ended.
    if done < counted.size() { copies.piece_comes_next(counted, done) }
  }

  out.bytes.into_text() else panic("only whole pieces are written and copied")
}

// `weight` is that of all the nodes in `bytes`, and `room` is how much more copies may add to it.
//
// The bytes aren't a Text, since JavaScript copies all of a growing Text to read its end.
type Output {
  bytes: List<u8>,
  last_piece: Piece? = none,
  unfinished: List<Unfinished> = [],
  weight: Int = 0,
  room: Int,
}

// A node that hasn't ended yet, with the size and the weight of the text before it.
data Unfinished { count: Count?, start: Int, weight_before: Int }

fn Output.add(edit self, count: Count?, piece: Piece) {
  from count

  proved require @is_in_range()
  claim never panics
  claim @is_in_range()
  claim has_added(old self, self, count, piece)

  if @last_piece is some(last) and are_spaced(last, piece) { @bytes.push(' ') }
  start = @bytes.size
  var spelling = ""
  write_piece(edit spelling, piece)
  @bytes.extend(spelling)
  if piece is :head(head) {
    @unfinished.push(Unfinished { count, start, weight_before: @weight })
    @weight += weight_of(head.label)
  }

  @last_piece = piece
}

// Adds the copies of the node that has just ended. Returns its count if there's no room for them.
fn Output.finish_node(edit self) -> Count? {
  proved require @is_in_range()
  claim never panics
  claim terminates
  claim @is_in_range()
  claim has_finished(old self, self, result)

  node = try @unfinished.pop()
  count = try node.count
  times = count.digits.to_int() else return count

  // Without this, a deep chain of `1*` would take quadratic time.
  if times <= 1 { return none }
  weight = @weight - node.weight_before
  if times - 1 > @room / weight { return count }
  @weight += (times - 1) * weight
  @room -= (times - 1) * weight
  repeat_end(edit @bytes, node.start, times - 1)
  none
}

// Adds the bytes from `start` on again that many times, with a space before each.
fn repeat_end(edit bytes: List<u8>, start: Int, times: Int) {
  proved require 0 <= start < bytes.size and times >= 0
  proved require is_utf8(bytes) and bytes[start] < 0x80
  claim bytes == old bytes + ([' '] + (old bytes)[start..]).repeat(times)
  claim is_utf8(bytes)

  end = copy bytes[start..]
  for made in 0..times {
    invariant bytes == old bytes + ([' '] + end).repeat(made)

    bytes.push(' ')
    bytes.extend(end)
  }
}

// How many nodes one with this label counts as, since each copy holds its own label.
fn weight_of(label: Str) -> Int { 1 + label.size / 32 }

fn read_any_piece(edit rest: Str) -> Piece fails Problem {
  claim rest.size <= old rest.size
  claim if succeeds { rest.size < old rest.size }
  claim every piece: Piece {
    if notation.starts_with_piece(old rest, piece) {
      succeeds and result == piece and rest.bytes == notation.past_piece(old rest, piece)
    }
  }

  if skip_mark(edit rest, '^') { return :back }
  for arrangement in Arrangement.all {
    if skip_mark(edit rest, closer(arrangement)) { return :close(arrangement) }
  }

  :head(read_head(edit rest) else fail :no_label)
}

fn ends_node(piece: Piece) -> Bool {
  match piece {
    :head(head) => head.brackets is none
    :back => false
    :close(_) => true
  }
}

// The claims above are written in terms of these definitions.

// The digits of the count that a text starts with. They're empty if it doesn't start with one.
pub spec fn count_digits(text: [u8]) -> [u8] {
  size = text.skip(0, digit_bytes)
  if text.get(0) != '0' and past_blanks(text[size..]).get(0) == '*' { text[..size] } else { [] }
}

pub spec fn past_count(text: [u8]) -> [u8] {
  size = count_digits(text).size
  if size == 0 { text } else { past_blanks(past_blanks(text[size..])[1..]) }
}

spec fn has_digits(count: Count?, digits: [u8]) -> Bool {
  if count is some(given) {
    digits.size > 0 and given.digits.bytes == digits
  } else {
    digits.size == 0
  }
}
