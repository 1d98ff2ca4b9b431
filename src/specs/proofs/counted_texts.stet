// Shows that no count or piece of a text runs into the next, and what its copies add.

part of counted_texts

import ../../parsing { count_digits, past_count }

// The text has a count with these digits, or none if they're empty, and then the piece.
pub spec fn comes_next(text: [u8], digits: [u8], piece: Piece, after: [u8]) -> Bool {
  body = past_count(text)
  text.size > 0
    and past_blanks(text) == text
    and count_digits(text) == digits
    and count_digits(body).size == 0
    and starts_with_piece(body, piece)
    and past_piece(body, piece) == after
    and (piece is not :head(_) or (body.size > 0 and starts_label(body[0])))
}

proof fn piece_starts_plainly(counted: Counted, at: Int) {
  require 0 <= at < counted.size(), has_valid_count(counted, at)

  text = typed_from(counted, at)
  claim text.size > 0 and past_blanks(text) == text and match counted.script.pieces[at] {
    :head(_) => starts_label(text[0])
    :back => text[0] == '^'
    :close(arrangement) => text[0] == closer(arrangement)
  }
}

pub proof fn piece_comes_next(counted: Counted, at: Int) {
  require 0 <= at < counted.size(), counted.is_valid()

  piece = counted.script.pieces[at]
  after = typed_from(counted, at + 1)
  claim comes_next(typed_from(counted, at), digits_at(counted, at), piece, after)

  piece_starts_plainly(counted, at)
  if at + 1 < counted.size() { piece_starts_plainly(counted, at + 1) }
  body = piece_bytes(piece) + gap_after(counted.script.pieces, at) + after
  prove starts_with_piece(body, piece) and past_piece(body, piece) == after
  prove count_digits(body).size == 0
  prove count_digits(typed_from(counted, at)) == digits_at(counted, at)
  prove past_count(typed_from(counted, at)) == body
}

pub proof fn plain_text_is_spelled(script: Script, at: Int) {
  decreases script.pieces.size - at
  claim typed_from(uncounted(script), at) == notation.bytes_from(script.pieces, at)

  if 0 <= at < script.pieces.size { plain_text_is_spelled(script, at + 1) }
}

pub proof fn uncounted_text_stays(counted: Counted, size: Int) {
  require 0 <= size <= counted.size(), has_no_counts(counted, size)
  decreases size
  claim expansion(counted, size).pieces == counted.script.pieces[..size]
  claim every node in expansion(counted, size).unfinished { node.digits.size == 0 }

  if size > 0 { uncounted_text_stays(counted, size - 1) }
}

pub proof fn unfinished_are_open(counted: Counted, size: Int) {
  require 0 <= size <= counted.size()
  decreases size
  claim if drafts.drafted(counted.script.has_root, counted.script.pieces[..size]) is some(draft) {
    expansion(counted, size).unfinished.size == draft.open.size
  }

  if size > 0 { unfinished_are_open(counted, size - 1) }
}

proof fn copies_weigh(pieces: [Piece], node: [Piece], count: Int) {
  require count >= 0
  decreases count
  claim total_weight(pieces + node.repeat(count))
    == total_weight(pieces) + count * total_weight(node)

  if count > 0 { copies_weigh(pieces, node, count - 1) }
}

pub proof fn copies_add_weight(whole: Expansion) {
  added = total_weight(whole.with_copies().pieces) - total_weight(whole.pieces)
  claim added >= 0
  claim if whole.unfinished.last() is some(node)
      and whole.pieces.get(node.start) is some(:head(_)) {
    weight = total_weight(whole.pieces) - total_weight(whole.pieces[..node.start])
    weight >= 1 and added == copy_count(node.digits) * weight
  }

  node = whole.unfinished.last() else return
  start = node.start.clamp(0, whole.pieces.size)
  copies_weigh(whole.pieces, whole.pieces[start..], copy_count(node.digits))
}

// A piece adds the weight of the copies that follow it, if it's the last of its node.
pub proof fn piece_adds_copies(counted: Counted, at: Int) {
  require 0 <= at < counted.size()

  piece = counted.script.pieces[at]
  longer = expansion(counted, at).with_piece(digits_at(counted, at), piece)
  claim counted.added_weight(at + 1) - counted.added_weight(at)
    == total_weight(expansion(counted, at + 1).pieces) - total_weight(longer.pieces)
}

pub proof fn added_weight_grows(counted: Counted, from: Int, to: Int) {
  require 0 <= from <= to <= counted.size()
  decreases to
  claim counted.added_weight(from) <= counted.added_weight(to)

  if from == to { return }
  added_weight_grows(counted, from, to - 1)

  // These spare importers a long search.
  piece_adds_copies(counted, to - 1)
  copies_add_weight(
    expansion(counted, to - 1).with_piece(digits_at(counted, to - 1), counted.script.pieces[to - 1])
  )
}

// The definitions mean what they should for one text, so the claims that use them aren't empty.
pub proof fn example_is_written_out() {
  bag = Piece.head(notation.Head { label: "k", brackets: :bag })
  leaf = Piece.head(notation.Head { label: "a", brackets: none })
  script = Script { has_root: true, pieces: [bag, leaf, :close(:bag)] }
  counted = Counted { script, counts: [[], ['2']] }
  claim counted.is_spelled(`k{2*a}`) and counted.written_out().is_spelled(`k{a a}`)
  claim counted.added_weight(3) == 1

  prove expansion(counted, 3).pieces == [bag, leaf, leaf, :close(:bag)]
  prove notation.bytes_from([bag, leaf, leaf, :close(:bag)], 0) == `k{a a}`.bytes
}
