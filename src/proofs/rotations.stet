// Lemmas for `least_rotation`.

part of rotations

// A start that none of the first `count` starts precedes.
spec fn least_among(ring: [Int], count: Int) -> Int {
  claim 0 <= result < max(count, 1)

  if count <= 1 { return 0 }
  earlier = least_among(ring, count - 1)
  if precedes(ring, count - 1, earlier) { count - 1 } else { earlier }
}

proof fn least_among_is_least(ring: [Int], count: Int) {
  claim every other in 0..count { not precedes(ring, other, least_among(ring, count)) }

  if count > 1 { least_among_is_least(ring, count - 1) }
}

proof fn shift_reads_on(ring: [Int], start: Int, shift: Int, k: Int) {
  require 0 <= start < ring.size, 0 <= shift < ring.size, 0 <= k < ring.size
  claim item(ring, wrapped(ring, start + shift), k) == item(ring, start, wrapped(ring, shift + k))
}

// A start that loses takes the starts in its matched run with it.
proof fn run_loses(ring: [Int], winner: Int, loser: Int, matched: Int) {
  require 0 <= winner < ring.size, 0 <= loser < ring.size, 0 <= matched < ring.size
  require wins_at(ring, winner, loser, matched)
  claim every start in loser..min(loser + matched + 1, ring.size) { not is_least(ring, start) }

  prove every start in loser..min(loser + matched + 1, ring.size) { not is_least(ring, start) } by {
    shift = start - loser

    // It loses to the start that's as far into the winner's run.
    prove wins_at(ring, wrapped(ring, winner + shift), start, matched - shift)
  }
}

// If two starts read the same, so do any two that are as far apart.
proof fn repeats_everywhere(ring: [Int], a: Int, b: Int, start: Int) {
  require 0 <= a < b < ring.size, agree(ring, a, b, ring.size), 0 <= start < ring.size
  claim agree(ring, start, wrapped(ring, start + b - a), ring.size)

  shift = if start >= a { start - a } else { start - a + ring.size }
  prove every k in 0..ring.size {
    item(ring, start, k) == item(ring, wrapped(ring, start + b - a), k)
  } by {
    shift_reads_on(ring, a, shift, k)
  }
}

proof fn same_is_least(ring: [Int], a: Int, b: Int) {
  require agree(ring, a, b, ring.size), is_least(ring, b)
  claim is_least(ring, a)
}

// When the search stops, stepping back from any least start by whole periods leads to `best`.
proof fn best_is_least(ring: [Int], best: Int, rival: Int, start: Int) {
  require 0 <= best < rival, rival >= ring.size or agree(ring, best, rival, ring.size)
  require every other in 0..min(rival, ring.size) { other == best or not is_least(ring, other) }
  require 0 <= start < ring.size, is_least(ring, start)
  decreases start
  claim best < ring.size and is_least(ring, best)

  if start >= rival {
    earlier = start - (rival - best)
    repeats_everywhere(ring, best, rival, earlier)
    best_is_least(ring, best, rival, earlier)
  }
}

proof fn unbeaten_starts_agree(ring: [Int], a: Int, b: Int, count: Int) {
  require not precedes(ring, a, b), not precedes(ring, b, a), 0 <= count <= ring.size
  decreases count
  claim agree(ring, a, b, count)

  if count > 0 { unbeaten_starts_agree(ring, a, b, count - 1) }
}

pub proof fn least_starts_read_alike(ring: [Int], start: Int) {
  require 0 <= start < ring.size, is_least(ring, start)
  claim turned(ring, start) == least_turned(ring)

  least = least_among(ring, ring.size)
  least_among_is_least(ring, ring.size)
  unbeaten_starts_agree(ring, start, least, ring.size)
}

proof fn turning_keeps_wins(ring: [Int], turn: Int, a: Int, b: Int) {
  require 0 <= turn <= ring.size, 0 <= a < ring.size, 0 <= b < ring.size
  require precedes(ring, wrapped(ring, turn + a), wrapped(ring, turn + b))
  claim precedes(turned(ring, turn), a, b)
}

pub proof fn turning_keeps_least(ring: [Int], turn: Int) {
  require 0 <= turn <= ring.size
  claim least_turned(turned(ring, turn)) == least_turned(ring)

  other = turned(ring, turn)
  if ring.size == 0 { return }
  least = least_among(other, ring.size)
  start = wrapped(ring, turn + least)
  least_among_is_least(other, ring.size)
  prove every rival in 0..ring.size { not precedes(ring, rival, start) } by {
    shifted = if rival >= turn { rival - turn } else { rival - turn + ring.size }
    turning_keeps_wins(ring, turn, shifted, least)
  }

  least_starts_read_alike(ring, start)
}

proof fn repeats_from_any_start(ring: [Int], start: Int, a: Int, b: Int) {
  require 0 <= start < ring.size, 0 <= a < b < ring.size
  claim reads_alike(ring, a, b) == repeats_after(ring, start, b - a)

  later = wrapped(ring, start + b - a)
  if reads_alike(ring, a, b) {
    repeats_everywhere(ring, a, b, start)
  } else if repeats_after(ring, start, b - a) {
    if start < later { repeats_everywhere(ring, start, later, a) }
  }
}

// Of the starts that read like this one, the first is its remainder by the period.
pub proof fn period_finds_first_alike(ring: [Int], start: Int, period: Int, slot: Int) {
  require 0 <= start < ring.size, 1 <= period <= ring.size, repeats_after(ring, start, period)
  require every turn in 1..period { not repeats_after(ring, start, turn) }
  require 0 <= slot < ring.size
  decreases slot
  claim reads_alike(ring, slot % period, slot)
    and every earlier in 0..slot % period { not reads_alike(ring, earlier, slot) }

  if slot < period {
    prove every earlier in 0..slot { not reads_alike(ring, earlier, slot) } by {
      repeats_from_any_start(ring, start, earlier, slot)
    }
  } else {
    period_finds_first_alike(ring, start, period, slot - period)
    repeats_from_any_start(ring, start, slot - period, slot)
  }
}

pub proof fn alike_starts_match(ring: [Int], a: Int, b: Int, k: Int) {
  require reads_alike(ring, a, b), 0 <= a < ring.size, 0 <= b < ring.size, 0 <= k < ring.size
  claim ring[wrapped(ring, a + k)] == ring[wrapped(ring, b + k)]
}
