// Lemmas for `least_rotation`.

part of rotations

// A start that none of the first `count` starts precedes.
spec fn least_among(ring: [Int], count: Int) -> Int {
  claim 0 <= result < max(count, 1)

  if count <= 1 { return 0 }
  earlier = least_among(ring, count - 1)
  if precedes(ring, count - 1, earlier) { count - 1 } else { earlier }
}

proof fn least_among_is_least(ring: [Int], count: Int) {
  claim every other in 0..count { not precedes(ring, other, least_among(ring, count)) }

  if count > 1 { least_among_is_least(ring, count - 1) }
}

proof fn shift_reads_on(ring: [Int], start: Int, shift: Int, k: Int) {
  require 0 <= start < ring.size, 0 <= shift < ring.size, 0 <= k < ring.size
  claim item(ring, wrapped(ring, start + shift), k) == item(ring, start, wrapped(ring, shift + k))
}

// A start that loses takes the starts in its matched run with it.
proof fn run_loses(ring: [Int], winner: Int, loser: Int, matched: Int) {
  require 0 <= winner < ring.size, 0 <= loser < ring.size, 0 <= matched < ring.size
  require wins_at(ring, winner, loser, matched)
  claim every start in loser..min(loser + matched + 1, ring.size) { not is_least(ring, start) }

  prove every start in loser..min(loser + matched + 1, ring.size) { not is_least(ring, start) } by {
    shift = start - loser
    shift_reads_on(ring, winner, shift, matched - shift)

    // It loses to the start that's as far into the winner's run.
    prove wins_at(ring, wrapped(ring, winner + shift), start, matched - shift)
  }
}

// If two starts read the same, so do any two that are as far apart.
proof fn repeats_everywhere(ring: [Int], a: Int, b: Int, start: Int) {
  require 0 <= a < b < ring.size, agree(ring, a, b, ring.size), 0 <= start < ring.size
  claim agree(ring, start, wrapped(ring, start + b - a), ring.size)

  shift = if start >= a { start - a } else { start - a + ring.size }
  prove every k in 0..ring.size {
    item(ring, start, k) == item(ring, wrapped(ring, start + b - a), k)
  } by {
    shift_reads_on(ring, a, shift, k)
  }
}

proof fn same_is_least(ring: [Int], a: Int, b: Int) {
  require agree(ring, a, b, ring.size), is_least(ring, b)
  claim is_least(ring, a)
}

// When the search stops, stepping back from any least start by whole periods leads to `best`.
proof fn best_is_least(ring: [Int], best: Int, rival: Int, start: Int) {
  require 0 <= best < rival, rival >= ring.size or agree(ring, best, rival, ring.size)
  require every other in 0..min(rival, ring.size) { other == best or not is_least(ring, other) }
  require 0 <= start < ring.size, is_least(ring, start)
  decreases start
  claim best < ring.size and is_least(ring, best)

  if start >= rival {
    earlier = start - (rival - best)
    repeats_everywhere(ring, best, rival, earlier)
    best_is_least(ring, best, rival, earlier)
  }
}
