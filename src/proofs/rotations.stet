// Lemmas for `least_rotation`.

part of rotations

proof fn precedes_is_transitive(ring: [Int], a: Int, b: Int, c: Int) {
  require precedes(ring, a, b), precedes(ring, b, c)
  claim precedes(ring, a, c)

  prove every j in 0..ring.size {
    if wins_at(ring, a, b, j) { precedes(ring, a, c) }
  } by {
    prove every k in 0..ring.size {
      if wins_at(ring, b, c, k) { precedes(ring, a, c) }
    } by {
      prove wins_at(ring, a, c, min(j, k))
    }
  }
}

// A start that none of the first `count` starts precedes.
spec fn least_among(ring: [Int], count: Int) -> Int {
  claim 0 <= result < max(count, 1)

  if count <= 1 { return 0 }
  earlier = least_among(ring, count - 1)
  if precedes(ring, count - 1, earlier) { count - 1 } else { earlier }
}

proof fn least_among_is_least(ring: [Int], count: Int) {
  claim every other in 0..count { not precedes(ring, other, least_among(ring, count)) }

  if count > 1 {
    least_among_is_least(ring, count - 1)
    earlier = least_among(ring, count - 1)
    if precedes(ring, count - 1, earlier) {
      prove every other in 0..count - 1 { not precedes(ring, other, count - 1) } by {
        if precedes(ring, other, count - 1) {
          precedes_is_transitive(ring, other, count - 1, earlier)
        }
      }
    }
  }
}

proof fn shift_reads_on(ring: [Int], start: Int, shift: Int, k: Int) {
  require 0 <= start < ring.size, 0 <= shift < ring.size, 0 <= k < ring.size
  claim item(ring, wrapped(ring, start + shift), k) == item(ring, start, wrapped(ring, shift + k))
}

// A start that loses takes the starts in its matched run with it.
proof fn run_loses(ring: [Int], winner: Int, loser: Int, matched: Int) {
  require 0 <= winner < ring.size, 0 <= loser < ring.size, 0 <= matched < ring.size
  require wins_at(ring, winner, loser, matched)
  claim every start in loser..min(loser + matched + 1, ring.size) { not is_least(ring, start) }

  prove every start in loser..min(loser + matched + 1, ring.size) { not is_least(ring, start) } by {
    shift = start - loser
    better = wrapped(ring, winner + shift)
    prove every k in 0..matched - shift { item(ring, better, k) == item(ring, start, k) } by {
      shift_reads_on(ring, winner, shift, k)
      shift_reads_on(ring, loser, shift, k)
      prove item(ring, winner, shift + k) == item(ring, loser, shift + k)
    }

    shift_reads_on(ring, winner, shift, matched - shift)
    shift_reads_on(ring, loser, shift, matched - shift)
    prove wins_at(ring, better, start, matched - shift)
    prove precedes(ring, better, start)
  }
}

// If two starts read the same, so do any two that are as far apart.
proof fn repeats_everywhere(ring: [Int], a: Int, b: Int, start: Int) {
  require 0 <= a < b < ring.size, agree(ring, a, b, ring.size), 0 <= start < ring.size
  claim agree(ring, start, wrapped(ring, start + b - a), ring.size)

  shift = if start >= a { start - a } else { start - a + ring.size }
  prove wrapped(ring, a + shift) == start
    and wrapped(ring, b + shift) == wrapped(ring, start + b - a)
  prove every k in 0..ring.size {
    item(ring, start, k) == item(ring, wrapped(ring, start + b - a), k)
  } by {
    shift_reads_on(ring, a, shift, k)
    shift_reads_on(ring, b, shift, k)
    prove item(ring, a, wrapped(ring, shift + k)) == item(ring, b, wrapped(ring, shift + k))
  }
}

proof fn same_is_least(ring: [Int], a: Int, b: Int) {
  require agree(ring, a, b, ring.size), is_least(ring, b)
  claim is_least(ring, a)

  prove every other in 0..ring.size { not precedes(ring, other, a) } by {
    prove every k in 0..ring.size { not wins_at(ring, other, a, k) } by {
      prove not precedes(ring, other, b)
      prove not wins_at(ring, other, b, k)
    }
  }
}

// When the search stops, stepping back from any least start by whole periods leads to `best`.
proof fn best_is_least(ring: [Int], best: Int, rival: Int, start: Int) {
  require 0 <= best < rival, rival >= ring.size or agree(ring, best, rival, ring.size)
  require every other in 0..min(rival, ring.size) { other == best or not is_least(ring, other) }
  require 0 <= start < ring.size, is_least(ring, start)
  decreases start
  claim best < ring.size and is_least(ring, best)

  if start >= rival {
    earlier = start - (rival - best)
    repeats_everywhere(ring, best, rival, earlier)
    same_is_least(ring, earlier, start)
    best_is_least(ring, best, rival, earlier)
  }
}
