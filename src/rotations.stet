// Finds where to cut a ring so that it reads the same however it was rotated.

part proofs/rotations

// `start` is where the least rotation first begins. `period` is the smallest turn that leaves the
// ring looking the same, which is its size if only a full turn does.
pub data LeastRotation { start: Int, period: Int }

// Finds the rotation that comes first in dictionary order, in linear time.
pub fn least_rotation(ring: [Int]) -> LeastRotation {
  require not ring.is_empty()
  claim 0 <= result.start < ring.size and is_least(ring, result.start)
  claim every earlier in 0..result.start { not is_least(ring, earlier) }
  claim 1 <= result.period <= ring.size and repeats_after(ring, result.start, result.period)
  claim every turn in 1..result.period { not repeats_after(ring, result.start, turn) }

  var best = 0, rival = 1, matched = 0
  while rival < ring.size and matched < ring.size {
    // Two starts are compared at a time, and they read the same so far.
    invariant 0 <= best < rival and 0 <= matched <= ring.size and agree(ring, best, rival, matched)

    // Every other start before `rival` has been ruled out.
    invariant every other in 0..min(rival, ring.size) { other == best or not is_least(ring, other) }

    ours = item_at(ring, best + matched)
    theirs = item_at(ring, rival + matched)
    if ours == theirs {
      matched += 1
      continue
    }

    // Each start in the loser's matched run loses to the same place in the winner's.
    if ours < theirs {
      proof run_loses(ring, best, rival, matched)
      rival += matched + 1
    } else {
      proof run_loses(ring, rival, best, matched)
      best = max(best + matched + 1, rival)
      rival = best + 1
    }

    matched = 0
  }

  proof least_among_is_least(ring, ring.size)
  proof best_is_least(ring, best, rival, least_among(ring, ring.size))
  prove every other in 0..ring.size {
    if agree(ring, best, other, ring.size) { is_least(ring, other) }
  } by {
    same_is_least(ring, other, best)
  }

  LeastRotation { start: best, period: if rival < ring.size { rival - best } else { ring.size } }
}

// Reads a ring at an index that may be on its second lap.
fn item_at(ring: [Int], index: Int) -> Int {
  ring[if index < ring.size { index } else { index - ring.size }]
}

// The claims above are written in terms of these definitions. A rotation is named by its start.

pub spec fn turned(ring: [Int], turn: Int) -> [Int] {
  if 0 <= turn <= ring.size { ring[turn..] + ring[..turn] } else { ring }
}

// The least rotation itself, which is the same wherever the ring was cut.
pub spec fn least_turned(ring: [Int]) -> [Int] {
  opaque

  turned(ring, least_among(ring, ring.size))
}

// The ring reads the same all the way around from either start.
pub spec fn reads_alike(ring: [Int], a: Int, b: Int) -> Bool { agree(ring, a, b, ring.size) }

pub spec fn is_least(ring: [Int], start: Int) -> Bool {
  every other in 0..ring.size { not precedes(ring, other, start) }
}

spec fn repeats_after(ring: [Int], start: Int, turn: Int) -> Bool {
  agree(ring, start, wrapped(ring, start + turn), ring.size)
}

spec fn precedes(ring: [Int], a: Int, b: Int) -> Bool {
  any k in 0..ring.size { wins_at(ring, a, b, k) }
}

spec fn wins_at(ring: [Int], a: Int, b: Int, k: Int) -> Bool {
  agree(ring, a, b, k) and item(ring, a, k) < item(ring, b, k)
}

spec fn agree(ring: [Int], a: Int, b: Int, count: Int) -> Bool {
  every k in 0..count { item(ring, a, k) == item(ring, b, k) }
}

spec fn item(ring: [Int], start: Int, k: Int) -> Int { ring.get(wrapped(ring, start + k)) else 0 }

spec fn wrapped(ring: [Int], index: Int) -> Int {
  if index < ring.size { index } else { index - ring.size }
}
