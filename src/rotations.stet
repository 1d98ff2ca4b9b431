// Finds where to cut a ring so that it reads the same however it was rotated.

// `start` is where the least rotation first begins. `period` is the smallest turn that leaves the
// ring looking the same, which is its size if only a full turn does.
pub data LeastRotation { start: Int, period: Int }

// Finds the rotation that comes first in dictionary order, in linear time.
pub fn least_rotation(ring: [Int]) -> LeastRotation {
  require not ring.is_empty()

  // Two starts are compared at a time, and every other start before `rival` has been ruled out.
  var best = 0, rival = 1, matched = 0
  while rival < ring.size and matched < ring.size {
    ours = item_at(ring, best + matched)
    theirs = item_at(ring, rival + matched)
    if ours == theirs {
      matched += 1
      continue
    }

    // Each start in the loser's matched run loses to the same place in the winner's.
    if ours < theirs {
      rival += matched + 1
    } else {
      best = max(best + matched + 1, rival)
      rival = best + 1
    }

    matched = 0
  }

  LeastRotation { start: best, period: if rival < ring.size { rival - best } else { ring.size } }
}

// Reads a ring at an index that may be on its second lap.
fn item_at(ring: [Int], index: Int) -> Int {
  ring[if index < ring.size { index } else { index - ring.size }]
}
