// Says how far apart the nodes of a tree with no root are, and which are its centers. Only proofs
// use this.

part proofs/distances, proofs/centers

import ../proofs/walks { is_breadth_first }
import ./shapes { Shape }

// No other node reaches the whole tree in fewer steps.
pub spec fn is_center(links: [List<Int>], node: Int) -> Bool {
  opaque

  every other in 0..links.size {
    every steps: Int {
      if reaches_all(links, other, steps) { reaches_all(links, node, steps) }
    }
  }
}

pub spec fn reaches_all(links: [List<Int>], from: Int, steps: Int) -> Bool {
  every to in 0..links.size { is_within(links, from, to, steps) }
}

// Following at most this many links leads from one node to the other.
pub spec fn is_within(links: [List<Int>], from: Int, to: Int, steps: Int) -> Bool {
  opaque

  decreases max(steps, 0)

  if steps <= 0 or from == to { return steps >= 0 and from == to }
  any link in links.get(from) else [] { is_within(links, link, to, steps - 1) }
}
