// The ways in which a node's links may be rearranged.

import ./rotations { least_rotation }

// A list's order is fixed. A bag may be put in any order. A ring may be rotated, but not flipped.
pub type Arrangement = list | bag | ring

// Of the orders that the arrangement allows, returns the one whose ranks come first in dictionary
// order.
pub fn arranged(links: [Int], arrangement: Arrangement, rank_of: pure fn(Int) -> Int) -> List<Int> {
  var ordered = copy links
  if links.size < 2 { return ordered }
  match arrangement {
    :list => {}
    :bag => ordered.sort_by_int(link => rank_of(link))
    :ring => ordered.rotate_left(least_rotation(links.map(link => rank_of(link))).start)
  }

  ordered
}
