// The ways in which a node's links may be rearranged.

import ./rotations { least_rotation }

// A list's order is fixed. A bag may be put in any order. A ring may be rotated, but not flipped.
pub type Arrangement = list | bag | ring

pub spec fn is_allowed_order(order: [Int], links: [Int], arrangement: Arrangement) -> Bool {
  match arrangement {
    :list => order == links
    :bag => is_permutation(order, links)
    :ring => any turn in 0..=links.size { order == links[turn..] + links[..turn] }
  }
}

// Of the orders that the arrangement allows, returns the one whose ranks come first in dictionary
// order.
pub fn arranged(links: [Int], arrangement: Arrangement, rank_of: pure fn(Int) -> Int) -> List<Int> {
  claim is_allowed_order(result, links, arrangement)

  var ordered = copy links
  if links.size < 2 { return ordered }
  match arrangement {
    :list => {}
    :bag => ordered.sort_by_int(link => rank_of(link))
    :ring => ordered.rotate_left(least_rotation(links.map(link => rank_of(link))).start)
  }

  ordered
}

// Given the ranks of links in their standard order, returns a class for each link. Two share a
// class exactly when an allowed rearrangement moves one to the other, and leaves the ranks as they
// were.
pub fn link_classes(ranks: [Int], arrangement: Arrangement) -> List<Int> {
  if ranks.is_empty() { return [] }
  match arrangement {
    :list => List.filled_by(ranks.size, slot => slot)
    :bag => copy ranks
    :ring => {
      period = least_rotation(ranks).period
      List.filled_by(ranks.size, slot => slot % period)
    }
  }
}
