// The ways in which a node's links may be rearranged.

part proofs/arrangements

import ./rotations { LeastRotation, least_rotation, least_turned, reads_alike, turned }
import ./specs/pairings

// A list's order is fixed. A bag may be put in any order. A ring may be rotated, but not flipped.
pub type Arrangement = list | bag | ring

pub spec fn is_allowed_order(order: [Int], links: [Int], arrangement: Arrangement) -> Bool {
  match arrangement {
    :list => order == links
    :bag => is_permutation(order, links)
    :ring => any turn in 0..=links.size { order == links[turn..] + links[..turn] }
  }
}

// The order that stands for all the allowed orders of some ranks.
pub spec fn standard_order(ranks: [Int], arrangement: Arrangement) -> [Int] {
  opaque

  match arrangement {
    :list => ranks
    :bag => ascending(ranks)
    :ring => least_turned(ranks)
  }
}

// Of the orders that the arrangement allows, returns the one whose ranks come first in dictionary
// order.
pub fn arranged(links: [Int], arrangement: Arrangement, rank_of: pure fn(Int) -> Int) -> List<Int> {
  claim is_allowed_order(result, links, arrangement)
  claim result.map(rank_of) == standard_order(links.map(rank_of), arrangement)

  var ordered = copy links
  if links.size < 2 { return ordered }
  match arrangement {
    :list => {}
    :bag => ordered.sort_by_int(link => rank_of(link))
    :ring => {
      ranks = links.map(link => rank_of(link))
      start = least_rotation(ranks).start
      ordered.rotate_left(start)
      proof least_is_standard(ranks, start)
    }
  }

  ordered
}

// Given the ranks of links in their standard order, returns a class for each link. Two share a
// class exactly when an allowed rearrangement moves one to the other, and leaves the ranks as they
// were.
pub fn link_classes(ranks: [Int], arrangement: Arrangement) -> List<Int> {
  claim result.size == ranks.size
    and every slot, class in result { class == class_of(ranks, arrangement, slot) }
  claim every a in 0..ranks.size {
    every b in 0..ranks.size {
      (result[a] == result[b]) == can_move(ranks, arrangement, a, b)
    }
  } by {
    classes_are_exact(ranks, arrangement, a, b)
  }

  if ranks.is_empty() { return [] }
  match arrangement {
    :list => List.filled_by(ranks.size, slot => slot)
    :bag => copy ranks
    :ring => {
      LeastRotation { start, period } = least_rotation(ranks)
      prove every slot in 0..ranks.size { first_alike(ranks, slot) == slot % period } by {
        rotations.period_finds_first_alike(ranks, start, period, slot)
      }

      List.filled_by(ranks.size, slot => slot % period)
    }
  }
}

pub spec fn can_move(ranks: [Int], arrangement: Arrangement, from: Int, to: Int) -> Bool {
  0 <= from < ranks.size and 0 <= to < ranks.size and match arrangement {
    :list => from == to
    :bag => ranks[from] == ranks[to]
    :ring => reads_alike(ranks, from, to)
  }
}

pub spec fn class_of(ranks: [Int], arrangement: Arrangement, slot: Int) -> Int {
  opaque

  match arrangement {
    :list => slot
    :bag => ranks.get(slot) else 0
    :ring => first_alike(ranks, slot)
  }
}
