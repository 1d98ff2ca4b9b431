// Lemmas about the standard order of ranks.

part of arrangements

spec fn is_ascending(ranks: [Int]) -> Bool { ranks.sorted((a, b) => a < b) }

spec fn ascending(ranks: [Int]) -> [Int] {
  claim is_permutation(result, ranks) and is_ascending(result)

  last = ranks.last() else return []
  others = ascending(ranks[..ranks.size - 1])
  at = others.find_where(other => other > last) else others.size
  others[..at] + [last] + others[at..]
}

proof fn sorted_is_standard(order: [Int], ranks: [Int]) {
  require is_permutation(order, ranks), is_ascending(order)
  claim order == standard_order(ranks, :bag)
}

proof fn least_is_standard(ranks: [Int], start: Int) {
  require 0 <= start < ranks.size, rotations.is_least(ranks, start)
  claim turned(ranks, start) == standard_order(ranks, :ring)

  rotations.least_starts_read_alike(ranks, start)
}

// Two lists have the same standard order exactly when one is an allowed order of the other.
pub proof fn standard_order_is_exact(a: [Int], b: [Int], arrangement: Arrangement) {
  claim (standard_order(a, arrangement) == standard_order(b, arrangement))
    == is_allowed_order(a, b, arrangement)

  standard = standard_order(a, arrangement)
  if standard == standard_order(b, arrangement) {
    pairings.allowed_order_reverses(standard, a, arrangement)
    pairings.allowed_orders_chain(a, standard, b, arrangement)
  } else if is_allowed_order(a, b, arrangement) {
    if arrangement is :bag {
      sorted_is_standard(standard, b)
    } else if arrangement is :ring {
      prove every turn in 0..=b.size { a != b[turn..] + b[..turn] } by {
        rotations.turning_keeps_least(b, turn)
      }
    }
  }
}

spec fn first_alike(ring: [Int], slot: Int) -> Int {
  claim if 0 <= slot < ring.size {
    0 <= result <= slot
      and reads_alike(ring, result, slot)
      and every earlier in 0..result { not reads_alike(ring, earlier, slot) }
  }

  range_list(0, slot).find_where(earlier => reads_alike(ring, earlier, slot)) else slot
}

pub proof fn classes_are_exact(ranks: [Int], arrangement: Arrangement, a: Int, b: Int) {
  require 0 <= a < ranks.size, 0 <= b < ranks.size
  claim (class_of(ranks, arrangement, a) == class_of(ranks, arrangement, b))
    == can_move(ranks, arrangement, a, b)

  if arrangement is :ring and reads_alike(ranks, a, b) {
    prove reads_alike(ranks, first_alike(ranks, a), b)
      and reads_alike(ranks, first_alike(ranks, b), a)
  }
}
