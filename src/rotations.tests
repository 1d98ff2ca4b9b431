fn slow_least_rotation(ring: [Int]) -> LeastRotation {
  rotations = List.filled_by(ring.size, turn => copy ring[turn..] + copy ring[..turn])
  start = rotations.find(rotations.sorted()[0]) else panic("it came from this list")
  LeastRotation { start, period: ring.size / rotations.count(rotation => rotation == ring) }
}

test least_rotation {
  [7]                => LeastRotation { start: 0, period: 1 }
  [4, 4, 4]          => LeastRotation { start: 0, period: 1 }
  [2, 1, 2, 1]       => LeastRotation { start: 1, period: 2 }
  [1, 2, 1, 1, 2, 1] => LeastRotation { start: 2, period: 3 }
  [1, 2, 1, 2, 1]    => LeastRotation { start: 4, period: 5 }
}

test "every ring of up to eight items, of three kinds, agrees with trying each rotation" {
  size = each(1..=8)
  for digits in 0..3.pow(size) {
    ring = List.filled_by(size, place => digits / 3.pow(place) % 3)
    expect least_rotation(ring) == slow_least_rotation(ring)
  }
}
