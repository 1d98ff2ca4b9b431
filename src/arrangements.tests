fn tens(link: Int) -> Int { link / 10 }

test "a list stays as it is" { expect arranged([30, 10, 20], :list, tens) == [30, 10, 20] }

test "a bag is sorted by rank, and ties keep their order" {
  expect arranged([30, 12, 20, 11], :bag, tens) == [12, 11, 20, 30]
}

test "a ring is rotated to its least ranks, and isn't flipped" {
  expect arranged([20, 10, 30], :ring, tens) == [10, 30, 20]
  expect arranged([10, 20, 11], :ring, tens) == [11, 10, 20]
}

test "no links need no arranging" { expect arranged([], each(Arrangement.all), tens).is_empty() }
