// Tries how copies are weighed against `max_copies`, with small limits or huge counts.
// test/most_copies.stet tries the edge of the default limit, in each build.

import canontree { InvalidText, read }

import ./helpers { refusal, too_many_at }

test "counts that would exhaust memory are refused" {
  for digits in ["10000002", "9223372036854775807", "9223372036854775808", "9".repeat(500)] {
    expect refusal("k\{{digits}*a}") == too_many_at(3 + digits.size)
  }

  expect refusal(`k{1000*a{1000*b{1000*c{1000*d}}}}`) == too_many_at(21)
  expect refusal(`k{4294967296*a{4294967296*b}}`) == too_many_at(26)
  expect refusal(`k{1000000*` + "a".repeat(1_000_000) + `}`) == too_many_at(10)
}

test "max_copies is how many nodes the counts may add in all" {
  (text, added, column) = each(
    (`k{5*a}`, 4, 4),
    (`k{3*a b 3*c}`, 4, 10),
    (`~k{2*a[3*b ^] 1*c}`, 6, 5),
    ("k\{3*{"a".repeat(31)}}", 2, 4),
    ("k\{3*{"a".repeat(32)}}", 4, 4),
  )
  expect read(text, max_copies: added) == read(text)
  expect read(text, max_copies: added - 1) fails InvalidText { line: 1, .. }
  _ = read(text, max_copies: added - 1) catch problem { expect "{problem}" == too_many_at(column) }
}

test "a copy is weighed by its label's bytes, and not by its characters or its spelling" {
  (spelling, weight) = each(("é".repeat(16), 4), (`\x00`.repeat(31), 2))
  text = `k{3*"` + spelling + `"}`
  expect read(text, max_copies: weight).nodes.size == 4
  expect read(text, max_copies: weight - 1) fails InvalidText { line: 1, column: 4, .. }
}

test "the count that goes over the limit is found in the order that their nodes end" {
  text = [`k{`, `"é" 2*a{3*b}`, `4*c}`].join("\n")
  expect read(text, max_copies: 1) fails InvalidText { line: 2, column: 10, .. }
  expect read(text, max_copies: 5) fails InvalidText { line: 2, column: 6, .. }
  expect read(text, max_copies: 8) fails InvalidText { line: 3, column: 2, .. }
  expect read(text, max_copies: 9).nodes.size == 14
}

test "nodes that are typed out have no limit" {
  expect read(`k{a a 1*b[c c]}`, max_copies: 0) == read(`k{a a b[c c]}`, max_copies: 0)
}

test "a text that isn't valid is refused for that, however large its counts" {
  expect refusal(`k{99999999999999999999*a ,}`) == `line 1, column 26: expected a link or }`
  expect refusal(`k{99999999999*a`) == `line 1, column 16: expected a link or }`
}

test "a text that stops short is refused without the copies that its limit allows" {
  expect read(`k{1000000000000*a`, max_copies: 1_000_000_000_000) fails InvalidText {
    message: `expected a link or }`,
    line: 1,
    column: 18,
  }
}
