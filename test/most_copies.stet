// Tries the edge of the default limit on copies: as many as it allows have to fit in memory, and
// one more is refused. test/most_copies.sh runs this as JavaScript and as Wasm, where memory runs
// out sooner.

import canontree

import ../tests/helpers { form_of, too_many_at }
import ./checks { check, time_limit, timed }

// Says how many nodes the text gives, or else why it's refused.
fn answer_to(text: Str) -> Text {
  tree = canontree.read(text) catch problem { return "{problem}" }
  "{tree.nodes.size} nodes"
}

fn expect_answer(text: Str, expected: Str) {
  (answer, _) = timed(text, time_limit, () => answer_to(text))
  check("{text} gives {answer}", answer == expected)
}

fn quoted(spelling: Str, times: Int) -> Text { `"` + spelling.repeat(times) + `"` }

// Lowers a node's count until it's no longer refused, so this comes within a tenth of the limit,
// whatever that is. The node has `size` nodes in it.
fn expect_most_copies_fit(start: Str, node: Str, size: Int) {
  // Keep a call of `form` in this program. checks.stet says why.
  check("two of {node}", form_of("{start}[2*{node}]") == form_of("{start}[{node} {node}]"))

  var count = 1 << 40
  loop {
    check("some copies of {node} are allowed", count > 1)
    text = "{start}[{count}*{node}]"
    answer = answer_to(text)
    if answer == "{1 + count * size} nodes" { return }
    check("{text} gives {answer}", answer == too_many_at(text.size - node.size - 1))
    count = count * 9 / 10
  }
}

// A label of 31 bytes is the longest that weighs no more than a short one, and escapes make the
// longest text of it.
fn try_shapes() {
  for label in ["a", quoted("é", 15), quoted(`\x00`, 31), "a".repeat(100_000)] {
    expect_most_copies_fit("k", label, 1)
    expect_most_copies_fit("~k", "{label}(".repeat(50) + "^)".repeat(50), 50)
  }

  expect_most_copies_fit("k", quoted(`\"`, 10_000), 1)
  expect_most_copies_fit("~k", "a[2*".repeat(9) + "a" + "]".repeat(9), 1023)
}

fn main() {
  try_shapes()
  expect_answer("k\{10000001*{quoted(`\x00`, 31)}}", too_many_at(11))
  expect_answer("k\{1000001*{quoted(`\x00`, 31)}}", "1000002 nodes")
  expect_answer(`k{1000001*a}`, "1000002 nodes")
  expect_answer(`k{1000*a{999*b}}`, "1000001 nodes")
  expect_answer(`k{1000002*a}`, too_many_at(10))
  expect_answer(`k{1000*a{1000*b}}`, too_many_at(7))
  expect_answer("~k[1000002*a]", too_many_at(11))
  expect_answer(`k{2*b 1000000*a}`, "1000003 nodes")
  expect_answer(`k{2*b 1000001*a}`, too_many_at(14))
  expect_answer(`k{2*b 1000001*a`, `line 1, column 16: expected a link or }`)

  raised = "a limit of one more"
  (size, _) = timed(raised, time_limit, () => canontree.read(`k{1000002*a}`, 1_000_001).nodes.size)
  check(raised, size == 1_000_003)
}
