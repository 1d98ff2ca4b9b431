// Reads and writes texts of a million nodes, and prints how long that took. Recursion would
// overflow the stack here, and quadratic work would exceed the time limit. The counts here are for
// their speed, and most_copies.stet tries the edge of the default limit.

import canontree

import ../tests/helpers { refusal }
import ./checks { check, time_limit, timed }

const size = 1_000_000

fn expect_gives(sample: Str, text: Str, expected: Str) {
  (tree, reading) = timed(sample, time_limit, () => canontree.read(text))

  // The labels stay as they are. This only tries `map_labels` at size too.
  form = canontree.form(tree.map_labels(label => copy label))
  (written, writing) = timed(sample, time_limit, () => canontree.write(form))
  check(sample, written == expected)
  Console.print("{sample}: read {reading.ms()} ms, write {writing.ms()} ms")
}

fn expect_gives_itself(sample: Str, text: Str) { expect_gives(sample, text, text) }

fn expect_refused(sample: Str, text: Str, line: Int, column: Int) {
  (words, elapsed) = timed(sample, time_limit, () => refusal(text))
  check(sample, words.starts_with("line {line}, column {column}: "))
  Console.print("{sample}: refused in {elapsed.ms()} ms")
}

fn expect_nodes(sample: Str, text: Str, max_copies: Size, count: Int) {
  (size_read, elapsed) =
    timed(sample, time_limit, () => canontree.read(text, max_copies).nodes.size)
  check(sample, size_read == count)
  Console.print("{sample}: read {elapsed.ms()} ms")
}

// A chain of `count` nodes, each labeled `a`, and each but the last with this opening and closing.
fn chain(count: Int, opening: Str, closing: Str) -> Text {
  opening.repeat(count - 1) + "a" + closing.repeat(count - 1)
}

fn main() {
  for count in [300_000, size] {
    expect_gives_itself("chain of {count}", chain(count, "a[", "]"))
  }

  // This is read from one end, and written from the middle.
  expect_gives(
    "chain with no root",
    "~a[" + chain(size, "a[", "^]") + "]",
    "~a[{chain(size / 2, "a[", " ^]")} {chain(size / 2, "a[", "]")}]",
  )

  expect_gives(
    "bag",
    `k{` + "b a\n".repeat(size / 2) + `}`,
    `k{` + "a ".repeat(size / 2) + "b ".repeat(size / 2 - 1) + `b}`,
  )
  expect_gives("ring", "r(b" + " a".repeat(size) + ")", "r(" + "a ".repeat(size) + "b)")
  expect_gives_itself("wide list with a late ^", "~a[b[" + "c ".repeat(size) + "^] d[e]]")
  expect_gives_itself("quoted labels", "a[" + `"é \x0a" `.repeat(size) + "b]")
  expect_gives_itself("long label", `"` + `é\"\\\x00`.repeat(size) + `"`)
  expect_refused("unclosed chain", "a[".repeat(size), 1, 2 * size + 1)
  expect_refused("many lines", "a(\n".repeat(size) + "b]", size + 1, 2)
  try_counts()
}

fn try_counts() {
  expect_gives("wide count", "k\{{size}*a}", `k{` + "a ".repeat(size - 1) + `a}`)
  expect_gives("many counts", "k[" + "2*a ".repeat(size) + "b]", "k[" + "a a ".repeat(size) + "b]")
  expect_gives("chain of counts", chain(size, "a[1*", "]"), chain(size, "a[", "]"))
  half = chain(size / 2, "a[", "]")
  expect_gives("counted chain", "k[2*{half}]", "k[{half} {half}]")
  expect_nodes("doubling", chain(20, "a[2*", "]"), 1 << 20, (1 << 20) - 1)
  expect_nodes("counted blanks", "k[{size}*a[{" ".repeat(size)}]]", size, size + 1)
  expect_nodes("a raised limit", `k{10000001*a}`, 10_000_000, 10_000_002)
  expect_nodes("a raised limit with no root", "~k[10000001*a]", 10_000_000, 10_000_002)

  // The 19th count from the inside would make 2^20 - 2 nodes.
  expect_refused("endless doubling", chain(size, "a[2*", "]"), 1, 4 * (size - 19))
}
