// Times reading texts that have many counts. test/many_counts.sh runs this as JavaScript and as
// Wasm, since a step that's quick in one build may copy a whole text in another.

import canontree

data WrongAnswer { sample: Text }
data TooSlow { sample: Text, elapsed: Duration, limit: Duration }

fn time_to_read(sample: Str, text: Str, node_count: Int) -> Duration {
  start = Clock.monotonic()
  if canontree.read(text).nodes.size != node_count { fail WrongAnswer { sample } }
  Clock.monotonic() - start
}

fn expect_within(sample: Str, elapsed: Duration, limit: Duration) {
  if elapsed > limit { fail TooSlow { sample, elapsed, limit } }
  Console.print("{sample}: {elapsed.ms()} ms")
}

fn main() {
  parts = `k{` + `4*"bolt M3 x 8" `.repeat(80_000) + `}`
  expect_within("80,000 parts", time_to_read("80,000 parts", parts, 320_001), 5s)
}
