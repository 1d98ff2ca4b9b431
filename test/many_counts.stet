// Times reading texts that have many counts. test/many_counts.sh runs this as JavaScript and as
// Wasm, since a step that's quick in one build may copy a whole text in another.

import canontree

import ../tests/helpers { form_of }
import ./checks { check, time_limit, timed }

// This allows for a busy machine. Quadratic work on the large samples takes far longer.
const slack = 3s

fn time_to_read(sample: Str, text: Str, node_count: Int, limit: Duration) -> Duration {
  (size, elapsed) = timed(sample, limit, () => canontree.read(text).nodes.size)
  check(sample, size == node_count)
  elapsed
}

// A text with counts, the same with its copies typed out, and how many nodes both have.
data Sample { name: Text, counted: Text, typed: Text, node_count: Int }

// A list of `size` parts, which each give `nodes_each` nodes.
fn wide(counted: Str, typed: Str, nodes_each: Int, size: Int) -> Sample {
  Sample {
    name: "a list of {counted}",
    counted: "k[{"{counted} ".repeat(size)}]",
    typed: "k[{"{typed} ".repeat(size)}]",
    node_count: 1 + nodes_each * size,
  }
}

// A chain with no root, in which each of `size` levels opens a bracket.
fn deep(counted: Str, typed: Str, nodes_each: Int, size: Int) -> Sample {
  end = "end" + "^]".repeat(size) + "]"
  Sample {
    name: "a chain of {counted}",
    counted: "~k[{counted.repeat(size)}{end}",
    typed: "~k[{typed.repeat(size)}{end}",
    node_count: 2 + nodes_each * size,
  }
}

fn Sample.doubled(self) -> Sample {
  Sample {
    name: "two of {@name}",
    counted: "top[2*{@counted}]",
    typed: "top[{@typed} {@typed}]",
    node_count: 1 + 2 * @node_count,
  }
}

fn samples(size: Int) -> List<Sample> {
  [
    wide(`4*bolt`, `bolt bolt bolt bolt`, 4, size),
    wide(`2 * "é\x0a"`, `"é\x0a" "é\x0a"`, 2, size),
    wide(`2*leg{2*screw}`, `leg{screw screw} leg{screw screw}`, 6, size),
    wide(`10 1*20`, `10 20`, 2, size),
    wide(`2*a`, `a a`, 2, size).doubled(),
    deep(`1*a[`, `a[`, 1, size),
    deep(`2*b a[`, `b b a[`, 3, size),
  ]
}

// Returns the time for the text with counts, which mustn't be far from that for the other.
fn time_both(sample: Sample, limit: Duration) -> Duration {
  typed = time_to_read(sample.name, sample.typed, sample.node_count, time_limit)
  counted =
    time_to_read(sample.name, sample.counted, sample.node_count, min(typed * 5 + slack, limit))
  Console.print("{sample.name}: {counted.ms()} ms, or {typed.ms()} ms typed out")
  counted
}

fn main() {
  // Keep a call of `form` in this program. checks.stet says why.
  for sample in samples(1000) {
    check(sample.name, form_of(sample.counted) == form_of(sample.typed))
  }

  // A text that's 8 times as long would take 64 times as long if reading were quadratic.
  large = samples(80_000)
  for at, small in samples(10_000) {
    _ = time_both(large[at], time_both(small, time_limit) * 16 + slack)
  }

  parts = `k{` + `4*"bolt M3 x 8" `.repeat(80_000) + `}`
  _ = time_to_read("80,000 parts", parts, 320_001, 5s)
}
