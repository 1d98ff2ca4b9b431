// Counts may be anywhere in a text without adding much to the memory that reading it takes. This
// adds up all that a call allocates, which is exact, and test/peak_memory.stet tries real peaks.

import canontree { InvalidText, read }
import random
import sim

import ./text_model { closers, openers }

data Sample { counted: Text, written_out: Text }

// Puts the same around both texts.
fn Sample.between(self, start: Str, end: Str) -> Sample {
  Sample { counted: start + @counted + end, written_out: start + @written_out + end }
}

fn Sample.with_count(self, times: Size) -> Sample {
  Sample { counted: "{times}*{@counted}", written_out: @written_out.repeat(times) }
}

fn Sample.typed_again(self, times: Size) -> Sample {
  Sample { counted: @counted.repeat(times), written_out: @written_out.repeat(times) }
}

// Wraps a leaf in layers until there are thousands of nodes. So counts come before, after, around
// and within runs of typed nodes, both wide and deep, and each other.
fn any_sample(seed: u64) -> Sample {
  var rng = random.new(seed), sample = Sample { counted: "a ", written_out: "a " }
  has_root = rng.chance(0.5)
  while sample.written_out.size < 4000 {
    kind = rng.below(3)
    open = "a" + openers[kind..kind + 1] + if has_root or rng.chance(0.5) { "" } else { "^" }
    close = closers[kind..kind + 1]
    typed = rng.below(2000)
    times = rng.between(1, 8000 / sample.written_out.size)
    sample = match rng.below(6) {
      0 => sample.between("a ".repeat(typed), "")
      1 => sample.between("", "a ".repeat(typed))
      2 => sample.between(open.repeat(typed), close.repeat(typed))
      3 => sample.with_count(times)
      4 => sample.with_count(rng.between(1, 2))
      else => sample.with_count(rng.between(1, 2)).typed_again(times)
    }

    sample = sample.between(open, close)
  }

  sample.between(if has_root { "k[" } else { "~k[" }, "]")
}

fn bytes_to_read(text: Str) -> Int {
  sim.bytes_allocated(() => { _ = read(text) })
}

fn bytes_to_refuse(text: Str) -> Int {
  sim.bytes_allocated(() => { expect read(text) fails InvalidText { .. } })
}

test "a text with counts takes little more memory than its written-out copies" (seed: u64) {
  sample = any_sample(seed)
  written_out = bytes_to_read(sample.written_out)
  expect bytes_to_read(sample.counted) <= written_out + written_out / 10
}

test "a text that's invalid or over the limit is refused before any copy is made" {
  text = `k{1000*a[999*b] ` + each(`c`, `]`, `} c`, `4*c}`)
  expect bytes_to_refuse(text) < 10_000
}
