// A text with counts needs little more memory to read than the same text with its copies written
// out. A process has just one peak, so this starts another of itself for each text.

import canontree
import exec
import unix { Process }

import ../tests/helpers { form_of }
import ./checks { check }

// Some text, and how many times in a row it comes.
type Run = (Text, Size)

data Sample { name: Text, counted: List<Run>, written_out: List<Run>, node_count: Int }

const size = 1_000_000

const samples: List<Sample> = [
  Sample {
    name: "leaves after a count",
    counted: [(`k{2*b `, 1), (`a `, size), (`}`, 1)],
    written_out: [(`k{b b `, 1), (`a `, size), (`}`, 1)],
    node_count: size + 3,
  },
  Sample {
    name: "leaves within a count of 1",
    counted: [(`k{1*g{`, 1), (`a `, size), (`}}`, 1)],
    written_out: [(`k{g{`, 1), (`a `, size), (`}}`, 1)],
    node_count: size + 2,
  },
  Sample {
    name: "a parts list after a count",
    counted: [(`k{2*b `, 1), (`kit{bolt nut washer} `, size / 4), (`}`, 1)],
    written_out: [(`k{b b `, 1), (`kit{bolt nut washer} `, size / 4), (`}`, 1)],
    node_count: size + 3,
  },
  Sample {
    name: "a chain after a count",
    counted: [(`k{2*b `, 1), (`a[`, size), (`]`, size), (`}`, 1)],
    written_out: [(`k{b b `, 1), (`a[`, size), (`]`, size), (`}`, 1)],
    node_count: size + 3,
  },
  Sample {
    name: "a chain of counts of 1",
    counted: [(`k[`, 1), (`1*a[`, size), (`]`, size + 1)],
    written_out: [(`k[`, 1), (`a[`, size), (`]`, size + 1)],
    node_count: size + 1,
  },
  Sample {
    name: "a chain within a count of 2",
    counted: [(`k{2*`, 1), (`a[`, size), (`]`, size), (`}`, 1)],
    written_out: [(`k{`, 1), (`a[`, size), (`]`, size), (`a[`, size), (`]`, size), (`}`, 1)],
    node_count: 2 * size + 1,
  },
  Sample {
    name: "a count on every leaf",
    counted: [(`~k{`, 1), (`2*a `, size), (`}`, 1)],
    written_out: [(`~k{`, 1), (`a a `, size), (`}`, 1)],
    node_count: 2 * size + 1,
  },
]

fn read_and_print_peak(sample: Sample, has_counts: Bool) {
  runs = if has_counts { sample.counted } else { sample.written_out }
  text = runs.map(((part, times)) => part.repeat(times)).join("")
  check(sample.name, canontree.read(text).nodes.size == sample.node_count)
  :ok(_, _, peak) = Process.resource_usage() else panic("a process can ask for its own peak")
  Console.print("{peak}")
}

// Returns the peak, in bytes, of a process that reads one of a sample's texts.
fn peak_of(number: Int, has_counts: Bool) -> Int {
  printed = exec.output("/proc/self/exe {number} {Int(has_counts)}")
  printed.trim().to_int() else panic("a process that succeeds prints its peak")
}

fn main() {
  if Env.args() is [number, has_counts] and number.to_int() is some(at) {
    return read_and_print_peak(samples[at], has_counts == "1")
  }

  // Keep a call of `form` in this program. checks.stet says why.
  check("a pair", form_of(`k{2*b}`) == form_of(`k{b b}`))

  for number, sample in samples {
    (counted, written_out) = (peak_of(number, true), peak_of(number, false))
    report = "{sample.name}: {counted / 1_000_000} MB, or {written_out / 1_000_000} MB written out"
    Console.print(report)
    check(report, counted <= written_out + written_out / 10)
  }
}
