// Reads texts whose trees only just fit in the memory that JavaScript or Wasm has, so there's no
// room for a count to add much. slow/huge_texts.sh runs this in each of those builds.

import canontree

import ../test/checks { check }
import ../tests/helpers { form_of }

fn expect_nodes(start: Str, part: Str, times: Size, end: Str, node_count: Int) {
  sample = "{start}{part}{part}...{end}"
  check(sample, canontree.read(start + part.repeat(times) + end).nodes.size == node_count)
  Console.print("{sample}: {node_count} nodes")
}

fn main() {
  // Keep a call of `form` in this program. test/checks.stet says why.
  check("a pair", form_of(`k{2*b}`) == form_of(`k{b b}`))

  match Env.args() {
    ["after"] => expect_nodes(`k{2*b `, `a `, 17_000_000, `}`, 17_000_003)
    ["within"] => expect_nodes(`k{1*g{`, `a `, 17_000_000, `}}`, 17_000_002)
    ["parts"] => expect_nodes(`k{2*b `, `kit{bolt nut washer} `, 3_500_000, `}`, 14_000_003)
    else => panic("huge_texts.sh names one of the texts")
  }
}
