// Tries the rules for counts on many texts, each made together with its copies written out.

import canontree { InvalidText, read }
import random

import ./reading_checks { expect_same_as_model }
import ./text_model { closers, openers }

// `nodes` and `typed_nodes` are how many the written-out text and the counted one have.
data Sample { counted: Text, written_out: Text, nodes: Int = 1, typed_nodes: Int = 1 }

const labels: List<Text> = ["a", "2", "10", "0", "2a", `"2"`, `"2*a"`, `""`, `"é]\x0a"`]
const blanks: List<Text> = ["", "", "", " ", "\n", "\t\r "]

fn pick(edit rng: random.Rng, choices: [Text]) -> Text { choices[rng.below(choices.size)] }

fn any_node(edit rng: random.Rng, depth: Int, has_root: Bool, is_start: Bool) -> Sample {
  label = pick(edit rng, labels)
  if not is_start and (depth == 0 or rng.chance(0.3)) {
    return Sample { counted: label + " ", written_out: label + " " }
  }

  kind = rng.below(3)
  head = label + pick(edit rng, blanks) + openers[kind..kind + 1]
  var sample = Sample { counted: head, written_out: head }
  link_count = rng.between(0, 3)
  back_at = if has_root or is_start { -1 } else { rng.between(-1, link_count) }
  for at in 0..=link_count {
    if at == back_at { sample.add_mark("^") }
    sample.add_mark(pick(edit rng, blanks))
    if at < link_count {
      sample.add_link(edit rng, any_node(edit rng, depth - 1, has_root, false))
    }
  }

  sample.add_mark(closers[kind..kind + 1])
  sample
}

fn Sample.add_mark(edit self, mark: Str) {
  @counted.add(mark)
  @written_out.add(mark)
}

fn Sample.add_link(edit self, edit rng: random.Rng, link: Sample) {
  times = if rng.chance(0.05) { 10 } else { rng.between(1, 3) }
  if times > 1 or rng.chance(0.3) {
    @counted.add("{times}{pick(edit rng, blanks)}*{pick(edit rng, blanks)}")
  }

  @counted.add(link.counted)
  @written_out.add(link.written_out.repeat(times))
  @nodes += times * link.nodes
  @typed_nodes += link.typed_nodes
}

fn any_sample(edit rng: random.Rng, depth: Int) -> Sample {
  has_root = rng.chance(0.5)
  sample = any_node(edit rng, depth, has_root, true)
  start = pick(edit rng, blanks) + if has_root { "" } else { "~" }
  Sample { ..sample, counted: start + sample.counted, written_out: start + sample.written_out }
}

test "a text with counts gives the very tree that its copies do" (seed: u64) {
  var rng = random.new(seed)
  sample = any_sample(edit rng, 4)
  expect read(sample.counted) == read(sample.written_out)
  expect read(sample.counted).nodes.size == sample.nodes
}

test "counts are refused exactly when they add over max_copies nodes" (seed: u64) {
  var rng = random.new(seed)
  sample = any_sample(edit rng, 4)
  added = sample.nodes - sample.typed_nodes
  expect read(sample.counted, max_copies: added).nodes.size == sample.nodes
  if added == 0 { return }
  for limit in [rng.below(added), added - 1] {
    expect read(sample.counted, max_copies: limit) fails InvalidText { .. }
  }
}

test "a text with counts is read or refused as the model says, after an edit" (seed: u64) {
  var rng = random.new(seed)
  marks = "**012a^\"[]) \n".char_list()
  var chars = any_sample(edit rng, 2).counted.char_list()
  expect_same_as_model(Text.from_chars(chars))
  at = rng.below(chars.size)
  if rng.chance(0.3) {
    _ = chars.remove(at)
  } else {
    chars.insert(at, marks[rng.below(marks.size)])
  }

  expect_same_as_model(Text.from_chars(chars))
}
