// Reads texts whose counts ask for as much as the default limit allows, and for more.
// test/most_copies.sh runs this as JavaScript and as Wasm, where memory runs out sooner.

import canontree

data WrongAnswer { text: Text, answer: Text }

// Says how many nodes the text gives, or else why it's refused.
fn answer_to(text: Str) -> Text {
  tree = canontree.read(text) catch problem { return "{problem}" }
  "{tree.nodes.size} nodes"
}

fn expect_answer(text: Str, expected: Str) {
  answer = answer_to(text)
  if answer != expected { fail WrongAnswer { text, answer } }
}

fn too_many_at(column: Int) -> Text {
  "line 1, column {column}: this count makes more copies than max_copies allows"
}

fn quoted(spelling: Str, times: Int) -> Text { `"` + spelling.repeat(times) + `"` }

fn main() {
  expect_answer("k\{10000001*{quoted(`\x00`, 31)}}", too_many_at(11))
  expect_answer("k\{1000001*{quoted(`\x00`, 31)}}", "1000002 nodes")
  expect_answer(`k{1000001*a}`, "1000002 nodes")
  expect_answer(`k{1000*a{999*b}}`, "1000001 nodes")
  expect_answer(`k{1000002*a}`, too_many_at(10))
  expect_answer(`k{1000*a{1000*b}}`, too_many_at(7))
}
