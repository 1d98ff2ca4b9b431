import canontree { Arrangement, Node, Tree, form, write }
import random

import ./reading_model
import ./samples { all_trees, all_unrooted_trees, any_tree, patterned_tree, with_awkward_labels }
import ./text_model

// These tests mustn't rest on `read`, or a slip in both it and `write` could go unseen.
fn tree_of(text: Str) -> Tree<Text> { reading_model.tree_of(text) else panic("the text is valid") }

fn text_of(tree: Tree<Text>) -> Text { write(form(tree)) }

fn label_text(label: Str) -> Text { write(form(Tree<Text>.new(label, :list))) }

test "links go in their arrangement's brackets, with a space between them" {
  expect text_of(tree_of(`f[r(b a b) s{y x} c]`)) == `f[r(a b b) s{x y} c]`
}

test "only an empty list has no brackets" {
  expect text_of(tree_of(`r[a[] b{} c()]`)) == `r[a b{} c()]`
  expect text_of(tree_of(`a`)) == `a` and text_of(tree_of(`a()`)) == `a()`
}

test "a tree with no root is written from its center, or the lesser of two" {
  expect text_of(tree_of(`a`).without_root()) == `~a`
  expect text_of(tree_of(`a[b[c]]`).without_root()) == `~b[a c]`
  expect text_of(tree_of(`b[a]`).without_root()) == `~a[b]`
}

test "a link back is shown unless it comes first" {
  labels: List<(Text, Arrangement)> = [
    ("m", :list),
    ("p", :list),
    ("q", :list),
    ("x", :list),
    ("y", :list),
  ]
  tree = Tree<Text>.from_edges(labels, [(1, 3), (0, 1), (0, 2), (2, 4)])
  expect write(form(tree)) == `~m[p[x ^] q[y]]`
}

test "a label is bare if it has only ASCII letters, digits, underscores, hyphens and dots" {
  expect label_text("azAZ09_-.") == "azAZ09_-." and label_text("") == `""`
  for label in ["a b", "é", "^", "~", "a[", "/", ":", "@", "`", "+", ","] {
    expect label_text(label) == "\"{label}\""
  }
}

test "only quotes, backslashes and characters below the space are escaped" {
  expect label_text(`a"b\`) == `"a\"b\\"` and label_text(`\x0a`) == `"\\x0a"`
  expect label_text("\u{0}\t\n\r\u{1f} é") == `"\x00\x09\x0a\x0d\x1f é"`
  expect label_text("\u{7f}\u{85}\u{2028}🙂") == "\"\u{7f}\u{85}\u{2028}🙂\""
}

// Users have saved texts in this order, so the tests from here on must never change their answers.

test "branches compare by height, then label, then arrangement, then links" {
  expect text_of(tree_of(`k{a[z] b() b{} b[] 9 Z}`)) == `k{9 Z b b{} b() a[z]}`
  expect text_of(tree_of(`k{p[b] p[a c] p[a]}`)) == `k{p[a] p[a c] p[b]}`
}

test "labels compare by their bytes, and not by how they're written" {
  var tree = Tree<Text>.new("k", :bag)
  for label in ["🙂", "\u{ffff}", "é", "a b", "a", "9", "10", "!", "\n", ""] {
    tree.add(0, label, :list)
  }

  expect write(form(tree)) == "k\{\"\" \"\\x0a\" \"!\" 10 9 a \"a b\" \"é\" \"\u{ffff}\" \"🙂\"}"
}

test "every small tree is written as the model writes it" {
  size = each(1..=4)
  for plain in all_trees(size, 2) + all_unrooted_trees(size, 2) {
    tree = plain.map_labels(label => "{label}")
    expect write(form(tree)) == text_model.text_of(tree)
  }
}

test "so are larger ones, with awkward labels" (seed: u64) {
  var rng = random.new(seed)
  for plain in [any_tree(edit rng, rng.between(1, 40)), patterned_tree(edit rng)] {
    tree = with_awkward_labels(edit rng, plain)
    expect write(form(tree)) == text_model.text_of(tree)
  }
}

test "so is any label" (label: Text) {
  expect label_text(label) == text_model.text_of(Tree<Text>.new(label, :list))
}
