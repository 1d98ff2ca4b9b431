// Tries the rules for text on many trees, and on many texts that are valid or nearly so.

import canontree { Form, Tree, form, read, write }
import random

import ./reading_checks { expect_same_as_model }
import ./reading_model { can_begin }
import ./samples { all_trees, all_unrooted_trees, any_tree, patterned_tree, with_awkward_labels }

test "a form's text reads as a tree with that form" (seed: u64) {
  var rng = random.new(seed)
  for plain in [any_tree(edit rng, rng.between(1, 200)), patterned_tree(edit rng)] {
    standard = form(with_awkward_labels(edit rng, plain))
    expect form(read(write(standard))) == standard
  }
}

test "any labels read back, and take one line" (labels: List<Text>) {
  var tree = Tree<Text>.new("all", :list)
  for label in labels { tree.add(0, label, :list) }
  text = write(form(tree))
  expect read(text) == tree and text.bytes.all(byte => byte >= ' ')
}

test "small trees share a text exactly when they share a form" {
  labels: List<Text> = ["a", each("a a", "a]", "^", "")]
  var forms = Set<Form<Text>>(), texts = Set<Text>()
  for size in 1..=3 {
    for plain in all_trees(size, 2) + all_unrooted_trees(size, 2) {
      standard = form(plain.map_labels(label => copy labels[label]))
      expect forms.add(standard) == texts.add(write(standard))
    }
  }
}

test "every short text is read or refused as the model says" {
  (start, marks) = each(
    ("", `a[]{)~^" `),
    ("~a(b", `a[]()^`),
    (`"`, "\"\\x02aAé\n"),
    ("", `20*~[ `),
    ("~a(b[", `20*a])^" `),
  )
  var beginnings: List<Text> = [start]
  for _ in 0..4 {
    longer = beginnings.flat_map(text => marks.chars.map(mark => "{text}{mark}"))
    for text in longer { expect_same_as_model(text) }
    beginnings = longer.filter(text => can_begin(text))
  }
}

test "so is a form's text after a few edits" (seed: u64) {
  var rng = random.new(seed)
  marks = "[]\{}()^^^~\"\\x012**fa,é  \t\r\n".char_list()
  plain = any_tree(edit rng, rng.between(1, 10))
  var chars = write(form(with_awkward_labels(edit rng, plain))).char_list()
  for _ in 0..3 {
    at = rng.between(0, chars.size)
    if at < chars.size and rng.chance(0.3) {
      _ = chars.remove(at)
    } else {
      chars.insert(at, marks[rng.below(marks.size)])
    }

    expect_same_as_model(Text.from_chars(chars))
  }
}

test "so is any text" (text: Text) { expect_same_as_model(text) }
