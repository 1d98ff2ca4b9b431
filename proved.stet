// This file is only here for its proofs. Generic code is proved for just the types that it's given,
// so this gives every call each kind of label that the README offers. It has no "pub module" line,
// so the package's users can't import it.

import ./canontree { Arrangement, Tree }

pub data Screw { thread: Text, length: Int }

Screw is Ordered

pub fn with_ints(label: Int) { call_everything(label) }

pub fn with_texts(label: Text) { call_everything(label) }

pub fn with_tuples(label: (Text, Int)) { call_everything(label) }

pub fn with_records(label: Screw) { call_everything(label) }

pub data NotANumber {}

pub fn with_conversions(tree: Tree<Int>) -> Tree<Int> fails NotANumber {
  tree.map_labels(number => "{number}").map_labels(label => label.to_int() else fail NotANumber {})
}

fn call_everything<Label: Owned + Copy + Ordered + Key>(label: Label) {
  var a = Tree<Label>.new(label, :bag)
  a.add(0, label, :ring)
  b = Tree<Label>.from_edges([(label, Arrangement.list)], [])

  // Nothing here needs this lemma, but calling it has it proved for each kind of label.
  proof canontree.form_is_canonical(a, b)
  _ = canontree.form(a).tree().without_root()
  _ = canontree.standardize(a)
  _ = canontree.correspondence(a, b)
  _ = canontree.symmetric_positions(a)
  _ = canontree.interchangeable_branches(a)
  _ = canontree.centers(a)
  _ = a.map_labels(each_label => copy each_label)
}
