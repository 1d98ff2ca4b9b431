// Checks that forms tell trees apart exactly when they should.

import canontree { Arrangement, Form, Tree, form }
import random

import ./model { spelling }
import ./samples { all_shapes, all_trees, all_unrooted_trees, any_tree, from_parents }

fn expect_forms_match_spellings(trees: [Tree<Int>]) {
  var spellings = Map<Form<Int>, Text>(), forms = Map<Text, Form<Int>>()
  for tree in trees {
    (its_form, its_spelling) = (form(tree), spelling(tree))
    expect spellings.get_or_insert(its_form, its_spelling) == its_spelling
    expect forms.get_or_insert(its_spelling, its_form) == its_form
  }
}

test "small trees share a form exactly when the model writes them the same way" {
  (size, label_count) = each((1, 2), (2, 2), (3, 2), (4, 2), (5, 1))
  expect_forms_match_spellings(all_trees(size, label_count) + all_unrooted_trees(size, label_count))
}

test "so do random trees, and a form is a rearrangement of its tree" (seed: u64) {
  var rng = random.new(seed)
  size = rng.between(2, 7)
  trees = List.filled_by(20, _ => any_tree(edit rng, size))
  expect_forms_match_spellings(trees + trees.map(tree => form(tree).tree()))
}

// Counts the forms of unlabeled trees with 1 to 10 nodes.
fn form_counts(arrangement: Arrangement, has_root: Bool) -> List<Int> {
  List.filled_by(10, less_one => {
    trees = all_shapes(less_one + 1).map(parents => from_parents(parents, arrangement))
    Set.of(trees.map(tree => if has_root { form(tree) } else { form(tree.without_root()) })).size
  })
}

// These counts don't rest on our reading of the spec. They're sequences A000108, A000081, A032200,
// A000055 and A002995 of the On-Line Encyclopedia of Integer Sequences.
test "the number of forms is the known number of trees" {
  expect form_counts(:list, true) == [1, 1, 2, 5, 14, 42, 132, 429, 1430, 4862]
  expect form_counts(:bag, true) == [1, 1, 2, 4, 9, 20, 48, 115, 286, 719]
  expect form_counts(:ring, true) == [1, 1, 2, 4, 9, 20, 51, 128, 345, 940]
  expect form_counts(:bag, false) == [1, 1, 1, 2, 3, 6, 11, 23, 47, 106]
  expect form_counts(:ring, false) == [1, 1, 1, 2, 3, 6, 14, 34, 95, 280]
}
