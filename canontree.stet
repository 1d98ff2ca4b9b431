// Canonical forms for labeled trees whose sibling order or root doesn't matter.

pub module

import ./src/arrangements
import ./src/forms
import ./src/hanging
import ./src/trees

pub type Arrangement = arrangements.Arrangement
pub type Node<Label> = trees.Node<Label>
pub type Tree<Label> = trees.Tree<Label>
pub type NotATree = trees.NotATree
pub type Form<Label> = forms.Form<Label>
pub type Standardized<Label> = forms.Standardized<Label>

// Returns a value that two trees share exactly when the allowed rearrangements turn one into the
// other.
//
// Here and below, a label has to be a Key so that it can't hold a float. A NaN doesn't equal itself
// and has no place in an order.
pub fn form<Label: Owned + Copy + Ordered + Key>(tree: Tree<Label>) -> Form<Label> {
  forms.standardize(tree).form
}

// Returns the tree's form, and where each node went in it.
pub fn standardize<Label: Owned + Copy + Ordered + Key>(tree: Tree<Label>) -> Standardized<Label> {
  forms.standardize(tree)
}

// Returns each node's partner in `to`, or none if the trees aren't equal. Partners have the same
// label and arrangement, and their links are partners too, in an order that the arrangement allows.
// A symmetric tree has several such pairings, and this returns one.
pub fn correspondence<Label: Owned + Copy + Ordered + Key>(
  from: Tree<Label>,
  to: Tree<Label>,
) -> List<Int>? {
  forms.correspondence(from, to)
}

// Returns the one or two nodes whose farthest node is nearest, in ascending order. A root makes no
// difference to that.
pub fn centers<Label: Owned + Copy>(tree: Tree<Label>) -> List<Int> {
  if tree.root is none { hanging.centers(tree) } else { hanging.centers(tree.without_root()) }
}
