// Canonical forms for labeled trees whose sibling order or root doesn't matter.

pub module

import ./src/arrangements
import ./src/hanging
import ./src/trees

pub type Arrangement = arrangements.Arrangement
pub type Node<Label> = trees.Node<Label>
pub type Tree<Label> = trees.Tree<Label>
pub type NotATree = trees.NotATree

// Returns the one or two nodes whose farthest node is nearest, in ascending order. A root makes no
// difference to that.
pub fn centers<Label: Owned + Copy>(tree: Tree<Label>) -> List<Int> {
  if tree.root is none { hanging.centers(tree) } else { hanging.centers(tree.without_root()) }
}
