// Canonical forms for labeled trees whose sibling order or root doesn't matter.

pub module

import ./src/arrangements
import ./src/trees

pub type Arrangement = arrangements.Arrangement
pub type Node<Label> = trees.Node<Label>
pub type Tree<Label> = trees.Tree<Label>
pub type NotATree = trees.NotATree
