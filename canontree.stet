// Canonical forms for labeled trees whose sibling order or root doesn't matter.
//
// Make a Tree, and say for each node whether its links are a list, a bag or a ring. `form` then
// gives equal trees the same value, and `correspondence` pairs up their nodes. `write` gives a
// form one line of text, and `read` gives a tree back. Each call takes O(n log n) steps, and none
// recurses.

pub module

import ./src/arrangements
import ./src/forms
import ./src/groups { are_groups }
import ./src/hanging
import ./src/notation
import ./src/proofs/texts
import ./src/reading
import ./src/refusals
import ./src/specs/counted_texts
import ./src/specs/distances { is_center }
import ./src/specs/drafts
import ./src/specs/pairings { are_equal, are_inverses, is_correspondence, pairs_roots }
import ./src/specs/shapes { links_in }
import ./src/symmetry { groups_equal_branches, groups_symmetric_nodes }
import ./src/trees
import ./src/writing

pub type Arrangement = arrangements.Arrangement
pub type Node<Label> = trees.Node<Label>
pub type Tree<Label> = trees.Tree<Label>
pub type NotATree = trees.NotATree
pub type InvalidText = refusals.InvalidText
pub type Form<Label> = forms.Form<Label>
pub type Standardized<Label> = forms.Standardized<Label>

// These describe a text with counts, for a proof that relies on `counts_read_as_copies`.
pub type Counted = counted_texts.Counted
pub type Script = drafts.Script
pub type Piece = notation.Piece
pub type Head = notation.Head

// Returns a value that two trees share exactly when the allowed rearrangements turn one into the
// other.
//
// Here and below, a label has to be a Key so that it can't hold a float. A NaN doesn't equal itself
// and has no place in an order.
pub fn form<Label: Owned + Copy + Ordered + Key>(tree: Tree<Label>) -> Form<Label> {
  claim never panics
  claim terminates
  claim result == standardize(tree).form

  forms.standardize(tree).form
}

// The main promise: equal trees always share a form, and no others do.
pub proof fn form_is_canonical<Label: Owned + Copy + Ordered + Key>(
  a: Tree<Label>,
  b: Tree<Label>,
) {
  claim if form(a) returns form_a and form(b) returns form_b {
    (form_a == form_b) == are_equal(a, b)
  }

  forms.forms_are_exact(a, b, forms.standardize(a), forms.standardize(b))
}

// Returns the tree's form, and where each node went in it.
pub fn standardize<Label: Owned + Copy + Ordered + Key>(tree: Tree<Label>) -> Standardized<Label> {
  claim never panics
  claim terminates
  claim is_correspondence(tree.nodes, result.form.nodes, result.positions)
  claim pairs_roots(tree.root, if result.form.has_root { 0 } else { none }, result.positions)
  claim are_inverses(result.positions, result.originals)

  forms.standardize(tree)
}

// Returns each node's partner in `to`, or none if the trees aren't equal. Partners have the same
// label and arrangement, and their links are partners too, in an order that the arrangement allows.
// A symmetric tree has several such pairings, and this returns one. Given the same tree twice, it
// pairs each node with itself.
pub fn correspondence<Label: Owned + Copy + Ordered + Key>(
  from: Tree<Label>,
  to: Tree<Label>,
) -> List<Int>? {
  claim never panics
  claim terminates
  claim if form(from) returns a and form(to) returns b { (result is not none) == (a == b) }
  claim (result is not none) == are_equal(from, to)
  claim if result is some(partners) {
    is_correspondence(from.nodes, to.nodes, partners) and pairs_roots(from.root, to.root, partners)
  }

  claim if identical(from, to) and result is some(partners) {
    every n, partner in partners { partner == n }
  }

  forms.correspondence(from, to)
}

// Groups the nodes that can take each other's place, when the tree is rearranged so that it looks
// the same. Each node is in one group, which may hold just that node. A group is in ascending
// order, and the groups are in order of their first nodes.
pub fn symmetric_positions<Label: Owned + Ordered + Key>(tree: Tree<Label>) -> List<List<Int>> {
  claim never panics
  claim terminates
  claim are_groups(result, tree.nodes.size) and groups_symmetric_nodes(tree, result)

  symmetry.symmetric_positions(tree)
}

// Groups the nodes whose branches are equal, wherever they are, in the same order as
// `symmetric_positions`. Swapping two such branches doesn't change the tree's form. A branch is a
// node and all that lies beyond it, as seen from the root or else the center.
pub fn interchangeable_branches<Label: Owned + Ordered + Key>(
  tree: Tree<Label>,
) -> List<List<Int>> {
  claim never panics
  claim terminates
  claim are_groups(result, tree.nodes.size) and groups_equal_branches(tree, result)

  symmetry.interchangeable_branches(tree)
}

// Returns the one or two nodes whose farthest node is nearest, in ascending order. A root makes no
// difference to that.
pub fn centers<Label: Owned + Copy>(tree: Tree<Label>) -> List<Int> {
  claim never panics
  claim terminates
  claim result.size == 1 or (result.size == 2 and result[0] < result[1])
  claim every center in result { 0 <= center < tree.nodes.size }
  claim if tree.without_root() returns unrooted {
    every n in 0..tree.nodes.size { result.has(n) == is_center(links_in(unrooted.nodes), n) }
  }

  if tree.root is none { hanging.centers(tree) } else { hanging.centers(tree.without_root()) }
}

// Returns a form's one exact line of text, to store or use as a key. Later versions will write the
// same. For other labels, first convert the tree's with `map_labels`.
pub fn write(form: Form<Text>) -> Text {
  claim never panics
  claim terminates

  writing.write(form)
}

// Reads a tree from a form's text, or from one that was written by hand. Its nodes are numbered as
// their labels appear, and its links are in the order written.
//
// A count, as in `k{4*bolt}`, reads as if its copies were written out. A text is refused if they'd
// add over `max_copies` nodes, where a node counts once more for each 32 bytes of its label. Copies
// within the default can take up to about 200 MB, and a raised limit can exhaust memory.
pub fn read(text: Str, max_copies: Size = 1_000_000) -> Tree<Text> fails InvalidText {
  claim never panics
  claim terminates

  reading.read(text, max_copies)
}

// A text with counts gives the very tree that it gives with its copies written out, and is refused
// exactly when they're over the limit. The written-out text is never refused for its size.
pub proof fn counts_read_as_copies(short: Text, long: Text, max_copies: Size) {
  claim every counted: Counted {
    if counted.is_spelled(short) and counted.written_out().is_spelled(long) {
      read(long, max_copies) succeeds
        and if counted.added_weight(counted.size()) <= max_copies {
          read(short, max_copies) == read(long, max_copies)
        } else {
          read(short, max_copies) fails
        }
    }
  }
}

// Reading a form's text gives a tree with that same form.
pub proof fn text_reads_back(tree: Tree<Text>) {
  claim if form(tree) returns saved and write(saved) returns text {
    read(text) succeeds and are_equal(read(text), tree) and form(read(text)) == saved
  }

  standard = forms.standardize(tree)
  text = write(standard.form)
  if read(text) returns again {
    texts.text_gives_equal_tree(tree, standard, text, again)
    form_is_canonical(again, tree)
  }
}

// Equal trees always share a text, and no others do. The proof goes by reading the text, so it
// mentions that call, to suppose that it doesn't run out of memory.
pub proof fn text_is_canonical(a: Tree<Text>, b: Tree<Text>) {
  claim if write(form(a)) returns text_a and write(form(b)) returns text_b {
    read(text_a) succeeds and (text_a == text_b) == are_equal(a, b)
  }

  form_is_canonical(a, b)
  (standard_a, standard_b) = (forms.standardize(a), forms.standardize(b))
  text = write(standard_a.form)
  if write(standard_b.form) == text and read(text) returns again {
    texts.text_gives_equal_tree(a, standard_a, text, again)
    texts.text_gives_equal_tree(b, standard_b, text, again)
    texts.equal_trees_meet(again, a, b)
  }
}
