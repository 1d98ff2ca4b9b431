// Small helpers for the tests. This isn't a .tests file, so the programs in test/ can use it too.

import canontree { Form, Node, Tree }

pub fn tree_from<Label: Owned>(take nodes: List<Node<Label>>, root: Int?) -> Tree<Label> {
  if root is some(top) { Tree.rooted(nodes, top) } else { Tree.unrooted(nodes) }
}

pub fn links_of<Label: Owned>(tree: Tree<Label>) -> List<List<Int>> {
  tree.nodes.map(node => node.links)
}

pub fn form_of(text: Str) -> Form<Text> { canontree.form(canontree.read(text)) }

// Reads a text, and writes its form.
pub fn gives(text: Str) -> Text { canontree.write(form_of(text)) }

// Returns the words that a text is refused in.
pub fn refusal(text: Str) -> Text {
  _ = canontree.read(text) catch problem { return "{problem}" }
  "accepted"
}

pub fn too_many_at(column: Int) -> Text {
  "line 1, column {column}: this count makes more copies than max_copies allows"
}
