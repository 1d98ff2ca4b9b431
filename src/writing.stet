// Writes a form as text, by walking it depth first from node 0.

import ./forms { Form }
import ./notation { Head, Piece, write_pieces }
import ./trees { Node }

pub fn write(form: Form<Text>) -> Text { write_pieces(form.has_root, pieces_of(form.nodes)) }

// `path` has the nodes whose brackets are open, outermost first. `next_slots` says how many of each
// node's links have been written or left out.
type Walk { pieces: List<Piece> = [], path: List<Int> = [], next_slots: List<Int> }

fn pieces_of(nodes: [Node<Text>]) -> List<Piece> {
  var walk = Walk { next_slots: List.filled(nodes.size, 0) }
  walk.enter(nodes, 0)
  while not walk.path.is_empty() { walk.advance(nodes) }
  walk.pieces
}

// Writes the next link of the innermost open node, or else its closing bracket.
fn Walk.advance(edit self, nodes: [Node<Text>]) {
  node = @path[@path.size - 1]
  link = nodes[node].links.get(@next_slots[node]) else {
    @pieces.push(:close(nodes[node].arrangement))
    _ = @path.pop()
    return
  }

  @next_slots[node] += 1
  if @path.get(@path.size - 2) == link { @pieces.push(:back) } else { @enter(nodes, link) }
}

fn Walk.enter(edit self, nodes: [Node<Text>], node: Int) {
  Node { label, arrangement, links } = nodes[node]

  // A link back is left out where it comes first.
  if @path.last() is some(parent) and links.first() == parent { @next_slots[node] = 1 }
  has_brackets = arrangement is not :list or @next_slots[node] < links.size
  @pieces.push(:head(Head { label, brackets: if has_brackets { arrangement } else { none } }))
  if has_brackets { @path.push(node) }
}
