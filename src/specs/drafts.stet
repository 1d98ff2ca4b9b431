// Says which tree some pieces stand for, so that writing and reading can be proved apart. Only
// proofs use this.

part proofs/drafts

import ../arrangements { Arrangement }
import ../notation { Head, Piece, text_bytes }
import ../trees { Tree }

// All that a text says.
pub spec data Script { has_root: Bool, pieces: List<Piece> }

pub spec data DraftNode { label: Text, arrangement: Arrangement, links: List<Int> }

// The tree that some pieces have made so far. `open` has the nodes that aren't closed yet, and
// `has_backs` says whether each of those has had its `^`.
pub spec data Draft {
  has_root: Bool,
  nodes: List<DraftNode>,
  open: List<Int>,
  has_backs: List<Bool>,
}

pub spec fn empty(has_root: Bool) -> Draft {
  Draft { has_root, nodes: [], open: [], has_backs: [] }
}

// Returns none if a piece is out of place.
pub spec fn drafted(has_root: Bool, pieces: [Piece]) -> Draft? {
  last = pieces.last() else return empty(has_root)
  (try drafted(has_root, pieces[..pieces.size - 1])).after(last)
}

pub spec fn Draft.after(self, piece: Piece) -> Draft? {
  if @nodes.size == 0 {
    return if piece is :head(head) { @with_node(head, []) } else { none }
  }

  top = @open.size - 1
  parent = try @open.last()
  node = try @nodes.get(parent)
  has_back = try @has_backs.get(top)
  match piece {
    :head(head) => {
      @with_links(parent, node.links + [@nodes.size])
        .with_node(head, if @has_root { [] } else { [parent] })
    }
    :back => {
      if @has_root or parent == 0 or has_back or node.links.size == 0 { return none }
      moved = @with_links(parent, node.links[1..] + node.links[..1])
      Draft { ..moved, has_backs: @has_backs.with_item_at(top, true) }
    }
    :close(arrangement) => {
      if arrangement != node.arrangement { return none }
      Draft { ..self, open: @open[..top], has_backs: @has_backs[..top] }
    }
  }
}

spec fn Draft.with_links(self, node: Int, links: [Int]) -> Draft {
  require 0 <= node < @nodes.size

  Draft { ..self, nodes: @nodes.with_item_at(node, DraftNode { ..@nodes[node], links }) }
}

spec fn Draft.with_node(self, head: Head, links: [Int]) -> Draft {
  nodes = @nodes + [DraftNode { label: head.label, arrangement: head.brackets else :list, links }]
  if head.brackets is none { return Draft { ..self, nodes } }
  Draft { ..self, nodes, open: @open + [@nodes.size], has_backs: @has_backs + [false] }
}

pub spec fn node_count(pieces: [Piece]) -> Int { pieces.count(piece => piece is :head(_)) }

pub spec fn nodes_of(tree: Tree<Text>) -> [DraftNode] {
  tree.nodes.map(node => DraftNode {
    label: node.label,
    arrangement: node.arrangement,
    links: node.links,
  })
}

pub spec fn Script.is_complete(self) -> Bool {
  drafted(@has_root, @pieces) is some(draft) and draft.nodes.size > 0 and draft.open.size == 0
}

pub spec fn Script.is_spelled(self, text: [u8]) -> Bool {
  @is_complete() and text == text_bytes(@has_root, @pieces)
}

pub spec fn Script.builds(self, tree: Tree<Text>) -> Bool {
  drafted(@has_root, @pieces) is some(draft)
    and draft.nodes == nodes_of(tree)
    and tree.root == if draft.has_root { 0 } else { none }
}

pub proof fn beginning_is_drafted(has_root: Bool, pieces: [Piece], count: Int) {
  require drafted(has_root, pieces) is not none, 0 <= count <= pieces.size
  decreases pieces.size
  claim drafted(has_root, pieces[..count]) is not none

  if count < pieces.size {
    beginning_is_drafted(has_root, pieces[..pieces.size - 1], count)
  }
}

pub proof fn piece_is_drafted(has_root: Bool, pieces: [Piece], piece: Piece) {
  claim drafted(has_root, pieces + [piece])
    == if drafted(has_root, pieces) is some(draft) { draft.after(piece) } else { none }
}
