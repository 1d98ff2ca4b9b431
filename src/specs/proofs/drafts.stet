// Shows that writing a node's pieces again adds a copy of its branch to the draft.

part of drafts

import ../../trees { shifted }

// The pieces from the head of node `top` on.
pub spec fn pieces_from(pieces: [Piece], top: Int) -> [Piece] {
  claim top < 0 or node_count(result) == max(node_count(pieces) - top, 0)

  last = pieces.last() else return []
  if node_count(pieces) <= top { [] } else { pieces_from(pieces[..pieces.size - 1], top) + [last] }
}

pub proof fn node_starts_at_head(pieces: [Piece], start: Int) {
  require pieces.get(start) is some(:head(_))
  decreases pieces.size
  claim pieces_from(pieces, node_count(pieces[..start])) == pieces[start..]

  if start < pieces.size - 1 { node_starts_at_head(pieces[..pieces.size - 1], start) }
}

spec fn is_well_formed(draft: Draft) -> Bool {
  draft.has_backs.size == draft.open.size
    and draft.open.strictly_sorted((outer, inner) => outer < inner)
    and every node in draft.open { 0 <= node < draft.nodes.size }
}

proof fn piece_keeps_well_formed(draft: Draft, piece: Piece) {
  require is_well_formed(draft)
  claim if draft.after(piece) is some(next) {
    is_well_formed(next)
      and next.has_root == draft.has_root
      and next.nodes.size == draft.nodes.size + node_count([piece])
  }
}

proof fn draft_is_well_formed(has_root: Bool, pieces: [Piece]) {
  decreases pieces.size
  claim if drafted(has_root, pieces) is some(draft) {
    is_well_formed(draft) and draft.has_root == has_root and draft.nodes.size == node_count(pieces)
  }

  last = pieces.last() else return
  draft_is_well_formed(has_root, pieces[..pieces.size - 1])
  if drafted(has_root, pieces[..pieces.size - 1]) is some(draft) {
    piece_keeps_well_formed(draft, last)
  }
}

// `host`'s nodes, and then copies of those from `top` on. The first copy hangs from `parent`.
pub spec fn with_copy(host: [DraftNode], parent: Int, nodes: [DraftNode], top: Int) -> [DraftNode] {
  if not (0 <= parent < host.size and 0 <= top <= nodes.size) { return host }
  host.with_item_at(parent, DraftNode { ..host[parent], links: host[parent].links + [host.size] })
    + nodes[top..].map(node => DraftNode {
      ..node,
      links: shifted(node.links, top, host.size - top),
    })
}

// Puts a copy of a draft's last branch within the innermost open node of `host`. The branch begins
// at node `top`, which is as deep as its copy will be, and it needn't have ended.
spec fn grafted(host: Draft, draft: Draft, top: Int) -> Draft {
  depth = host.open.size
  if draft.open.size < depth or draft.has_backs.size < depth { return host }
  Draft {
    has_root: host.has_root,
    nodes: with_copy(host.nodes, host.open.last() else 0, draft.nodes, top),
    open: host.open + shifted(draft.open[depth..], top, host.nodes.size - top),
    has_backs: host.has_backs + draft.has_backs[depth..],
  }
}

proof fn graft_begins(host: Draft, draft: Draft, head: Head) {
  require is_well_formed(host), is_well_formed(draft), host.has_root == draft.has_root
  require host.open == draft.open, draft.open.size > 0
  claim draft.after(:head(head)) is some(next)
    and host.after(:head(head)) == grafted(host, next, draft.nodes.size)

  next = draft.after(:head(head)) else return
  (actual, expected) = (host.after(:head(head)) else host, grafted(host, next, draft.nodes.size))
  prove actual.open == expected.open and actual.has_backs == expected.has_backs
  prove actual.nodes == expected.nodes
}

proof fn graft_goes_on(host: Draft, draft: Draft, top: Int, piece: Piece) {
  require is_well_formed(host), is_well_formed(draft), host.has_root == draft.has_root
  require host.open.size > 0, draft.open.get(host.open.size) == top
  claim if draft.after(piece) is some(next) {
    grafted(host, draft, top).after(piece) == grafted(host, next, top)
  }

  next = draft.after(piece) else return
  (graft, expected) = (grafted(host, draft, top), grafted(host, next, top))
  (parent, shift) = (draft.open[draft.open.size - 1], host.nodes.size - top)
  prove 0 <= draft.open[0] < top <= parent
  prove graft.open.last() == parent + shift
  prove graft.nodes[parent + shift]
    == DraftNode { ..draft.nodes[parent], links: shifted(draft.nodes[parent].links, top, shift) }
  prove graft.after(piece) is not none
  actual = graft.after(piece) else return
  prove actual.open == expected.open and actual.has_backs == expected.has_backs
  prove actual.nodes.size == expected.nodes.size
  prove actual.nodes[parent + shift] == expected.nodes[parent + shift] by { cases piece }
  prove actual.nodes == expected.nodes by { cases piece }
}

// The last piece is node `top`'s head, its closing bracket or between them. That node is within the
// `outer` ones.
pub spec fn ends_in_branch(has_root: Bool, pieces: [Piece], outer: [Int], top: Int) -> Bool {
  last = pieces.last() else return false
  draft = drafted(has_root, pieces[..pieces.size - 1]) else return false
  outer.size > 0
    and outer.is_prefix_of(draft.open)
    and if draft.open.size == outer.size {
      last is :head(_) and draft.nodes.size == top
    } else {
      draft.open[outer.size] == top
    }
}

proof fn branch_is_grafted(
  has_root: Bool,
  before: [Piece],
  host: Draft,
  pieces: [Piece],
  top: Int,
) {
  require drafted(has_root, before) == host, ends_in_branch(has_root, pieces, host.open, top)
  decreases pieces.size
  claim if drafted(has_root, pieces) is some(draft) {
    drafted(has_root, before + pieces_from(pieces, top)) == grafted(host, draft, top)
  }

  (earlier, last) = (pieces[..pieces.size - 1], pieces[pieces.size - 1])
  draft = drafted(has_root, earlier) else return
  draft_is_well_formed(has_root, before)
  draft_is_well_formed(has_root, earlier)
  prove before + pieces_from(pieces, top) == (before + pieces_from(earlier, top)) + [last]
  piece_is_drafted(has_root, before + pieces_from(earlier, top), last)
  if draft.open.size > host.open.size {
    branch_is_grafted(has_root, before, host, earlier, top)
    graft_goes_on(host, draft, top, last)
  } else if last is :head(head) {
    graft_begins(host, draft, head)
  }
}

// Node `top` has just ended in `draft`, and the same nodes are open in `host`.
pub proof fn branch_is_copied(
  has_root: Bool,
  before: [Piece],
  host: Draft,
  pieces: [Piece],
  draft: Draft,
  top: Int,
) {
  require drafted(has_root, before) == host, drafted(has_root, pieces) == draft
  require host.open == draft.open, ends_in_branch(has_root, pieces, draft.open, top)
  claim drafted(has_root, before + pieces_from(pieces, top))
    == Draft { ..host, nodes: with_copy(host.nodes, host.open.last() else 0, draft.nodes, top) }

  draft_is_well_formed(has_root, pieces)
  branch_is_grafted(has_root, before, host, pieces, top)
}
