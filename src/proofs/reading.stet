// Shows that reading a script's text builds what the script does, a piece at a time.

part of reading

// Each open node is in the tree. With no root, each but the starting node has its link back.
spec fn are_in_tree(open: [OpenNode], tree: Tree<Text>) -> Bool {
  every entry in open {
    tree.nodes.get(entry.node) is some(node)
      and (tree.root is not none or entry.node == 0 or node.links.size > 0)
  }
}

spec fn draft_of(tree: Tree<Text>, open: [OpenNode]) -> Draft {
  Draft {
    has_root: tree.root is not none,
    nodes: drafts.nodes_of(tree),
    open: open.map(entry => entry.node),
    has_backs: open.map(entry => entry.has_back),
  }
}

// The first `done` pieces have made the draft, and `rest` has the others.
spec fn has_read(counted: Counted, done: Int, rest: [u8], draft: Draft) -> Bool {
  1 <= done <= counted.size()
    and rest == counted.bytes_from(done)
    and drafted(counted.script.has_root, counted.script.pieces[..done]) == draft
}

// There's another piece, which comes next in the text and fits the draft.
spec fn goes_on(counted: Counted, done: Int, rest: [u8], draft: Draft) -> Bool {
  after = counted.bytes_from(done + 1)
  counted.script.pieces.get(done) is some(piece)
    and copies.comes_next(rest, counted.digits(done), piece, after)
    and (piece is :head(_) or counted.digits(done).size == 0)
    and draft.after(piece) is some(next)
    and has_read(counted, done + 1, after, next)
}

spec fn starts_well(counted: Counted, text: [u8]) -> Bool {
  notation.past_blanks(text) == text
    and (text.get(0) == '~') != counted.script.has_root
    and counted.digits(0).size == 0
    and counted.script.pieces.get(0) is some(:head(_))
    and goes_on(counted, 0, counted.bytes_from(0), drafts.empty(counted.script.has_root))
}

proof fn piece_fits(counted: Counted, done: Int, draft: Draft) {
  require counted.is_valid(), 0 <= done < counted.size()
  require drafted(counted.script.has_root, counted.script.pieces[..done]) == draft
  claim goes_on(counted, done, counted.bytes_from(done), draft)

  drafts.beginning_is_drafted(counted.script.has_root, counted.script.pieces, done + 1)
  copies.piece_comes_next(counted, done)
}

proof fn script_starts(counted: Counted, text: [u8]) {
  require counted.is_spelled(text)
  claim starts_well(counted, text)

  piece_fits(counted, 0, drafts.empty(counted.script.has_root))
}

proof fn script_goes_on(counted: Counted, done: Int, rest: [u8], draft: Draft) {
  require counted.is_valid(), has_read(counted, done, rest, draft), draft.open.size > 0
  claim goes_on(counted, done, rest, draft)

  piece_fits(counted, done, draft)
}

proof fn script_ends(counted: Counted, done: Int, rest: [u8], tree: Tree<Text>) {
  require counted.is_valid(),
    has_read(counted, done, rest, draft_of(tree, [])),
    (tree.root else 0) == 0
  claim rest.size == 0 and done == counted.size() and counted.script.builds(tree)

  if done < counted.size() { piece_fits(counted, done, draft_of(tree, [])) }
}
