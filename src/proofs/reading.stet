// Shows that reading a script's text builds what the script does, a piece at a time.

part of reading

// Each open node is in the tree. With no root, each but the starting node has its link back.
spec fn are_in_tree(open: [OpenNode], tree: Tree<Text>) -> Bool {
  every entry in open {
    tree.nodes.get(entry.node) is some(node)
      and (tree.root is not none or entry.node == 0 or node.links.size > 0)
  }
}

spec fn draft_of(tree: Tree<Text>, open: [OpenNode]) -> Draft {
  Draft {
    has_root: tree.root is not none,
    nodes: drafts.nodes_of(tree),
    open: open.map(entry => entry.node),
    has_backs: open.map(entry => entry.has_back),
  }
}

// The first `count` pieces have made the draft, and `rest` has the others.
spec fn has_read(script: Script, count: Int, rest: [u8], draft: Draft) -> Bool {
  1 <= count <= script.pieces.size
    and rest == bytes_from(script.pieces, count)
    and drafted(script.has_root, script.pieces[..count]) == draft
}

// There's another piece, which comes next in the text and fits the draft.
spec fn goes_on(script: Script, count: Int, rest: [u8], draft: Draft) -> Bool {
  script.pieces.get(count) is some(piece)
    and starts_with_piece(rest, piece)
    and draft.after(piece) is some(next)
    and has_read(script, count + 1, past_piece(rest, piece), next)
}

spec fn starts_well(script: Script, text: [u8]) -> Bool {
  rest = bytes_from(script.pieces, 0)
  notation.past_blanks(text) == text
    and notation.past_blanks(rest) == rest
    and (text.get(0) == '~') != script.has_root
    and script.pieces.get(0) is some(:head(_))
    and goes_on(script, 0, rest, drafts.empty(script.has_root))
}

proof fn piece_fits(script: Script, count: Int, draft: Draft) {
  require script.is_complete(), 0 <= count < script.pieces.size
  require drafted(script.has_root, script.pieces[..count]) == draft
  claim goes_on(script, count, bytes_from(script.pieces, count), draft)

  drafts.beginning_is_drafted(script.has_root, script.pieces, count + 1)
  notation.piece_comes_next(script.pieces, count)
}

proof fn script_starts(script: Script, text: [u8]) {
  require script.is_spelled(text)
  claim starts_well(script, text)

  piece_fits(script, 0, drafts.empty(script.has_root))
}

proof fn script_goes_on(script: Script, count: Int, rest: [u8], draft: Draft) {
  require script.is_complete(), has_read(script, count, rest, draft), draft.open.size > 0
  claim goes_on(script, count, rest, draft)

  piece_fits(script, count, draft)
}

proof fn script_ends(script: Script, count: Int, rest: [u8], tree: Tree<Text>) {
  require script.is_complete(),
    has_read(script, count, rest, draft_of(tree, [])),
    (tree.root else 0) == 0
  claim rest.size == 0 and script.builds(tree)

  if count < script.pieces.size { piece_fits(script, count, draft_of(tree, [])) }
}
