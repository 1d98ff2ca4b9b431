// Shows that a builder's tree is the one that its pieces stand for.

part of reading

spec fn Builder.has_root(self) -> Bool { @tree.root is not none }

// If the pieces are in their places, the tree and its open nodes are those of their draft.
spec fn is_built_from(pieces: [Piece], tree: Tree<Text>, open: [Int]) -> Bool {
  opaque

  has_root = tree.root is not none
  pieces.size > 0
    and (tree.root else 0) == 0
    and if drafted(has_root, pieces) is some(draft) {
      draft.has_root == has_root
        and draft.nodes == drafts.nodes_of(tree)
        and (draft.open.size == 0 or draft.open == [0] + open)
    }
}

proof fn builder_builds(builder: Builder) {
  script = Script { has_root: builder.has_root(), pieces: builder.pieces }
  claim if script.is_complete() { script.builds(builder.tree) }
}

spec fn stays_as_typed(counted: Counted, pieces: [Piece]) -> Bool {
  counted.written_out().pieces == pieces and counted.added_weight(counted.size()) == 0
}

spec fn is_plain(counted: Counted, text: [u8]) -> Bool {
  counted.is_spelled(text) and stays_as_typed(counted, counted.script.pieces)
}

proof fn spelled_script_is_plain(script: Script, text: [u8]) {
  require script.is_spelled(text)
  claim is_plain(counted_texts.uncounted(script), text)

  counted_texts.plain_text_is_spelled(script, 0)
  counted_texts.uncounted_text_stays(counted_texts.uncounted(script), script.pieces.size)
}
