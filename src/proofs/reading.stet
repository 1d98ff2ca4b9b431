// Shows that a builder's tree is the one that its pieces stand for.

part of reading

spec fn Builder.has_root(self) -> Bool { @tree.root is not none }

// If the pieces are in their places, the tree and its open nodes are those of their draft.
spec fn is_built_from(pieces: [Piece], tree: Tree<Text>, open: [Int]) -> Bool {
  opaque

  has_root = tree.root is not none
  pieces.size > 0
    and (tree.root else 0) == 0
    and if drafted(has_root, pieces) is some(draft) {
      draft.has_root == has_root
        and draft.nodes == nodes_of(tree)
        and (draft.open.size == 0 or draft.open == [0] + open)
    }
}

proof fn builder_builds(builder: Builder) {
  script = Script { has_root: builder.has_root(), pieces: builder.pieces }
  claim if script.is_complete() { script.builds(builder.tree) }
}

// Each open node has a branch that goes on to the last node, and hangs from the one before it.
spec fn are_last_branches(nodes: [Node<Text>], open: [Int]) -> Bool {
  opaque

  open.strictly_sorted((outer, inner) => outer < inner)
    and every at, top in open { is_branch(nodes, open.get(at - 1) else 0, top, nodes.size) }
}

spec fn Builder.is_as_deep_as(self, parser: Parser) -> Bool {
  @open.size == max(parser.depth() - 1, 0)
}

// The builder has been given just the pieces that have been read.
spec fn Builder.keeps_up_with(self, parser: Parser) -> Bool {
  @pieces == parser.pieces and @is_as_deep_as(parser)
}

// The last piece that was added ended this node.
spec fn Builder.has_just_ended(self, top: Int) -> Bool {
  is_branch(@tree.nodes, @open.last() else 0, top, @tree.nodes.size)
    and if drafted(@has_root(), @pieces) is some(draft) {
      drafts.ends_in_branch(@has_root(), @pieces, draft.open, top)
    }
}

// The tree is what a builder would have after these pieces, and it still has this one's last
// branch.
spec fn Builder.has_grown_to(self, pieces: [Piece], tree: Tree<Text>, top: Int) -> Bool {
  end = @tree.nodes.size
  is_built_from(pieces, tree, @open)
    and tree.nodes.size == node_count(pieces)
    and are_last_branches(tree.nodes, @open)
    and tree.root == @tree.root
    and is_branch(tree.nodes, @open.last() else 0, top, end)
    and nodes_of(tree)[top..end] == nodes_of(@tree)[top..]
    and @pieces.is_prefix_of(pieces)
    and drafted(@has_root(), pieces)?.open == drafted(@has_root(), @pieces)?.open
}

proof fn copy_keeps_branches(tree: Tree<Text>, grown: Tree<Text>, open: [Int], top: Int, end: Int) {
  parent = open.last() else 0

  require are_last_branches(tree.nodes, open), is_branch(tree.nodes, parent, top, end)
  require has_copy(tree.nodes, grown.nodes, parent, top, end)

  claim are_last_branches(grown.nodes, open) and is_branch(grown.nodes, parent, top, end)
}

proof fn copy_is_drafted(
  tree: Tree<Text>,
  grown: Tree<Text>,
  original: [drafts.DraftNode],
  parent: Int,
  top: Int,
) {
  require has_copy(tree.nodes, grown.nodes, parent, top, original.size), 0 <= parent < top
  require nodes_of(tree)[top..original.size] == original[top..]
  claim nodes_of(grown) == drafts.with_copy(nodes_of(tree), parent, original, top)
  claim nodes_of(grown)[top..original.size] == original[top..]
}

proof fn copy_is_built(
  builder: Builder,
  pieces: [Piece],
  tree: Tree<Text>,
  grown: Tree<Text>,
  top: Int,
) {
  (parent, end) = (builder.open.last() else 0, builder.tree.nodes.size)
  longer = pieces + pieces_from(builder.pieces, top)

  require builder.has_just_ended(top), builder.has_grown_to(pieces, tree, top)
  require has_copy(tree.nodes, grown.nodes, parent, top, end), grown.root == tree.root

  claim builder.has_grown_to(longer, grown, top)

  has_root = builder.has_root()
  copy_keeps_branches(tree, grown, builder.open, top, end)
  copy_is_drafted(tree, grown, nodes_of(builder.tree), parent, top)
  if drafted(has_root, builder.pieces) is some(draft) and drafted(has_root, pieces) is some(host) {
    drafts.branch_is_copied(has_root, pieces, host, builder.pieces, draft, top)
  } else if drafted(has_root, longer) is not none {
    drafts.beginning_is_drafted(has_root, longer, builder.pieces.size)
  }
}

// The pieces are the text's first `at`, with their copies written out.
spec fn has_built(counted: Counted, at: Int, pieces: [Piece], nodes: [CountedNode]) -> Bool {
  pieces == expansion(counted, at).pieces
    and copying.are_open_counts(nodes, expansion(counted, at), :number)
}

spec fn with_copies_of(pieces: [Piece], ended: CountedNode?) -> [Piece] {
  node = ended else return pieces
  pieces + pieces_from(pieces, node.before).repeat(node.count.copies)
}

proof fn building_goes_on(
  counted: Counted,
  at: Int,
  nodes: [CountedNode],
  ended: CountedNode?,
  limit: Size,
) {
  require 0 <= at < counted.size(), copying.is_past(counted, at, :number, nodes, ended)
  require counted.added_weight(counted.size()) <= limit

  longer = expansion(counted, at).with_piece(digits_at(counted, at), counted.script.pieces[at])
  claim has_built(counted, at + 1, with_copies_of(longer.pieces, ended), nodes)

  node = ended else return
  begun = longer.unfinished[node.depth]

  // The text is within a limit, so this count fits in an Int.
  prove node.count.copies == counted_texts.copy_count(begun.digits) by {
    counted_texts.piece_adds_copies(counted, at)
    counted_texts.copies_add_weight(longer)
    counted_texts.added_weight_grows(counted, 0, at)
    counted_texts.added_weight_grows(counted, at + 1, counted.size())
  }

  drafts.node_starts_at_head(longer.pieces, begun.start)
}

spec fn stays_as_typed(counted: Counted, pieces: [Piece]) -> Bool {
  counted.written_out().pieces == pieces and counted.added_weight(counted.size()) == 0
}

spec fn is_plain(counted: Counted, text: [u8]) -> Bool {
  counted.is_spelled(text) and stays_as_typed(counted, counted.script.pieces)
}

proof fn spelled_script_is_plain(script: Script, text: [u8]) {
  require script.is_spelled(text)
  claim is_plain(counted_texts.uncounted(script), text)

  counted_texts.plain_text_is_spelled(script, 0)
  counted_texts.uncounted_text_stays(counted_texts.uncounted(script), script.pieces.size)
}
