// Writes a form as text, by walking it depth first from node 0.

part proofs/writing

import ./forms { Form }
import ./notation { Head, Piece, write_pieces }
import ./proofs/rehanging
import ./specs/drafts { Draft, Script, drafted }
import ./specs/pairings { is_correspondence, renumbered }
import ./specs/shapes { Shape, links_in, no_parent }
import ./trees { Node, Tree }

pub fn write(form: Form<Text>) -> Text {
  claim never panics
  claim terminates
  claim is_text_of(result, form)

  var walk = Walk { next_slots: List.filled(form.nodes.size, 0) }

  // Even a form with no root hangs from node 0, so the walk can start there.
  proof form_hangs(form)
  spec unstarted = walk
  walk.enter(form, 0)

  // Entering node 0 puts the walk on track.
  proof walk_starts(unstarted, walk, form)
  while not walk.path.is_empty() {
    decreases walk.work_left(form)

    // The pieces so far stand for the part of the form that's been walked.
    invariant walk.is_on_track(form)

    walk.advance(form)
  }

  text = write_pieces(form.has_root, walk.pieces)
  proof walk_ends(walk, form, text)
  text
}

// `path` has the nodes whose brackets are open, outermost first. `next_slots` says how many of each
// node's links have been written or left out. `order` has the nodes as their labels appear.
type Walk {
  pieces: List<Piece> = [],
  path: List<Int> = [],
  next_slots: List<Int>,
  order: ProofOnly<List<Int>> = proof_only([]),
}

// Writes the next link of the innermost open node, or else its closing bracket.
fn Walk.advance(edit self, form: Form<Text>) {
  proved require @is_on_track(form) and not @path.is_empty()
  claim never panics
  claim @is_on_track(form)
  claim 0 <= @work_left(form) < (old self).work_left(form)

  node = @path[@path.size - 1]
  link = form.nodes[node].links.get(@next_slots[node]) else {
    @pieces.push(:close(form.nodes[node].arrangement))
    _ = @path.pop()
    proof move_stays_on_track(old self, self, self, form)
    return
  }

  @next_slots[node] += 1
  spec between = self
  if @path.get(@path.size - 2) == link { @pieces.push(:back) } else { @enter(form, link) }
  proof move_stays_on_track(old self, between, self, form)
}

fn Walk.enter(edit self, form: Form<Text>, node: Int) {
  proved require 0 <= node < form.nodes.size and @next_slots.size == form.nodes.size
  claim has_entered(old self, self, form, node)

  Node { label, arrangement, links } = form.nodes[node]

  // A link back is left out where it comes first.
  if @path.last() is some(parent) and links.first() == parent { @next_slots[node] = 1 }
  has_brackets = arrangement is not :list or @next_slots[node] < links.size
  @pieces.push(:head(Head { label, brackets: if has_brackets { arrangement } else { none } }))
  if has_brackets { @path.push(node) }
  @order = proof_only(@order + [node])
}
