// Rearranges and renumbers a tree into its standard form.

part proofs/forms

import ./proofs/layouts { is_layout, sketch_tells_child, sketch_tells_link }
import ./proofs/matching { is_ranking_of, partners_rank_alike }
import ./proofs/walks { agree, has_walked, is_breadth_first }
import ./ranking { Ranking, parent_rank }
import ./specs/pairings {
  Pairing, are_equal, are_inverses, correspondences_meet, is_correspondence, is_partner,
  pairs_roots, renumbered, renumbering_keeps_order_allowed, turns_into,
}
import ./specs/ranked_trees { Ranked, ranks_follow_sketches }
import ./specs/shapes { Shape, is_tree, tops_are_valid }
import ./trees { Node, Tree }

// A tree in its standard arrangement, to compare with `==` or use as a key. It holds the whole tree
// and no digest, so different trees can't collide.
//
// The nodes are numbered breadth first. Node 0 is the root or a center, and node 1 is the other
// center if there are two.
pub type Form<Label: Owned> { pub readonly nodes: List<Node<Label>>, pub readonly has_root: Bool }
  claim is_tree(@nodes, if @has_root { 0 } else { none })

// A tree's form, and where its nodes went. Node `n` of the tree is node `positions[n]` of the form,
// and node `p` of the form is node `originals[p]` of the tree.
pub data Standardized<Label: Owned> {
  form: Form<Label>,
  positions: List<Int>,
  originals: List<Int>,
}

pub fn standardize<Label: Owned + Copy + Ordered>(tree: Tree<Label>) -> Standardized<Label> {
  claim never panics
  claim is_correspondence(tree.nodes, result.form.nodes, result.positions)
  claim are_inverses(result.positions, result.originals)
  claim result.form.has_root == (tree.root is not none)
  claim if tree.root is some(root) { result.positions[root] == 0 }
  claim is_form_of(result.form, tree)

  ranking = Ranking.of(tree)
  links = List.filled_by(tree.nodes.size, node => ranking.arranged_links(tree, node))
  tops = ranking.arranged_tops()
  spec ranked = ranking.model(tree)
  spec layout = Shape { ..ranked.shape, links, top: tops[0], twin: tops[tops.size - 1] }
  proof layouts.standard_links_lay_out(layout, ranked)
  (positions, originals) = number_breadth_first(links, tops, proof_only(layout))
  prove every node in originals { 0 <= node < links.size }
  prove every n in 0..links.size {
    every link in links[n] { 0 <= link < positions.size }
  } by {
    shapes.link_is_valid(layout, n, link)
  }

  nodes = originals.map(node => Node<Label> {
    label: tree.nodes[node].label,
    arrangement: tree.nodes[node].arrangement,
    links: links[node].map(link => positions[link]),
  })

  prove every n in 0..tree.nodes.size {
    is_partner(tree.nodes[n], nodes[positions[n]], positions)
  } by {
    renumbering_keeps_order_allowed(
      links[n],
      tree.nodes[n].links,
      tree.nodes[n].arrangement,
      positions,
    )
  }

  proof form_is_tree(tree, nodes, positions)
  form = Form { nodes, has_root: tree.root is not none }
  proof layouts.levels_keep_layout(layout, ranked, positions)
  proof traversal_gives_form(
    Traversal { ranked, layout: Shape { ..layout, levels: positions }, order: originals },
    tree,
    form,
  )
  Standardized { form, positions, originals }
}

// Pairs each node of one tree with the node of the other that has the same place in their form.
pub fn correspondence<Label: Owned + Copy + Ordered>(
  from: Tree<Label>,
  to: Tree<Label>,
) -> List<Int>? {
  claim never panics
  claim if standardize(from) returns a and standardize(to) returns b {
    (result is not none) == (a.form == b.form)
  }

  claim (result is not none) == are_equal(from, to)
  claim if result is some(partners) { turns_into(from, to, partners) }
  claim if identical(from, to) and result is some(partners) {
    every n, partner in partners { partner == n }
  }

  if from.nodes.size != to.nodes.size { return none }
  source = standardize(from)
  target = standardize(to)
  proof forms_are_exact(from, to, source, target)
  if source.form != target.form { return none }
  partners = source.positions.map(position => target.originals[position])
  proof correspondences_meet(
    from.nodes, to.nodes, source.form.nodes, source.positions, target.positions, target.originals,
    partners,
  )
  partners
}

// Returns the standard arrangement as a tree of its own.
pub fn Form.tree<Label: Owned + Copy>(self) -> Tree<Label> {
  claim never panics
  claim terminates
  claim identical(result.nodes, @nodes) and result.root == if @has_root { 0 } else { none }

  (if @has_root { Tree.rooted(@nodes, 0) } else { Tree.unrooted(@nodes) }) catch _ {
    panic("a form is made from a tree")
  }
}

// The position of a node that a walk has yet to reach.
pub const unplaced = -1

// Returns each node's new number, and the node that has each new number.
fn number_breadth_first(
  links: [List<Int>],
  tops: [Int],
  layout: ProofOnly<Shape>,
) -> (List<Int>, List<Int>) {
  proved require layout.is_valid() and layout.links == links and layout.tops() == tops
  claim result.0.size == links.size and are_inverses(result.0, result.1)
  claim if tops.size > 0 { result.0[tops[0]] == 0 }
  claim Shape { ..layout, levels: result.0 }.is_valid()
  claim is_breadth_first(Shape { ..layout, levels: result.0 }, result.1)

  var positions = List.filled(links.size, unplaced), originals = List<Int>()
  proof tops_are_valid(layout)
  proof unfold with_new(positions, originals, tops) 3
  number_new(tops, edit positions, edit originals)
  proof walks.walk_starts(layout, originals, positions)
  for visited in 0..links.size {
    invariant has_walked(layout, originals, positions, visited, 0) and visited <= originals.size

    proof walks.walk_goes_on(layout, originals, positions, visited)
    node = originals.get(visited) else panic("a tree is connected")
    proof walks.walk_agrees(layout, originals, positions, visited, 0)
    proof new_numbers_follow_links(layout, positions, originals, visited, links[node].size)
    number_new(links[node], edit positions, edit originals)
    proof walks.walk_moves_on(layout, originals, positions, visited)
  }

  proof walks.walk_ends(layout, originals, positions)
  (positions, originals)
}

fn number_new(nodes: [Int], edit positions: [Int], edit originals: List<Int>) {
  proved require agree(positions, originals)
  claim agree(positions, originals) and (old originals).is_prefix_of(originals)
  claim (positions[..], originals[..]) == with_new(old positions, old originals, nodes)
  claim if (old originals).is_empty() and nodes.size > 0 {
    originals.size > 0 and originals[0] == nodes[0]
  }

  for at, node in nodes {
    invariant (positions[..], originals[..]) == with_new(old positions, old originals, nodes[..at])

    if positions[node] != unplaced { continue }
    positions[node] = originals.size
    originals.push(node)
  }
}
