// Rearranges and renumbers a tree into its standard form.

import ./pairings {
  are_inverses, correspondences_meet, is_correspondence, is_partner, pairs_roots,
  renumbering_keeps_order_allowed,
}
import ./ranking { Ranking }
import ./trees { Node, Tree }

// A tree in its standard arrangement, to compare with `==` or use as a key. It holds the whole tree
// and no digest, so different trees can't collide.
//
// The nodes are numbered breadth first. Node 0 is the root or a center, and node 1 is the other
// center if there are two.
pub type Form<Label: Owned> { pub readonly nodes: List<Node<Label>>, pub readonly has_root: Bool }

// A tree's form, and where its nodes went. Node `n` of the tree is node `positions[n]` of the form,
// and node `p` of the form is node `originals[p]` of the tree.
pub data Standardized<Label: Owned> {
  form: Form<Label>,
  positions: List<Int>,
  originals: List<Int>,
}

pub fn standardize<Label: Owned + Copy + Ordered>(tree: Tree<Label>) -> Standardized<Label> {
  claim is_correspondence(tree.nodes, result.form.nodes, result.positions)
  claim are_inverses(result.positions, result.originals)
  claim result.form.has_root == (tree.root is not none)
  claim if tree.root is some(root) { result.positions[root] == 0 }

  ranking = Ranking.of(tree)
  links = List.filled_by(tree.nodes.size, node => ranking.arranged_links(tree, node))
  (positions, originals) = number_breadth_first(links, ranking.arranged_tops())
  nodes = originals.map(node => Node<Label> {
    label: tree.nodes[node].label,
    arrangement: tree.nodes[node].arrangement,
    links: links[node].map(link => positions[link]),
  })

  prove every n in 0..tree.nodes.size {
    is_partner(tree.nodes[n], nodes[positions[n]], positions)
  } by {
    renumbering_keeps_order_allowed(
      links[n],
      tree.nodes[n].links,
      tree.nodes[n].arrangement,
      positions,
    )
  }

  Standardized { form: Form { nodes, has_root: tree.root is not none }, positions, originals }
}

// Pairs each node of one tree with the node of the other that has the same place in their form.
pub fn correspondence<Label: Owned + Copy + Ordered>(
  from: Tree<Label>,
  to: Tree<Label>,
) -> List<Int>? {
  claim if standardize(from) returns a and standardize(to) returns b {
    (result is not none) == (a.form == b.form)
  }

  claim if result is some(partners) {
    is_correspondence(from.nodes, to.nodes, partners) and pairs_roots(from.root, to.root, partners)
  }

  if from.nodes.size != to.nodes.size { return none }
  source = standardize(from)
  target = standardize(to)
  if source.form != target.form { return none }
  partners = source.positions.map(position => target.originals[position])
  proof correspondences_meet(
    from.nodes, to.nodes, source.form.nodes, source.positions, target.positions, target.originals,
    partners,
  )
  partners
}

// Returns the standard arrangement as a tree of its own.
pub fn Form.tree<Label: Owned + Copy>(self) -> Tree<Label> {
  claim identical(result.nodes, @nodes) and result.root == if @has_root { 0 } else { none }

  (if @has_root { Tree.rooted(@nodes, 0) } else { Tree.unrooted(@nodes) }) catch _ {
    panic("a form is made from a tree")
  }
}

const unnumbered = -1

// Returns each node's new number, and the node that has each new number.
fn number_breadth_first(links: [List<Int>], tops: [Int]) -> (List<Int>, List<Int>) {
  claim result.0.size == links.size and are_inverses(result.0, result.1)
  claim if tops.size > 0 { result.0[tops[0]] == 0 }

  var positions = List.filled(links.size, unnumbered), originals = List<Int>()
  number_new(tops, edit positions, edit originals)
  for visited in 0..links.size {
    node = originals.get(visited) else panic("a tree is connected")
    number_new(links[node], edit positions, edit originals)
  }

  proof pigeonhole_in_range(originals, node => node, 0, links.size)
  (positions, originals)
}

fn number_new(nodes: [Int], edit positions: [Int], edit originals: List<Int>) {
  proved require agree(positions, originals)
  claim agree(positions, originals) and (old originals).is_prefix_of(originals)
  claim if (old originals).is_empty() and nodes.size > 0 {
    originals.size > 0 and originals[0] == nodes[0]
  }

  for node in nodes {
    if positions[node] != unnumbered { continue }
    positions[node] = originals.size
    originals.push(node)
  }
}

// The two lists undo each other, for the nodes that have a number so far.
spec fn agree(positions: [Int], originals: [Int]) -> Bool {
  (every p in 0..originals.size {
    0 <= originals[p] < positions.size and positions[originals[p]] == p
  })
    and every n in 0..positions.size {
      positions[n] == unnumbered
        or (0 <= positions[n] < originals.size and originals[positions[n]] == n)
    }
}
