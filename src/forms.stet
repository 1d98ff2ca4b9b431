// Rearranges and renumbers a tree into its standard form.

import ./ranking { Ranking }
import ./trees { Node, Tree }

// A tree in its standard arrangement, to compare with `==` or use as a key. It holds the whole tree
// and no digest, so different trees can't collide.
//
// The nodes are numbered breadth first. Node 0 is the root or a center, and node 1 is the other
// center if there are two.
pub type Form<Label: Owned> { pub readonly nodes: List<Node<Label>>, pub readonly has_root: Bool }

// A tree's form, and where its nodes went. Node `n` of the tree is node `positions[n]` of the form,
// and node `p` of the form is node `originals[p]` of the tree.
pub data Standardized<Label: Owned> {
  form: Form<Label>,
  positions: List<Int>,
  originals: List<Int>,
}

pub fn standardize<Label: Owned + Copy + Ordered>(tree: Tree<Label>) -> Standardized<Label> {
  ranking = Ranking.of(tree)
  links = List.filled_by(tree.nodes.size, node => ranking.arranged_links(tree, node))
  (positions, originals) = number_breadth_first(links, ranking.arranged_tops())
  nodes = originals.map(node => Node<Label> {
    label: tree.nodes[node].label,
    arrangement: tree.nodes[node].arrangement,
    links: links[node].map(link => positions[link]),
  })

  Standardized { form: Form { nodes, has_root: tree.root is not none }, positions, originals }
}

// Pairs each node of one tree with the node of the other that has the same place in their form.
pub fn correspondence<Label: Owned + Copy + Ordered>(
  from: Tree<Label>,
  to: Tree<Label>,
) -> List<Int>? {
  if from.nodes.size != to.nodes.size { return none }
  source = standardize(from)
  target = standardize(to)
  if source.form != target.form { return none }
  source.positions.map(position => target.originals[position])
}

// Returns the standard arrangement as a tree of its own.
pub fn Form.tree<Label: Owned + Copy>(self) -> Tree<Label> {
  (if @has_root { Tree.rooted(@nodes, 0) } else { Tree.unrooted(@nodes) }) catch _ {
    panic("a form is made from a tree")
  }
}

const unnumbered = -1

// Returns each node's new number, and the node that has each new number.
fn number_breadth_first(links: [List<Int>], tops: [Int]) -> (List<Int>, List<Int>) {
  var positions = List.filled(links.size, unnumbered), originals = List<Int>()
  number_new(tops, edit positions, edit originals)
  for visited in 0..links.size {
    node = originals.get(visited) else panic("a tree is connected")
    number_new(links[node], edit positions, edit originals)
  }

  (positions, originals)
}

fn number_new(nodes: [Int], edit positions: [Int], edit originals: List<Int>) {
  for node in nodes {
    if positions[node] != unnumbered { continue }
    positions[node] = originals.size
    originals.push(node)
  }
}
