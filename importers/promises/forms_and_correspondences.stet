// Relies on the promises of `form`, `standardize` and `correspondence`.

import trees/canontree { Tree }

fn same_form(a: Tree<Text>, b: Tree<Text>) -> Bool {
  claim result

  proof canontree.form_is_canonical(a, b)
  (canontree.form(a) == canontree.form(b)) == (canontree.correspondence(a, b) is not none)
}

fn keeps_node(tree: Tree<Text>, node: Size) -> Bool {
  require node < tree.nodes.size
  claim result

  standard = canontree.standardize(tree)
  at = standard.positions[node]
  standard.form == canontree.form(tree)
    and standard.originals[at] == node
    and standard.form.tree().nodes[at].label == tree.nodes[node].label
    and (tree.root != node or at == 0)
}

fn pairs_alike(a: Tree<Text>, b: Tree<Text>, node: Size) -> Bool {
  require node < a.nodes.size
  claim result

  partners = canontree.correspondence(a, b) else return true
  b.nodes[partners[node]].label == a.nodes[node].label
    and (a.root != node or b.root == partners[node])
}

fn pairs_with_itself(tree: Tree<Text>, node: Size) -> Bool {
  require node < tree.nodes.size
  claim result

  partners = canontree.correspondence(tree, tree) else return true
  partners[node] == node
}

fn main() {
  (a, b) = (Tree<Text>.new("a", :bag), Tree<Text>.new("a", :ring))
  Console.print("{same_form(a, b)} {keeps_node(a, 0)}")
  Console.print("{pairs_alike(a, b, 0)} {pairs_with_itself(a, 0)}")
}
