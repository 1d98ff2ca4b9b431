// Relies on the promises of the calls that make a tree.

import trees/canontree { Tree }

data NotANumber {}

fn grows(top: Text, leaf: Text) -> Bool {
  claim never panics
  claim result

  var tree = Tree<Text>.new(top, :bag)
  node = tree.add(0, leaf, :ring)
  tree.nodes[0].label == top
    and tree.nodes[node].label == leaf
    and tree.nodes[0].links == [node]
    and tree.without_root().nodes[node].links == [0]
}

fn is_accepted(tree: Tree<Text>) -> Bool {
  claim succeeds and result

  again = if tree.root is some(root) {
    Tree.rooted(tree.nodes, root)
  } else {
    Tree.unrooted(tree.nodes)
  }

  again.nodes == tree.nodes and again.root == tree.root
}

fn joins(left: Text, right: Text) -> Bool {
  claim if succeeds { result }

  tree = Tree<Text>.from_edges([(left, :bag), (right, :ring)], [(0, 1)])
  tree.root is none and tree.nodes[1].label == right and tree.nodes[1].links == [0]
}

fn converts(tree: Tree<Text>) -> Bool {
  claim if succeeds { result }

  numbered = tree.map_labels(label => label.to_int() else fail NotANumber {})
  numbered.root == tree.root
    and numbered.nodes[0].links == tree.nodes[0].links
    and tree.nodes[0].label.to_int() == numbered.nodes[0].label
}

fn main() {
  tree = Tree<Text>.new("1", :bag)
  Console.print("{grows("a", "b")} {is_accepted(tree)} {joins("a", "b")} {converts(tree)}")
}
