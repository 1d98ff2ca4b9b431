// Makes trees, and calls `read` and `centers`, in a file that says `must not panic`.

must not panic

import trees/canontree { Tree }

fn main() {
  var tree = canontree.read(`k{2*a}`) catch _ { return }
  tree.add(0, "b", :list)
  _ = canontree.centers(tree.without_root())
  _ = Tree<Text>.new("a", :bag).map_labels(label => label.size)
  _ = Tree.rooted(tree.nodes, 0) catch _ { return }
  _ = Tree.unrooted(tree.nodes) catch _ { return }
  _ = Tree<Int>.from_edges([(1, :bag), (2, :bag)], [(0, 1)]) catch _ { return }
}
