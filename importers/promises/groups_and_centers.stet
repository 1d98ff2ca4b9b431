// Relies on the promises of `symmetric_positions`, `interchangeable_branches` and `centers`.

import trees/canontree { Tree }

fn symmetric_are_alike(tree: Tree<Text>, number: Size, at: Size) -> Bool {
  claim result

  groups = canontree.symmetric_positions(tree)
  group = groups.get(number) else return true
  node = group.get(at) else return true
  first = group[0]
  prove 0 <= node < tree.nodes.size and 0 <= first < tree.nodes.size
  prove groups.find_where(other => other.has(node)) == number
  prove groups.find_where(other => other.has(first)) == number
  tree.nodes[node].label == tree.nodes[first].label
}

fn interchangeable_are_alike(tree: Tree<Text>, number: Size, at: Size) -> Bool {
  claim result

  groups = canontree.interchangeable_branches(tree)
  group = groups.get(number) else return true
  node = group.get(at) else return true
  first = group[0]
  prove 0 <= node < tree.nodes.size and 0 <= first < tree.nodes.size
  prove groups.find_where(other => other.has(node)) == number
  prove groups.find_where(other => other.has(first)) == number
  tree.nodes[node].label == tree.nodes[first].label
}

fn center_ignores_root(tree: Tree<Text>) -> Bool {
  claim result

  canontree.centers(tree.without_root()).has(canontree.centers(tree)[0])
}

fn main() {
  tree = Tree<Text>.new("a", :bag)
  Console.print("{symmetric_are_alike(tree, 0, 0)} {interchangeable_are_alike(tree, 0, 0)}")
  Console.print("{center_ignores_root(tree)}")
}
