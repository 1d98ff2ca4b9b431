// Relies on the calls that ask about a tree, for a label type of its own. slow/importers.sh also
// tries this with other kinds of label, by replacing the lines that give `Label` and `label`.

import trees/canontree { Tree }

pub data Screw { thread: Text, length: Int }

Screw is Ordered

type Label = Screw

fn ask_everything(a: Tree<Label>, b: Tree<Label>) -> Bool {
  claim never panics
  claim terminates
  claim result

  var grown = canontree.form(a).tree().without_root()
  grown.add(0, b.nodes[0].label, :bag)
  (canontree.form(a) == canontree.form(b)) == (canontree.correspondence(a, b) is not none)
    and canontree.standardize(grown).positions.size == a.nodes.size + 1
    and canontree.symmetric_positions(a).size > 0
    and canontree.interchangeable_branches(a).size > 0
    and canontree.centers(a).size <= 2
}

fn goes_to_text(tree: Tree<Label>, text: Str) -> Bool {
  claim never panics
  claim terminates

  named = tree.map_labels(_ => copy text)
  again = canontree.read(canontree.write(canontree.form(named))) catch _ { return false }
  again.nodes.size == tree.nodes.size
}

fn main() {
  label: Label = Screw { thread: "M3", length: 8 }
  a = Tree<Label>.from_edges([(label, :bag)], [])
  Console.print("{ask_everything(a, Tree.new(label, :ring))} {goes_to_text(a, "part")}")
}
