#!/bin/sh
# For each kind of label, adds the package to a new program that relies on the claims of every call.
# A program proves those again for its own label, without the proofs that are saved in proofs/, so
# `stet prove` can pass here and still fail for a user. Run this from the package's folder.
set -eu

package=$PWD
work=$(mktemp -d)
trap 'rm -rf "$work"' EXIT

stet new "$work/importer" tool empty > /dev/null
cd "$work/importer"
stet add "$package" trees/canontree > /dev/null

# Takes a label's type, and a value of it.
prove_with() {
  cat > src/main.stet << END
import trees/canontree { Tree }

pub data Screw { thread: Text, length: Int }

Screw is Ordered

type Label = $1

fn ask_everything(a: Tree<Label>, b: Tree<Label>) -> Bool {
  claim never panics
  claim terminates
  claim result

  var grown = canontree.form(a).tree().without_root()
  grown.add(0, b.nodes[0].label, :bag)
  (canontree.form(a) == canontree.form(b)) == (canontree.correspondence(a, b) is not none)
    and canontree.standardize(grown).positions.size == a.nodes.size + 1
    and canontree.symmetric_positions(a).size > 0
    and canontree.interchangeable_branches(a).size > 0
    and canontree.centers(a).size <= 2
}

fn goes_to_text(tree: Tree<Label>, text: Str) -> Bool {
  claim never panics
  claim terminates

  named = tree.map_labels(_ => copy text)
  again = canontree.read(canontree.write(canontree.form(named))) catch _ { return false }
  again.nodes.size == tree.nodes.size
}

fn main() {
  label: Label = $2
  a = Tree<Label>.from_edges([(label, :bag)], [])
  Console.print("{ask_everything(a, Tree.new(label, :ring))} {goes_to_text(a, "part")}")
}
END

  echo "Labels of type $1:"
  stet prove --thorough --fresh
}

prove_with Int 8
prove_with Text '"M3"'
prove_with '(Text, Int)' '("M3", 8)'
prove_with Screw 'Screw { thread: "M3", length: 8 }'
