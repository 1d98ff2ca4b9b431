#!/bin/sh
# Adds the package to a new program, and proves there that its calls never panic. A program proves
# the package's claims again for its own labels, without the proofs that are saved in proofs/, so
# `stet prove` can pass here and still fail for a user. Run this from the package's folder.
set -eu

package=$PWD
work=$(mktemp -d)
trap 'rm -rf "$work"' EXIT

stet new "$work/importer" tool empty > /dev/null
cd "$work/importer"
stet add "$package" trees/canontree > /dev/null

cat > src/main.stet << END
import trees/canontree { Tree }

fn are_same(a: Tree<Text>, b: Tree<Text>) -> Bool {
  claim never panics

  canontree.form(a) == canontree.form(b)
}

fn main() {
  tree = Tree<Text>.new("wheel", :ring)
  Console.print("{are_same(tree, tree)}")
}
END

stet prove --thorough --fresh
