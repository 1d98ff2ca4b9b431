#!/bin/sh
# A NaN doesn't equal itself, so a tree that held one wouldn't have its own form. No proof covers
# that, so this checks that each call which compares labels refuses floats.
set -eu

mkdir -p tmp

for call in 'form(tree)' 'standardize(tree)' 'correspondence(tree, tree)' \
  'symmetric_positions(tree)' 'interchangeable_branches(tree)'; do
  cat > tmp/floats.stet << END
import canontree { Tree }

fn main() {
  tree = Tree<F64>.new(0.5, :bag)
  _ = canontree.$call
}
END

  if ! stet check tmp/floats.stet 2>&1 | grep -q 'unmet-trait.*needs a key'; then
    echo "$call didn't refuse floats" >&2
    exit 1
  fi
done

rm tmp/floats.stet
