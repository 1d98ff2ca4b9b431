#!/bin/sh
# Proves and releases programs that rely on the package's public promises. A program proves those
# again, without the proofs that are saved in proofs/, so one that only just passes here can fail
# for a user. Run this from the package's folder, after any change to a claim or its proof.
set -eu

package=$PWD
work=$(mktemp -d)
trap 'rm -rf "$work"' EXIT

# Takes a title, and a program's source as its input. Each program gets a new project.
rely_on() (
  echo "Relying on $1:"
  project=$(mktemp -d "$work/XXXXXX")/importer
  stet new "$project" tool empty > /dev/null
  cd "$project"
  cat > src/main.stet
  stet add "$package" trees/canontree > /dev/null
  stet prove --thorough --fresh
  stet release
)

rely_on 'text_reads_back' << 'END'
import trees/canontree { Tree }

fn reads_back(tree: Tree<Text>) -> Bool {
  claim result

  saved = canontree.form(tree)
  text = canontree.write(saved)
  proof canontree.text_reads_back(tree)
  again = canontree.read(text) catch _ { return false }
  canontree.form(again) == saved
}

fn main() { Console.print("{reads_back(Tree.new("a", :bag))}") }
END

rely_on 'text_is_canonical' << 'END'
import trees/canontree { Tree }

fn same_text(a: Tree<Text>, b: Tree<Text>) -> Bool {
  claim result

  text_a = canontree.write(canontree.form(a))
  text_b = canontree.write(canontree.form(b))
  proof canontree.text_is_canonical(a, b)
  _ = canontree.read(text_a) catch _ { return false }
  (text_a == text_b) == (canontree.correspondence(a, b) is not none)
}

fn main() { Console.print("{same_text(Tree.new("a", :bag), Tree.new("a", :ring))}") }
END
