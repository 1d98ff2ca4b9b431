#!/bin/sh
# Proves and releases programs that rely on the package's public promises. A program proves those
# again, without the proofs that are saved in proofs/, so one that only just passes here can fail
# for a user. Run this from the package's folder, after any change to a claim or its proof.
set -eu

package=$PWD
work=$(mktemp -d)
trap 'rm -rf "$work"' EXIT

# Takes a title, and a program's source as its input. Each program gets a new project.
rely_on() (
  echo "Relying on $1:"
  project=$(mktemp -d "$work/XXXXXX")/importer
  stet new "$project" tool empty > /dev/null
  cd "$project"
  cat > src/main.stet
  stet add "$package" trees/canontree > /dev/null
  stet prove --thorough --fresh
  stet release
)

rely_on 'text_reads_back' << 'END'
import trees/canontree { Tree }

fn reads_back(tree: Tree<Text>) -> Bool {
  claim result

  saved = canontree.form(tree)
  text = canontree.write(saved)
  proof canontree.text_reads_back(tree)
  again = canontree.read(text) catch _ { return false }
  canontree.form(again) == saved
}

fn main() { Console.print("{reads_back(Tree.new("a", :bag))}") }
END

rely_on 'text_is_canonical' << 'END'
import trees/canontree { Tree }

fn same_text(a: Tree<Text>, b: Tree<Text>) -> Bool {
  claim result

  text_a = canontree.write(canontree.form(a))
  text_b = canontree.write(canontree.form(b))
  proof canontree.text_is_canonical(a, b)
  _ = canontree.read(text_a) catch _ { return false }
  (text_a == text_b) == (canontree.correspondence(a, b) is not none)
}

fn main() { Console.print("{same_text(Tree.new("a", :bag), Tree.new("a", :ring))}") }
END

rely_on 'counts_read_as_copies' << 'END'
import trees/canontree { Counted, Head, Piece, Script }

fn reads_as_copies(short: Text, long: Text, max_copies: Size) -> Bool {
  claim every counted: Counted {
    if counted.is_spelled(short) and counted.written_out().is_spelled(long) {
      succeeds and result == (counted.added_weight(counted.size()) <= max_copies)
    }
  }

  proof canontree.counts_read_as_copies(short, long, max_copies)
  written_out = canontree.read(long, max_copies)
  tree = canontree.read(short, max_copies) catch _ { return false }
  tree == written_out
}

fn reads_a_pair() -> Bool {
  claim succeeds and result

  spec pieces: List<Piece> = [
    :head(Head { label: "k", brackets: :bag }),
    :head(Head { label: "a", brackets: none }),
    :close(:bag),
  ]
  spec counted = Counted { script: Script { has_root: true, pieces }, counts: [[], ['2']] }
  prove counted.is_spelled(`k{2*a}`)
  prove counted.written_out().pieces == [pieces[0], pieces[1], pieces[1], pieces[2]]
  prove counted.written_out().is_spelled(`k{a a}`)
  prove counted.added_weight(3) == 1
  reads_as_copies(`k{2*a}`, `k{a a}`, 1)
}

fn main() { Console.print("{reads_a_pair()}") }
END

rely_on 'forms and correspondences' << 'END'
import trees/canontree { Tree }

fn same_form(a: Tree<Text>, b: Tree<Text>) -> Bool {
  claim result

  proof canontree.form_is_canonical(a, b)
  (canontree.form(a) == canontree.form(b)) == (canontree.correspondence(a, b) is not none)
}

fn keeps_node(tree: Tree<Text>, node: Size) -> Bool {
  require node < tree.nodes.size
  claim result

  standard = canontree.standardize(tree)
  at = standard.positions[node]
  standard.form == canontree.form(tree)
    and standard.originals[at] == node
    and standard.form.tree().nodes[at].label == tree.nodes[node].label
    and (tree.root != node or at == 0)
}

fn pairs_alike(a: Tree<Text>, b: Tree<Text>, node: Size) -> Bool {
  require node < a.nodes.size
  claim result

  partners = canontree.correspondence(a, b) else return true
  b.nodes[partners[node]].label == a.nodes[node].label
    and (a.root != node or b.root == partners[node])
}

fn pairs_with_itself(tree: Tree<Text>, node: Size) -> Bool {
  require node < tree.nodes.size
  claim result

  partners = canontree.correspondence(tree, tree) else return true
  partners[node] == node
}

fn main() {
  (a, b) = (Tree<Text>.new("a", :bag), Tree<Text>.new("a", :ring))
  Console.print("{same_form(a, b)} {keeps_node(a, 0)}")
  Console.print("{pairs_alike(a, b, 0)} {pairs_with_itself(a, 0)}")
}
END

rely_on 'groups and centers' << 'END'
import trees/canontree { Tree }

fn symmetric_are_alike(tree: Tree<Text>, number: Size, at: Size) -> Bool {
  claim result

  groups = canontree.symmetric_positions(tree)
  group = groups.get(number) else return true
  node = group.get(at) else return true
  first = group[0]
  prove 0 <= node < tree.nodes.size and 0 <= first < tree.nodes.size
  prove groups.find_where(other => other.has(node)) == number
  prove groups.find_where(other => other.has(first)) == number
  tree.nodes[node].label == tree.nodes[first].label
}

fn interchangeable_are_alike(tree: Tree<Text>, number: Size, at: Size) -> Bool {
  claim result

  groups = canontree.interchangeable_branches(tree)
  group = groups.get(number) else return true
  node = group.get(at) else return true
  first = group[0]
  prove 0 <= node < tree.nodes.size and 0 <= first < tree.nodes.size
  prove groups.find_where(other => other.has(node)) == number
  prove groups.find_where(other => other.has(first)) == number
  tree.nodes[node].label == tree.nodes[first].label
}

fn center_ignores_root(tree: Tree<Text>) -> Bool {
  claim result

  canontree.centers(tree.without_root()).has(canontree.centers(tree)[0])
}

fn main() {
  tree = Tree<Text>.new("a", :bag)
  Console.print("{symmetric_are_alike(tree, 0, 0)} {interchangeable_are_alike(tree, 0, 0)}")
  Console.print("{center_ignores_root(tree)}")
}
END

rely_on 'the calls that make a tree' << 'END'
import trees/canontree { Tree }

data NotANumber {}

fn grows(top: Text, leaf: Text) -> Bool {
  claim never panics
  claim result

  var tree = Tree<Text>.new(top, :bag)
  node = tree.add(0, leaf, :ring)
  tree.nodes[0].label == top
    and tree.nodes[node].label == leaf
    and tree.nodes[0].links == [node]
    and tree.without_root().nodes[node].links == [0]
}

fn is_accepted(tree: Tree<Text>) -> Bool {
  claim succeeds and result

  again = if tree.root is some(root) {
    Tree.rooted(tree.nodes, root)
  } else {
    Tree.unrooted(tree.nodes)
  }

  again.nodes == tree.nodes and again.root == tree.root
}

fn joins(left: Text, right: Text) -> Bool {
  claim if succeeds { result }

  tree = Tree<Text>.from_edges([(left, :bag), (right, :ring)], [(0, 1)])
  tree.root is none and tree.nodes[1].label == right and tree.nodes[1].links == [0]
}

fn converts(tree: Tree<Text>) -> Bool {
  claim if succeeds { result }

  numbered = tree.map_labels(label => label.to_int() else fail NotANumber {})
  numbered.root == tree.root
    and numbered.nodes[0].links == tree.nodes[0].links
    and tree.nodes[0].label.to_int() == numbered.nodes[0].label
}

fn main() {
  tree = Tree<Text>.new("1", :bag)
  Console.print("{grows("a", "b")} {is_accepted(tree)} {joins("a", "b")} {converts(tree)}")
}
END
