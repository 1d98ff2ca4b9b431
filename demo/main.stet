// A program that uses the package. It sorts fan assemblies into designs, matches the parts of two
// that are the same, and recognizes a molecule that was written from two different atoms.

import canontree { Arrangement, Form, Tree }

// The program's own nested type, which it turns into a Tree.
data Part { name: Text, arrangement: Arrangement = :list, parts: List<Part> = [] }

fn tree_of(whole: Part) -> Tree<Text> {
  var tree = Tree<Text>.new(whole.name, whole.arrangement)
  add_parts(edit tree, 0, whole)
  tree
}

fn add_parts(edit tree: Tree<Text>, node: Int, whole: Part) {
  for part in whole.parts {
    add_parts(edit tree, tree.add(node, part.name, part.arrangement), part)
  }
}

fn assembly(name: Str, arrangement: Arrangement, names: [Str]) -> Part {
  Part { name, arrangement, parts: names.map(each_name => Part { name: each_name }) }
}

// A rotor can be turned, and screws come loose in a bag.
fn fan(blades: [Str], screws: [Str]) -> Tree<Text> {
  parts: List<Part> = [assembly("rotor", :ring, blades), assembly("screws", :bag, screws)]
  tree_of(Part { name: "fan", parts })
}

fn print_groups(title: Str, tree: Tree<Text>, groups: [List<Int>]) {
  for group in groups {
    if group.size > 1 {
      Console.print("{title}: {tree.nodes[group[0]].label} at {group}")
    }
  }
}

fn compare_fans() {
  fans = [
    fan(["long", "short", "long", "short"], ["M3", "M4"]),
    fan(["long", "long", "short", "short"], ["M3", "M4"]),
    fan(["short", "long", "short", "long"], ["M4", "M3"]),
  ]

  var designs = Map<Form<Text>, List<Int>>()
  for number, tree in fans { designs.get_or_insert(canontree.form(tree), []).push(number) }
  Console.print("fans by design: {designs.values()}")

  if canontree.correspondence(fans[0], fans[2]) is some(partners) {
    Console.print("fan 0's parts are fan 2's {partners}")
  }

  print_groups("symmetric in fan 0", fans[0], canontree.symmetric_positions(fans[0]))
  print_groups("symmetric in fan 1", fans[1], canontree.symmetric_positions(fans[1]))
  print_groups("interchangeable in fan 1", fans[1], canontree.interchangeable_branches(fans[1]))
}

fn molecule(atoms: [Str], bonds: [(Int, Int)]) -> Tree<Text> {
  Tree<Text>.from_edges(atoms.map(atom => (copy atom, Arrangement.bag)), bonds)
}

fn compare_molecules() {
  isopropanol = molecule(["C", "C", "C", "O"], [(0, 1), (1, 2), (1, 3)])
  from_oxygen = molecule(["O", "C", "C", "C"], [(0, 3), (3, 1), (3, 2)])
  propanol = molecule(["C", "C", "C", "O"], [(0, 1), (1, 2), (2, 3)])
  known = canontree.form(isopropanol)
  Console.print("isopropanol from its oxygen is the same: {canontree.form(from_oxygen) == known}")
  Console.print("propanol is the same: {canontree.form(propanol) == known}")
  print_groups("symmetric in isopropanol", isopropanol, canontree.symmetric_positions(isopropanol))
}

fn main() {
  compare_fans()
  compare_molecules()
}
