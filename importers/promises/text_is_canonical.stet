// Relies on the promise that two forms have the same text exactly when their trees are equal.

import trees/canontree { Tree }

fn same_text(a: Tree<Text>, b: Tree<Text>) -> Bool {
  claim result

  text_a = canontree.write(canontree.form(a))
  text_b = canontree.write(canontree.form(b))
  proof canontree.text_is_canonical(a, b)
  _ = canontree.read(text_a) catch _ { return false }
  (text_a == text_b) == (canontree.correspondence(a, b) is not none)
}

fn main() {
  Console.print("{same_text(Tree.new("a", :bag), Tree.new("a", :ring))}")
}
