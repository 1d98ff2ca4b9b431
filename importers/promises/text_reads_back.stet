// Relies on the promise that reading a form's text gives a tree with that same form.

import trees/canontree { Tree }

fn reads_back(tree: Tree<Text>) -> Bool {
  claim result

  saved = canontree.form(tree)
  text = canontree.write(saved)
  proof canontree.text_reads_back(tree)
  again = canontree.read(text) catch _ { return false }
  canontree.form(again) == saved
}

fn main() { Console.print("{reads_back(Tree.new("a", :bag))}") }
