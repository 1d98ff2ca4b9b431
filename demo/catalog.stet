// Saves a catalog of designs, one on each line, and loads it again. The README shows this program.

import canontree { Form }
import io

fn save(catalog: Set<Form<Text>>, file: Path) {
  lines = catalog.map(design => canontree.write(design) + "\n")
  io.save(file, lines.sorted().join(""))
}

fn load(file: Path) -> Set<Form<Text>> {
  Set.of(io.read_text(file).lines().map(line => canontree.form(canontree.read(line))))
}

fn main() {
  var catalog = Set<Form<Text>>()
  for text in [`rotor(short long long)`, `kit{M4 "M3 x 8"}`, `rotor(long short long)`] {
    catalog.add(canontree.form(canontree.read(text)))
  }

  save(catalog, "catalog.txt")  // It has two lines, since the rotors are the same.
  Console.print("{load("catalog.txt") == catalog}")  // true
}
