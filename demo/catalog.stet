// Saves a catalog of designs, one on each line, and loads it again.
// Its limits in package.stet need the line `may edit catalog.txt`.

import canontree { Form, InvalidText }
import io

fn save(catalog: Set<Form<Text>>, file: Path) {
  lines = catalog.map(design => canontree.write(design) + "\n")
  io.save(file, lines.sorted().join(""))
}

data CutOff {}

CutOff is Shown {
  fn text(self) -> Text {
    "the catalog doesn't end in a line feed, so it may have been cut off"
  }
}

fn load(file: Path) -> Set<Form<Text>> {
  // This looks at bytes, since a file can be cut within a character.
  bytes = io.read(file)
  if bytes.last() is some(last) and last != '\n' { fail CutOff {} }
  text = bytes.utf8() else fail io.Error { path: file.display(), reason: :not_utf8 }

  var catalog = Set<Form<Text>>()
  for index, line in text.lines() {
    tree = canontree.read(line) catch problem { fail InvalidText { ..problem, line: index + 1 } }
    catalog.add(canontree.form(tree))
  }

  catalog
}

fn main() {
  var catalog = Set<Form<Text>>()
  for text in [`rotor(short long long)`, `kit{M4 "M3 x 8"}`, `rotor(long short long)`] {
    catalog.add(canontree.form(canontree.read(text)))
  }

  save(catalog, "catalog.txt")  // It has two lines, since the rotors are the same.
  Console.print("{load("catalog.txt") == catalog}")  // true
}
