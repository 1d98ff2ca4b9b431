import canontree { Arrangement, Tree }
import random
import system { FakeDisk, FakeLog, FakeStdout }

with Fs, Disk, FileInfo, FileControl = FakeDisk.new()

test "the catalog is saved a design to a line, and loads as it was" {
  var stdout = FakeStdout.new()
  code = with Console = edit stdout, Log = FakeLog.new() { main() }
  expect code == 0 and stdout.out.utf8_lossy() == "true\n"
  expect io.read_text("catalog.txt").lines() == [`kit{"M3 x 8" M4}`, `rotor(long long short)`]
}

fn load_from(contents: [u8]) -> Set<Form<Text>> {
  io.save("catalog.txt", contents)
  load("catalog.txt")
}

test "lines may end in a carriage return and a line feed, and are saved with just a line feed" {
  catalog = load_from([`kit{2*M3}`, `kit{M3 M3}`, `rotor(b a)`].join("\r\n") + "\r\n")
  expect catalog.size == 2
  save(catalog, "catalog.txt")
  expect io.read_text("catalog.txt") == "kit\{M3 M3}\nrotor(a b)\n"
}

fn load_refusal(contents: [u8]) -> Text {
  _ = load_from(contents) catch problem { return "{problem}" }
  "loaded"
}

const cut_off = "the catalog doesn't end in a line feed, so it may have been cut off"

test "a file that stops partway through a line is refused as cut off" {
  kit = `kit{"M3 x 8" M4}` + "\n"
  expect load_refusal(kit + "rot") == cut_off
  expect load_from(kit + "rot\n").size == 2
  expect load_from("").is_empty()
}

test "a whole file that isn't UTF-8 is refused for that" {
  expect load_from(['"', 0xe9, '"', '\n']) fails io.Error { reason: :not_utf8, .. }
}

test "a mistake is reported by its line in the file" {
  lines = [`kit{"M3 x 8" M4}`, `rotor(long long short)`, `wheel(a b]`]
  expect load_refusal(lines.join("\n") + "\n") == "line 3, column 10: expected a link or )"
}

// Designs' lines, with bare labels, quoted ones and characters of several bytes.
fn any_lines(edit rng: random.Rng, count: Int) -> List<Text> {
  labels: List<Text> = ["a", "rotor", "12", "M3 x 8", "é€", "\n"]
  List.filled_by(count, _ => {
    var tree = Tree<Text>.new(labels[rng.below(labels.size)], Arrangement.all[rng.below(3)])
    for parent in 0..rng.below(3) { tree.add(parent, labels[rng.below(labels.size)], :list) }
    canontree.write(canontree.form(tree))
  })
}

fn file_of(lines: [Text]) -> Text { lines.map(line => line + "\n").join("") }

test "wherever a file is cut, it's refused or gives just its whole lines" (seed: u64) {
  var rng = random.new(seed)
  lines = any_lines(edit rng, 3)
  whole = file_of(lines)
  for size in 0..=whole.size {
    cut = whole.bytes[..size]
    kept = lines[..cut.count(byte => byte == '\n')]
    if cut == file_of(kept).bytes {
      expect Set.of(load_from(cut).map(design => canontree.write(design))) == Set.of(kept)
    } else {
      expect load_refusal(cut) == cut_off
    }
  }
}

test "the first bad line is reported by its number, with what reading says of it" (seed: u64) {
  var rng = random.new(seed)
  var lines = any_lines(edit rng, 12)
  bad_lines: List<Text> = ["", "a b", `wheel(a b]`, `"é€`, `k{"é" 2*}`, `k{1000002*a}`]
  first = rng.below(lines.size)
  for at in [rng.between(first, lines.size - 1), first] {
    lines[at] = bad_lines[rng.below(bad_lines.size)]
  }

  expect canontree.read(lines[first]) fails InvalidText { .. }
  _ = canontree.read(lines[first]) catch problem {
    expect load_refusal(file_of(lines))
      == "line {first + 1}, column {problem.column}: {problem.message}"
  }
}
