import system { FakeDisk, FakeLog, FakeStdout }

with Fs, Disk, FileInfo, FileControl = FakeDisk.new()

test "the catalog is saved a design to a line, and loads as it was" {
  var stdout = FakeStdout.new()
  code = with Console = edit stdout, Log = FakeLog.new() { main() }
  expect code == 0 and stdout.out.utf8_lossy() == "true\n"
  expect io.read_text("catalog.txt").lines() == [`kit{"M3 x 8" M4}`, `rotor(long long short)`]
}

fn load_from(contents: [u8]) -> Set<Form<Text>> {
  io.save("catalog.txt", contents)
  load("catalog.txt")
}

fn refusal(contents: [u8]) -> Text {
  _ = load_from(contents) catch problem { return "{problem}" }
  "loaded"
}

const cut_off = "the catalog doesn't end in a line feed, so it may have been cut off"

test "a file that stops partway through a line is refused as cut off" {
  kit = `kit{"M3 x 8" M4}` + "\n"
  expect refusal(kit + "rot") == cut_off
  expect load_from(kit + "rot\n").size == 2
  expect load_from("").is_empty()
}

test "a mistake is reported by its line in the file" {
  lines = [`kit{"M3 x 8" M4}`, `rotor(long long short)`, `wheel(a b]`]
  expect refusal(lines.join("\n") + "\n") == "line 3, column 10: expected a link or )"
}
