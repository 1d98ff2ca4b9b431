import system { FakeDisk, FakeLog, FakeStdout }

with Fs, Disk, FileInfo, FileControl = FakeDisk.new()

test "the catalog is saved a design to a line, and loads as it was" {
  var stdout = FakeStdout.new()
  code = with Console = edit stdout, Log = FakeLog.new() { main() }
  expect code == 0 and stdout.out.utf8_lossy() == "true\n"
  expect io.read_text("catalog.txt").lines() == [`kit{"M3 x 8" M4}`, `rotor(long long short)`]
}
