import system { FakeLog, FakeStdout }

test "the demo finds the matching fans and molecules" {
  var stdout = FakeStdout.new()
  code = with Console = edit stdout, Log = FakeLog.new() { main() }
  expect code == 0
  expect stdout.out.utf8_lossy().lines() == [
    "fans by design: [[0, 2], [1]]",
    "fan 0's parts are fan 2's [0, 1, 3, 4, 5, 2, 6, 8, 7]",
    "symmetric in fan 0: long at [2, 4]",
    "symmetric in fan 0: short at [3, 5]",
    "interchangeable in fan 1: long at [2, 3]",
    "interchangeable in fan 1: short at [4, 5]",
    "isopropanol from its oxygen is the same: true",
    "propanol is the same: false",
    "symmetric in isopropanol: C at [0, 2]",
  ]
}
