import system { FakeLog, FakeStdout }

test "the demo prints both cartons, a refusal and a size" {
  var stdout = FakeStdout.new()
  code = with Console = edit stdout, Log = FakeLog.new() { main() }
  expect code == 0
  expect stdout.out.utf8_lossy().lines() == [
    "Two cartons take 12 bytes.",
    "Carton 0 has [1000, 1002, 1004, 1005].",
    "Carton 1 has [1001, 1006, 1007, 1008].",
    "Refused: serial 1001 is in both carton 0 and carton 2.",
    "10,000 shirts in 139 cartons take 477 bytes.",
  ]
}
