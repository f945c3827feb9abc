import system { FakeLog, FakeStdout }

test "the example of receiving prints what the README says" {
  var stdout = FakeStdout.new()
  code = with Console = edit stdout, Log = FakeLog.new() { main() }
  expect code == 0
  expect stdout.out.utf8_lossy().lines() == [
    "The labels are CTN-0099 and CTN-0100.",
    "CTN-0100 is carton 1, and has [1001, 1005, 1006].",
    "Shirt 1002 is in CTN-0099.",
    "CTN-0099 is missing [1004], and has the unknown tags [77].",
    "Shirt 1006 belongs in CTN-0100.",
  ]
}
