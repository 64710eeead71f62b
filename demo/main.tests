import system { FakeLog, FakeStdout }

test "the demo reports its two mistakes, and routes its messages" {
  var stdout = FakeStdout.new()
  code = with Console = edit stdout, Log = FakeLog.new() { main() }
  expect code == 0
  expect stdout.out.utf8_lossy().lines() == [
    "hard frost can never win, because of frost",
    "nothing handles 0000030000000000",
    "station 7: frost",
    "station 8: low battery",
    "station 256: stop",
  ]
}
