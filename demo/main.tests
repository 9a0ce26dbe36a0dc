import system { FakeLog, FakeStdout }

test "each scene ends as its title says" {
  var stdout = FakeStdout.new()
  code = with Console = edit stdout, Log = FakeLog.new() { main() }
  expect code == 0
  printed = stdout.out.utf8_lossy()
  expect printed.contains("the device refused a byte (message 0, after 3 bytes)")
  expect printed.contains("master 0 failed: another master won the bus")
  expect printed.contains("S a0+ 00+ S a1+ (8) S 90+ 00+ S 91+ 15+ 80- P")
  expect printed.count("succeeded, and read [21, 128]") == 3
}
