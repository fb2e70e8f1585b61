import system { FakeLog, FakeStdout }

test "the wing is tuned from 103 N of drag down to 78 N" {
  var stdout = FakeStdout.new()
  code = with Console = edit stdout, Log = FakeLog.new() { main() }
  expect code == 0
  printed = stdout.out.utf8_lossy()
  expect printed.starts_with("generation 0: 103.0 N, 12.0 m by 1.00 m, 17.0% thick\n")
  expect printed.ends_with("generation 40: 78.1 N, 16.7 m by 0.61 m, 17.2% thick\n")
}
