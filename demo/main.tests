import system { FakeLog, FakeStdout }

test "every line of the message fits its column" {
  var stdout = FakeStdout.new()
  code = with Console = edit stdout, Log = FakeLog.new() { main() }
  expect code == 0

  printed = stdout.out.utf8_lossy()
  expect printed.lines().size == 11
  expect printed.lines().all(line => line.size == width + 4)
  expect printed.contains("| docs.example.com/guides/ |")
}
