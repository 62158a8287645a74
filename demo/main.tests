import system { FakeLog, FakeStdout }

test "the demo hides most of the ground, and refreshes just the shaft" {
  var stdout = FakeStdout.new()
  with Console = edit stdout, Log = FakeLog.new() { main() }

  printed = stdout.out.utf8_lossy()
  expect printed.contains("On the surface: 274 of 1748 chunks")
  expect printed.contains("with 7 chunks refreshed: 134 of 1748 chunks")
}
