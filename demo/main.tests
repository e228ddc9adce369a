import system { FakeLog, FakeStdout }

test "the demo removes two gyros, and won't guess at the third" {
  var stdout = FakeStdout.new()
  code = with Console = edit stdout, Log = FakeLog.new() { main() }
  expect code == 0
  printed = stdout.out.utf8_lossy()
  lines = printed.lines()
  expect lines.has("  removed [2], suspects [], could identify [0, 1, 3, 4, 5]")
  expect lines.last_items(2) == [
    "batch 5000: motion unavailable",
    "  removed [2, 5], suspects [0, 1, 3, 4], could identify []",
  ]
}
