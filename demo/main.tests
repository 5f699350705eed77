import system { FakeLog, FakeStdout }

test "the frames play in order, with a continuation for the late one" {
  var stdout = FakeStdout.new()
  code = with Console = edit stdout, Log = FakeLog.new() { main() }
  expect code == 0

  printed = stdout.out.utf8_lossy()
  expect printed.contains("packet 65535: duplicate") and printed.contains("packet 0: late")
  expect printed.lines().filter(line => line.starts_with("tick")).last_items(7) == [
    "tick 2: frame 65533, ending at level 5000",
    "tick 3: frame 65534, ending at level 5000",
    "tick 4: frame 65535, ending at level 5000",
    "tick 5: a continuation in place of 0, ending at level 3752",
    "tick 6: frame 1, ending at level 5000",
    "tick 7: frame 2, ending at level 5000",
    "tick 8: frame 3, ending at level 5000",
  ]
}
