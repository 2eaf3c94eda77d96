import system { FakeLog, FakeStdout }

test "the demo's mower passes each waypoint and arrives" {
  var stdout = FakeStdout.new()
  code = with Console = edit stdout, Log = FakeLog.new() { main() }
  printed = stdout.out.utf8_lossy()
  expect code == 0
    and printed.count("passed waypoint") == 6
    and printed.contains("Stopped: arrived")
}
