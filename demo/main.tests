import system { FakeLog, FakeStdout }

test "the demo prints the trade-off and the loads" {
  var stdout = FakeStdout.new()
  code = with Console = edit stdout, Log = FakeLog.new() { main() }
  expect code == 0
  expect stdout.out.utf8_lossy().lines() == [
    "max_move 0: padding 52, moved 0",
    "max_move 16: padding 20, moved 10",
    "max_move 32: padding 4, moved 22",
    "loads near pontoon 4: [-2, 0, 0, -2, 18, -2, 0, 0, -2]",
    "in salt water: [-2, 0, 0, -2, 18.25, -2, 0, 0, -2]",
  ]
}
