import system { FakeLog, FakeStdout }

test "the demo shows what's sent for each action" {
  var stdout = FakeStdout.new()
  with Console = edit stdout, Log = FakeLog.new() { main() }
  expect stdout.out.utf8_lossy().lines().filter(line => line.starts_with("  ")) == [
    "  ↓ShiftLeft ↑ShiftLeft ↓AltRight ↓KeyQ ↑AltRight ↓ShiftLeft ↑KeyQ ↑ShiftLeft",
    "  ↓ControlLeft ↓KeyY ↑KeyY ↑ControlLeft",
    "  ↓Equal ↑Equal ↓KeyE ↑KeyE (can't type ñ)",
    "  ↓AltLeft ↓ControlLeft ↑ControlLeft ↑AltLeft",
    "  ↓CapsLock ↑CapsLock",
  ]
}
