import system { FakeLog, FakeStdout }

test "the demo prints each sector's value added" {
  var stdout = FakeStdout.new()
  code = with Console = edit stdout, Log = FakeLog.new() { main() }
  expect code == 0
  expect stdout.out.utf8_lossy().lines()[..3]
    == ["manufacturing 2025: 52,000", "primary 2025: 180,000", "primary 2026: 240,000"]
}
