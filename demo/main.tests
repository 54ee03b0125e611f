import system { FakeLog, FakeStdout }

test "only the file that's idle on both servers is deleted" {
  var stdout = FakeStdout.new()
  code = with Console = edit stdout, Log = FakeLog.new() { main() }
  expect code == 0
  expect stdout.out.utf8_lossy().lines() == [
    "delete budget.xls: only opened from 2024-07-07 to 2025-11-27",
    "keep logo.png: only opened from 2026-02-24 to 2026-12-30",
    "keep new.txt: never reported",
  ]
}
