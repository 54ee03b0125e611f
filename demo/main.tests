import system { FakeLog, FakeStdout }

test "only the file that's idle on both servers is deleted" {
  var stdout = FakeStdout.new()
  code = with Console = edit stdout, Log = FakeLog.new() { main() }
  expect code == 0
  expect stdout.out.utf8_lossy().lines() == [
    "delete budget.xls: only opened from 2024-07-07 to 2025-11-27",
    "keep logo.png: only opened from 2026-02-24 to 2026-12-30",
    "keep new.txt: never reported",
  ]
}

test "a new file is kept, though old ones have filled the cells that it shares" {
  names = List.filled_by(5000, id => "old {id}.txt")
  server = server_with(4096, now - 400 * day, names.map(file => Visit { file, days_ago: 400 }))
  expect server.can_delete(File { name: "old 0.txt", made: now - 400 * day })
  expect not server.can_delete(File { name: "new.txt", made: now - 1m })
}

test "a file that was never opened is deleted only if it was made before the cutoff" {
  server = server_with(4096, now - 400 * day, [])
  expect server.can_delete(File { name: "draft.txt", made: cutoff - 1us })
  expect not server.can_delete(File { name: "draft.txt", made: cutoff })
}

test "an old file is kept, once a server that has only recorded for a week is merged in" {
  file = File { name: "budget.xls", made: now - 900 * day }
  var server = server_with(4096, now - 1200 * day, [Visit { file: file.name, days_ago: 400 }])
  expect server.can_delete(file)

  server.last.merge(server_with(4096, now - 7 * day, []).last)
  expect not server.can_delete(file)
}
