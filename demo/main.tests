import system { FakeLog, FakeStdout }

test "the demo draws a coarse block, and then the pieces that it's refined into" {
  var stdout = FakeStdout.new()
  code = with Console = edit stdout, Log = FakeLog.new() { main() }
  expect code == 0

  printed = stdout.out.utf8_lossy()
  expect printed.contains("#1 appeared\n  ? #1 jam\n  ? #1 bread\n  ? #1 milk\n")
  expect printed.contains(
    "#2 split from #1\n  + #1 jam\n       bread\n       milk\n  - #2 (1 removed)"
  )
  expect printed.contains("Save: #1 vanished, #0 vanished\n")
}
