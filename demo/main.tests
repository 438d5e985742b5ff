import system { FakeLog, FakeStdout }

test "the demo shows the dispute on the map, in the timeline and in the changes" {
  var stdout = FakeStdout.new()
  code = with Console = edit stdout, Log = FakeLog.new() { main() }
  printed = stdout.out.utf8_lossy()
  expect code == 0
  expect printed.contains("  .AAAAAAAAA?????bbbbbbbb.\n")
  expect printed.contains("  1150 until 1310: disputed (Avar, Bren)\n")
  expect printed.contains("  10 cells: disputed (Avar, Bren) to Corran\n")
}
