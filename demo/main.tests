import system { FakeLog, FakeStdout }

test "the last factorial that fits is 16!" {
  var stdout = FakeStdout.new()
  code = with Console = edit stdout, Log = FakeLog.new() { main() }
  expect code == 0

  output = stdout.out.utf8_lossy()
  lines = output.lines()
  expect lines.size == 18
  expect lines[5].words().list() == ["5!", "++++0", "120"]
  expect lines[16].ends_with("  20,922,789,888,000")

  // One cycle to start, and 2 + 1 + 4 + 4 + 1 for each of 17 rounds.
  expect lines[17] == "17! overflows. That took 42 bytes and 205 cycles."
}
