import system { FakeLog, FakeStdout }

test "the picture has every pixel of the sheet at all three sizes" {
  var stdout = FakeStdout.new()
  code = with Console = edit stdout, Log = FakeLog.new() { main() }
  expect code == 0
  expect stdout.out.utf8_lossy().count("<rect") == 64 * 16 * (1 + 4 + 9)
}
