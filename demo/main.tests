import system { FakeLog, FakeStdout }

test "the blurred frame reaches the display, through one copy" {
  var stdout = FakeStdout.new()
  code = with Console = edit stdout, Log = FakeLog.new() { main() }
  expect code == 0
  output = stdout.out.utf8_lossy()
  expect output.contains("1280x720 needs 0 copies\n")
    and output.contains("1920x1080 needs 1 copy\n")
  expect output.contains("At x = 0, the display shows [235, 235, 235, 199, 163, 128, 128, 163]\n")
  expect output.contains("At x = 1, the crop would split a color sample")
}
