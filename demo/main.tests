import system { FakeLog, FakeStdout }

test "the chart has a polygon for each triangle" {
  var stdout = FakeStdout.new()
  code = with Console = edit stdout, Log = FakeLog.new() { main() }
  expect code == 0

  // By Euler's formula, from the number of soundings and how many of them are on the border.
  on_border = 2 * (width / 12 + height / 10)
  expect stdout.out.utf8_lossy().count("<polygon") == 2 * survey().size - 2 - on_border
}
