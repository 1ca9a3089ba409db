import system { FakeLog, FakeStdout }

test "the demo draws the mail and blames the empty block" {
  var stdout = FakeStdout.new()
  code = with Console = edit stdout, Log = FakeLog.new() { main() }
  expect code == 0

  lines = stdout.out.utf8_lossy()
  expect lines.contains("\n 6          | Why is there so much space   |\n")
  expect lines.contains("3 = leftover's bottom margin (4) + signature's top margin (-1), absorbing")
  expect lines.contains("  | Bo & Co |  12 Harbor Road, Portsmouth\n")
  expect lines.contains("  1 = right's unfilled height\n  1 = address's top margin (1)\n")
}
