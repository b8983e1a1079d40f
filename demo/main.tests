import system { FakeLog, FakeStdout }

test "each span begins with its potholes" {
  var stdout = FakeStdout.new()
  code = with Console = edit stdout, Log = FakeLog.new() { main() }
  expect code == 0

  printed = stdout.out.utf8_lossy()
  deepest = "  2027-01-15T08:12:00.000Z  3400 mg\n"
  tied = "  2027-01-15T08:58:00.000Z  2100 mg\n  2027-01-15T08:51:00.000Z  2100 mg\n"
  expect printed.starts_with("In the last 60 min:\n{deepest}{tied}")
  expect printed.contains("In the last 10 min:\n{tied}")
}
