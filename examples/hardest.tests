import system { FakeLog, FakeStdout }

test "the example lists the twenty hardest potholes, each once and at its peak" {
  var stdout = FakeStdout.new()
  code = with Console = edit stdout, Log = FakeLog.new() { main() }
  expect code == 0
  lines = List.filled_by(20, n => "2027-01-15T08:{29 - n}:00.000Z {4900 - 100 * n}\n")
  expect stdout.out.utf8_lossy() == lines.join("")
}
