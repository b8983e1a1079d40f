import system { FakeLog, FakeStdout }

fn output() -> Text {
  var stdout = FakeStdout.new()
  code = with Console = edit stdout, Log = FakeLog.new() { main() }
  expect code == 0
  stdout.out.utf8_lossy()
}

test "each span lists its potholes, and nothing else" {
  deepest = "  2027-01-15T08:12:00.000Z  3400 mg\n"
  tied = "  2027-01-15T08:58:00.000Z  2100 mg\n  2027-01-15T08:51:00.000Z  2100 mg\n"
  expect output()
    == "In the last 60 min:\n{deepest}{tied}In the last 10 min:\n{tied}In the last 1 min:\n  (none)\n"
}

test "each pothole rings above the road's noise, but is listed once in each span that it's in" {
  for hit, peak in potholes {
    expect ringing_at(hit + 300ms) is some(echo) and floor < echo < peak
  }

  printed = output()
  expect printed.count("T08:12:0") == 1
  expect printed.count("T08:51:0") == 2 and printed.count("T08:58:0") == 2
}
