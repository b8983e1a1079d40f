import system { FakeLog, FakeStdout }
import ../tests/helpers { complete, record_all, start }

test "the example lists its downward hits" {
  var stdout = FakeStdout.new()
  code = with Console = edit stdout, Log = FakeLog.new() { main() }
  expect code == 0
  expect stdout.out.utf8_lossy()
    == "2027-01-15T08:00:05.000Z 2147483647\n2027-01-15T08:00:00.000Z 9000\n"
}

test "values that are passed straight in are compared with their sign" {
  var recorder = Recorder.new(24h, settle: 1s, floor: 500)
  sensor: [(Duration, i32)] = [(0s, -9000), (50ms, 600), (2s, -499), (5s, -2_147_483_648)]
  record_all(edit recorder, sensor)
  expect recorder.largest(1m, start + 6s) == complete([(50ms, 600)])
}

fn listed_for(value: i32) -> List<i32> {
  var recorder = Recorder.new(24h, floor: 0)
  recorder.record(start, magnitude(value))
  :complete(hardest) = recorder.largest(1m, start) else panic("one reading can't overflow")
  hardest.map(jolt => jolt.value)
}

type Strength = i32 where it >= 0

test "a hit of any strength is listed as that, whichever way it goes" (strength: Strength) {
  expect listed_for(strength) == [strength]
  expect listed_for(-strength) == [strength]
}

test "both ends of the range are listed as the largest value" {
  most = i32.max_value()
  expect listed_for(each(i32.min_value(), -most, most)) == [most]
}
