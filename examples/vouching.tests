import system { FakeLog, FakeStdout }
import ../tests/helpers { complete, start }

test "the example prints what it says" {
  var stdout = FakeStdout.new()
  code = with Console = edit stdout, Log = FakeLog.new() { main() }
  expect code == 0
  printed = stdout.out.utf8_lossy()
  expect printed.starts_with("skipped: the time is too far ahead")
  expect printed.words().filter_map(word => word.to_int()) == [3400, 2100, 900, 250]
}

test "a short dropout doesn't lose the rest of the trip" {
  var truck = Truck {}
  truck.record(start, 100, 0s)
  for n in 61..=3660 { expect truck.record(start + n * 1s, 3400, n * 1s) succeeds }
  expect truck.recorder.largest(1h, start + 3660s)
    == complete(List.filled_by(20, n => (3660s - n * 1s, i32(3400))))
}

test "a wrong clock is still refused after a dropout, and the next reading isn't" {
  var truck = Truck {}
  truck.record(start, 3400, 0s)
  expect truck.record(start + 400 * 24h, 7, 61s) fails :too_far_ahead
  truck.record(start + 62s, 2100, 62s)
  expect truck.recorder.largest(10m, start + 63s) == complete([(0s, 3400), (62s, 2100)])
}

test "a reading may be max_gap ahead of the steady clock, and not a microsecond more" {
  var truck = Truck {}
  truck.record(start, 5, 0s)
  expect truck.record(start + 150s + 1us, 7, 90s) fails :too_far_ahead
  truck.record(start + 150s, 6, 90s)
  expect truck.recorder.largest(1h, start + 150s) == complete([(150s, 6), (0s, 5)])
}

test "a steady clock that stood still gets readings refused, until the caller vouches on waking" {
  var truck = Truck {}
  truck.record(start, 3400, 0s)
  for hour in 0..12 {
    expect truck.record(start + 8h + hour * 1h, 900, hour * 1h) fails :too_far_ahead
  }

  truck.recorder.record(start + 20h, 900, after_stop: true)
  truck.last = Accepted { time: start + 20h, steady: 12h }
  truck.record(start + 21h, 100, 13h)
  expect truck.recorder.largest(24h, start + 21h) == complete([(0s, 3400), (20h, 900), (21h, 100)])
}

test "a reading that's dated too early after a dropout is believed, and gets later ones refused" {
  var truck = Truck {}
  truck.record(start, 5, 0s)
  truck.record(start + 5m, 6, 10m)
  later = each(10m + 1s, 12h)
  expect truck.record(start + later, 7, later) fails :too_far_ahead
}

// Pauses go from nothing to decades, and are often close to `max_gap`.
table Scale    | unit: Duration {
  tiny         | 1us
  seconds      | 1s
  near_max_gap | max_gap - 1us
  hours        | 1h
  months       | 30 * 24h
}

data Step { scale: Scale, units: u8, micros: u8, value: i32 }

fn Step.pause(self) -> Duration { Int(@units) * @scale.unit + Int(@micros) * 1us }

test "with both clocks right, no dropout gets a reading refused" (
  steps: List<Step>,
  has_settle: Bool,
  floor: i32?,
) {
  settle = if has_settle { some(1s) } else { none }
  var truck = Truck { recorder: Recorder.new(24h, max_gap: max_gap, settle: settle, floor: floor) }
  var unlimited = Recorder.new(24h, settle: settle, floor: floor), steady = 0s
  for step in steps {
    steady += step.pause()
    now = start + steady
    expect truck.record(now, step.value, steady) succeeds
    unlimited.record(now, step.value)
    expect truck.recorder.largest(24h, now) == unlimited.largest(24h, now)
  }
}

test "wrongly dated readings are refused during any dropout, and cost no later reading" (
  steps: List<(Step, Step, Bool)>,
) {
  var truck = Truck {}, steady = 0s
  truck.record(start, 0, steady)
  for (dropout, error, is_ahead) in steps {
    newest = start + steady
    steady += dropout.pause()
    for _ in 0..2 {
      if is_ahead {
        wrong = start + steady + max_gap + 1us + error.pause()
        expect truck.record(wrong, error.value, steady) fails :too_far_ahead
      } else {
        wrong = newest - 1us - error.pause()
        expect truck.record(wrong, error.value, steady) fails :before_newest_reading
      }
    }

    expect truck.record(start + steady, dropout.value, steady) succeeds
  }
}
