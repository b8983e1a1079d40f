import jolts { Answer, Reading }

const t = Moment.from_seconds(1_800_000_000)

// Each pair is how long after `t` a reading is dated, and its value.
fn complete(pairs: [(Duration, i32)]) -> Answer<List<Reading>> {
  :complete(pairs.map(((after, value)) => Reading { time: t + after, value }))
}

test "a short dropout doesn't lose the rest of the trip" {
  var truck = Truck {}
  truck.record(t, 100, 0s)
  for n in 61..=3660 { expect truck.record(t + n * 1s, 3400, n * 1s) succeeds }
  expect truck.recorder.largest(1h, t + 3660s)
    == complete(List.filled_by(20, n => (3660s - n * 1s, i32(3400))))
}

// Pauses go from nothing to decades, and are often close to `max_gap`.
table Scale    | unit: Duration {
  tiny         | 1us
  seconds      | 1s
  near_max_gap | max_gap - 1us
  hours        | 1h
  months       | 30 * 24h
}

data Step { scale: Scale, units: u8, micros: u8, value: i32 }

fn Step.pause(self) -> Duration { Int(@units) * @scale.unit + Int(@micros) * 1us }

test "with both clocks right, no dropout gets a reading refused" (
  steps: List<Step>,
  has_settle: Bool,
  floor: i32?,
) {
  settle = if has_settle { some(1s) } else { none }
  var truck = Truck { recorder: Recorder.new(24h, max_gap: max_gap, settle: settle, floor: floor) }
  var unlimited = Recorder.new(24h, settle: settle, floor: floor), steady = 0s
  for step in steps {
    steady += step.pause()
    now = t + steady
    expect truck.record(now, step.value, steady) succeeds
    unlimited.record(now, step.value)
    expect truck.recorder.largest(24h, now) == unlimited.largest(24h, now)
  }
}
