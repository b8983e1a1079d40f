import jolts { Answer, Reading }

const t = Moment.from_seconds(1_800_000_000)

// Each pair is how long after `t` a reading is dated, and its value.
fn complete(pairs: [(Duration, i32)]) -> Answer<List<Reading>> {
  :complete(pairs.map(((after, value)) => Reading { time: t + after, value }))
}

test "a short dropout doesn't lose the rest of the trip" {
  var truck = Truck {}
  truck.record(t, 100, 0s)
  for n in 61..=3660 { expect truck.record(t + n * 1s, 3400, n * 1s) succeeds }
  expect truck.recorder.largest(1h, t + 3660s)
    == complete(List.filled_by(20, n => (3660s - n * 1s, i32(3400))))
}
