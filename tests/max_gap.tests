// A wrong clock, with and without a `max_gap`.
import jolts { Recorder }
import sim
import tasks
import ./helpers { complete, earliest, latest, start }

const far_ahead = 400 * 24h

test "one wrongly dated reading doesn't lose the day" {
  var recorder = Recorder.new(24h, max_gap: 1m)
  recorder.record(start, 3400)
  recorder.record(start + 1s, 250)
  expect recorder.record(start + far_ahead, 7) fails :too_far_ahead
  recorder.record(start + 2s, 2100)
  expect recorder.largest(10m, start + 3s) == complete([(0s, 3400), (2s, 2100), (1s, 250)])
}

test "a gap of exactly max_gap is accepted, and a microsecond more isn't" {
  var recorder = Recorder.new(24h, max_gap: 1m)
  recorder.record(start, 5)
  expect recorder.record(start + 1m + 1us, 6) fails :too_far_ahead
  recorder.record(start + 1m, 7)
  recorder.record(start + 2m, 8)
  expect recorder.largest(1h, start + 2m) == complete([(2m, 8), (1m, 7), (0s, 5)])
}

test "the gap is measured from the newest reading that was accepted" {
  var recorder = Recorder.new(24h, max_gap: 1m)
  recorder.record(start, 5)
  expect recorder.record(start + 90s, 6) fails :too_far_ahead
  expect recorder.record(start + 100s, 7) fails :too_far_ahead
  recorder.record(start + 30s, 8)
  expect recorder.record(start + 29s, 9) fails :before_newest_reading
  expect recorder.largest(1h, start + 30s) == complete([(30s, 8), (0s, 5)])
}

test "after a dropout, every reading is refused if none is vouched for" {
  var recorder = Recorder.new(24h, max_gap: 1m)
  recorder.record(start, 100)
  for n in 61..=3660 {
    expect recorder.record(start + n * 1s, 3400) fails :too_far_ahead
  }

  expect recorder.largest(1h, start + 3660s) == complete([])
}

test "vouching excuses one reading from the limit, and from nothing else" {
  var recorder = Recorder.new(24h, max_gap: 1m)
  recorder.record(start, 3400)
  expect recorder.record(start + 8h, 900) fails :too_far_ahead
  recorder.record(start + 8h, 900, after_stop: true)
  recorder.record(start + 8h + 1s, 100)
  expect recorder.record(start + 9h, 50) fails :too_far_ahead
  expect recorder.record(start + 7h, 60, after_stop: true) fails :before_newest_reading
  expect recorder.largest(24h, start + 20h) == complete([(0s, 3400), (8h, 900), (8h + 1s, 100)])
}

test "vouching isn't saved for later, if the reading didn't need it or was refused" {
  var recorder = Recorder.new(24h, max_gap: 1m)
  recorder.record(start, 5, after_stop: true)
  expect recorder.record(start + 8h, 6) fails :too_far_ahead
  expect recorder.record(start - 1s, 7, after_stop: true) fails :before_newest_reading
  expect recorder.record(start + 8h, 8) fails :too_far_ahead
}

test "a first reading may have any time, and the limit applies from then on" {
  first = each(earliest, start, latest - 2m)
  var recorder = Recorder.new(24h, max_gap: 1m)
  expect recorder.record(first, 5) succeeds
  expect recorder.record(first + 2m, 6) fails :too_far_ahead
}

test "with no max_gap, any jump is believed" {
  var recorder = Recorder.new(24h)
  recorder.record(start, 3400)
  recorder.record(start + far_ahead, 7)
  expect recorder.largest(24h, start + far_ahead) == complete([(far_ahead, 7)])
}

test "the longest gap that there is, is measured exactly" {
  var recorder = Recorder.new(24h, max_gap: latest - earliest - 1us)
  recorder.record(earliest, 5)
  expect recorder.record(latest, 6) fails :too_far_ahead
  expect recorder.record(latest - 1us, 6) succeeds
}

test "a query may be any way ahead, and doesn't move the limit" {
  var recorder = Recorder.new(24h, max_gap: 1m)
  recorder.record(start, 5)
  expect recorder.largest(24h, start + 20h) == complete([(0s, 5)])
  expect recorder.largest(24h, latest) == complete([])
  expect recorder.record(start + 20h, 6) fails :too_far_ahead
}

test "a max_gap that isn't positive panics, as such a max_span does" {
  bad = each(0s, -1us)
  sim.allow_panics(2)
  expect tasks.isolated(() => { _ = Recorder.new(bad) }) fails tasks.StopReport { .. }
  expect tasks.isolated(() => { _ = Recorder.new(24h, max_gap: bad) }) fails tasks.StopReport { .. }
  expect tasks.isolated(() => { _ = Recorder.new(24h, max_gap: 1us) }) succeeds
}
