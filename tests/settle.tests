// Grouping readings into jolts, with a `settle`.
import jolts { Reading, Recorder }
import sim
import tasks
import ./helpers { complete, earliest, fading, latest, record_all, record_evenly, start }

test "a pothole is listed once with a settle, and for each of its readings without" {
  var recorder = Recorder.new(24h, settle: 1s), plain = Recorder.new(24h)
  road: [(Duration, i32)] = [
    (0s, 900),
    (10ms, 3400),
    (20ms, 2800),
    (500ms, 1500),
    (5s, 2100),
    (5010ms, 1900),
  ]
  record_all(edit recorder, road)
  record_all(edit plain, road)
  expect recorder.largest(1m, start + 6s) == complete([(10ms, 3400), (5s, 2100)])
  expect plain.largest(1m, start + 6s)
    == complete([(10ms, 3400), (20ms, 2800), (5s, 2100), (5010ms, 1900), (500ms, 1500), (0s, 900)])

  var out = [Reading { time: start, value: 0 }]
  expect recorder.largest_into(edit out, 1m, start + 6s) == :complete(1)
  expect out[0] == Reading { time: start + 10ms, value: 3400 }
}

test "a reading exactly settle after the peak starts a jolt, and one a microsecond sooner doesn't" {
  var recorder = Recorder.new(24h, settle: 1s)
  record_all(edit recorder, [(0s, 50), (1s - 1us, 40), (1s, 30)])
  expect recorder.largest(1m, start + 1s) == complete([(0s, 50), (1s, 30)])
}

test "a reading at least as large becomes the peak, and settle runs from it" {
  var recorder = Recorder.new(24h, settle: 1s)
  road: [(Duration, i32)] = [(0s, 10), (900ms, 20), (1800ms, 20), (2700ms, 5)]
  peaks: [(Duration, i32)] = [(0s, 10), (900ms, 20), (1800ms, 20), (1800ms, 20)]
  for at, (after, value) in road {
    recorder.record(start + after, value)
    expect recorder.largest(1m, start + after) == complete([peaks[at]])
  }
}

test "a jolt is in a span only if its peak is, and a late query doesn't end it" {
  var recorder = Recorder.new(24h, settle: 1s)
  record_all(edit recorder, [(0s, -5), (600ms, -9)])
  expect recorder.largest(800ms, start + 800ms) == complete([])
  expect recorder.largest(800ms + 1us, start + 800ms) == complete([(0s, -5)])
  expect recorder.largest(1m, start + 30s) == complete([(0s, -5)])
  recorder.record(start + 900ms, -2)
  expect recorder.largest(1m, start + 30s) == complete([(900ms, -2)])
}

test "one jolt beats another once, however often its peak rose" {
  var recorder = Recorder.new(24h, top: 2, settle: 1s)
  recorder.record(start, 100)
  for n in 0..1000 { recorder.record(start + 5s + n * 1ms, i32(200 + n)) }
  expect recorder.largest(1h, start + 6s) == complete([(5999ms, 1199), (0s, 100)])
  for n in 0..200 { recorder.record(start + 10s + n * 2s, 1) }
  expect recorder.largest(1h, start + 10m) == complete([(5999ms, 1199), (0s, 100)])
}

test "ringing takes no room, and setting it aside is no loss" {
  var recorder = Recorder.new(24h, top: 2, capacity: 2, settle: 1s)
  record_evenly(edit recorder, fading(1000, 1), apart: 1ms)
  record_evenly(edit recorder, fading(500, 1), from: 5s, apart: 1ms)
  expect recorder.largest(2s, start + 6s) == complete([(5s, 500)])
  expect recorder.largest(1m, start + 6s) == complete([(0s, 1000), (5s, 500)])
}

test "too many jolts overflow, as too many readings do" {
  var recorder = Recorder.new(24h, top: 2, capacity: 2, settle: 1s)
  record_evenly(edit recorder, fading(200, 1), apart: 2s)
  expect recorder.largest(1h, start + 400s) == complete([(0s, 200), (2s, 199)])
  expect recorder.largest(380s, start + 400s) is :incomplete(_)
}

test "refusals go by the newest reading, whether or not it's a peak" {
  var recorder = Recorder.new(24h, max_gap: 500ms, settle: 1s)
  record_all(edit recorder, [(0s, 90), (400ms, 10), (800ms, 20)])
  expect recorder.record(start + 700ms, 99) fails :before_newest_reading
  expect recorder.largest(1m, start + 700ms) fails :before_newest_reading
  expect recorder.record(start + 1301ms, 99) fails :too_far_ahead
  recorder.record(start + 900ms, 30)
  recorder.record(start + 8h, 40, after_stop: true)
  expect recorder.largest(24h, start + 8h) == complete([(0s, 90), (8h, 40)])
}

test "a vouched reading joins a jolt that's still ringing" {
  var recorder = Recorder.new(24h, max_gap: 500ms, settle: 1s)
  recorder.record(start, 90)
  recorder.record(start + 900ms, 95, after_stop: true)
  expect recorder.largest(1m, start + 1s) == complete([(900ms, 95)])
}

test "a jolt at either end of a batch can still rise, and beats the others just once" {
  earlier = each(62, 63, 64, 127, 128)
  var recorder = Recorder.new(24h, top: 2, settle: 1s)
  recorder.record(start, 100)
  for n in 1..earlier { recorder.record(start + n * 1s, 1) }
  record_all(edit recorder, [(5m, 200), (5m + 1ms, 150), (5m + 2ms, 300)])
  expect recorder.largest(1h, start + 6m) == complete([(5m + 2ms, 300), (0s, 100)])
  record_evenly(edit recorder, fading(70, 1), from: 6m)
  expect recorder.largest(1h, start + 10m) == complete([(5m + 2ms, 300), (0s, 100)])
}

test "jolts that expire while a full batch waits make room before any is lost" {
  var recorder = Recorder.new(100s, top: 3, capacity: 3, settle: 1s)
  record_evenly(edit recorder, fading(64, 1))
  recorder.record(start + 161s, 0)
  expect recorder.largest(100s, start + 161s) == complete([(62s, 2), (63s, 1), (161s, 0)])
}

test "a jolt whose peak has expired rings on, if settle is longer than max_span" {
  var recorder = Recorder.new(1s, settle: 1m)
  record_all(edit recorder, [(0s, 90), (30s, 10)])
  expect recorder.largest(1s, start + 30s) == complete([])
  recorder.record(start + 40s, 90)
  expect recorder.largest(1s, start + 40s) == complete([(40s, 90)])
}

test "the longest settle that there is, is measured exactly" {
  var recorder = Recorder.new(1s, settle: latest - earliest)
  recorder.record(earliest, i32.max_value())
  recorder.record(latest - 1us, 0)
  last = Reading { time: latest, value: i32.min_value() }
  recorder.record(last.time, last.value)
  expect recorder.largest(1s, latest) == :complete([last])
}

test "a settle that isn't positive panics, as such a max_span does" {
  bad = each(0s, -1us)
  sim.allow_panics(1)
  expect tasks.isolated(() => { _ = Recorder.new(24h, settle: bad) }) fails tasks.StopReport { .. }
  expect tasks.isolated(() => { _ = Recorder.new(24h, settle: 1us) }) succeeds
}

test "close bumps chain into one jolt, for as long as they keep coming" {
  var recorder = Recorder.new(24h, settle: 1s, floor: 500)
  road = List.filled_by(601, n => i32(if n % 9 == 0 { 4000 } else { 100 }))
  record_evenly(edit recorder, road, apart: 100ms)
  expect recorder.largest(2m, start + 60s) == complete([(59_400ms, 4000)])
}

test "a span is empty if its one hard hit counts as ringing" {
  var recorder = Recorder.new(24h, settle: 1s, floor: 500)
  record_all(edit recorder, [(0s, 3400), (900ms, 3300)])
  expect recorder.largest(1s, start + 1500ms) == complete([])
  expect recorder.largest(2s, start + 1500ms) == complete([(0s, 3400)])
}

test "one slow fade can fill the list, and push out every pothole" {
  var recorder = Recorder.new(24h, settle: 1s, floor: 500)
  record_evenly(edit recorder, List.filled(20, i32(3000)), apart: 1m)
  record_evenly(edit recorder, fading(8000, 5001), from: 1200s, apart: 10ms)
  expect recorder.largest(1h, start + 1230s)
    == complete(List.filled_by(20, n => (1200s + n * 1s, i32(8000 - 100 * n))))
}
