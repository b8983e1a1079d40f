// Leaving out the road's noise, with a `floor`.
import jolts { Answer, Reading, Recorder }
import ./helpers { complete, fading, record_all, record_evenly, start }

test "a reading below the floor is left out, and one that equals it counts" {
  var recorder = Recorder.new(24h, floor: 500), plain = Recorder.new(24h)
  road = [i32(499), 500, 3400, 120, 500]
  record_evenly(edit recorder, road)
  record_evenly(edit plain, road)
  expect recorder.largest(1m, start + 5s) == complete([(2s, 3400), (4s, 500), (1s, 500)])
  expect plain.largest(1m, start + 5s)
    == complete([(2s, 3400), (4s, 500), (1s, 500), (0s, 499), (3s, 120)])

  var out = List.filled(2, Reading { time: start, value: 0 })
  expect recorder.largest_into(edit out, 1m, start + 5s) == :complete(2)
  expect Answer.complete(out) == complete([(2s, 3400), (4s, 500)])
}

test "a span with only noise has an empty answer, which is complete" {
  var recorder = Recorder.new(24h, floor: 500)
  for n in 0..500 { recorder.record(start + n * 10ms, i32(n)) }
  expect recorder.largest(1m, start + 5s) == complete([])
  recorder.record(start + 5s, 500)
  expect recorder.largest(1m, start + 5s) == complete([(5s, 500)])
}

test "any value can be the floor, and it's compared with its sign" {
  (least, most) = (i32.min_value(), i32.max_value())
  sorted: [(Duration, i32)] = [(4s, most), (2s, 0), (1s, -5), (0s, -6), (3s, least)]
  (floor, count) = each((i32(-5), 3), (i32(0), 2), (most, 1), (least, 5))
  var recorder = Recorder.new(24h, floor: floor)
  record_evenly(edit recorder, [-6, -5, 0, least, most])
  expect recorder.largest(1m, start + 4s) == complete(sorted[..count])
}

test "a jolt counts if its peak reaches the floor, and ringing may dip below it" {
  var recorder = Recorder.new(24h, settle: 1s, floor: 500)
  record_all(edit recorder, [(0s, 300), (10ms, 3400), (400ms, 200), (800ms, 900)])
  record_all(edit recorder, [(2s, 450), (2500ms, 480), (4s, 100)])
  expect recorder.largest(1m, start + 4s) == complete([(10ms, 3400)])
  recorder.record(start + 4200ms, 600)
  expect recorder.largest(1m, start + 5s) == complete([(10ms, 3400), (4200ms, 600)])
}

test "noise takes no room, and gets no answer marked" {
  var recorder = Recorder.new(24h, top: 2, capacity: 2, settle: each(none, some(1s)), floor: 500)
  var plain = Recorder.new(24h, top: 2, capacity: 2)
  road = [i32(900)] + fading(499, 300) + [i32(700)]
  record_evenly(edit recorder, road)
  record_evenly(edit plain, road)
  expect recorder.largest(1h, start + 201s) == complete([(0s, 900), (201s, 700)])
  expect recorder.largest(190s, start + 201s) == complete([(201s, 700)])
  expect plain.largest(190s, start + 201s) is :incomplete(_)
}

test "readings that count still overflow" {
  var recorder = Recorder.new(24h, top: 2, capacity: 2, floor: 500)
  record_evenly(edit recorder, fading(900, 701))
  expect recorder.largest(1h, start + 200s) == complete([(0s, 900), (1s, 899)])
  expect recorder.largest(190s, start + 200s) is :incomplete(_)

  // The quiet road after the overflow lost nothing.
  record_evenly(edit recorder, fading(499, 400), from: 200s)
  expect recorder.largest(100s, start + 299s) == complete([])
}

test "noise doesn't set off the merge that a full batch of jolts is waiting for" {
  var recorder = Recorder.new(24h, top: 2, capacity: 2, settle: 1s, floor: 500)
  record_evenly(edit recorder, fading(900, 837) + [i32(1), 2, 3])
  expect recorder.largest(6s, start + 67s) == complete([(62s, 838), (63s, 837)])
  recorder.record(start + 67s, 500)
  expect recorder.largest(6s, start + 67s) is :incomplete(_)
}

test "the reading that brings a jolt up to the floor sets off that merge" {
  var recorder = Recorder.new(24h, top: 2, capacity: 2, settle: 1s, floor: 500)
  record_evenly(edit recorder, fading(900, 837) + [i32(300)], apart: 2s)
  expect recorder.largest(10s, start + 129s) == complete([(120s, 840), (122s, 839)])

  rise = Reading { time: start + 128_010ms, value: 600 }
  recorder.record(rise.time, rise.value)
  expect recorder.largest(10s, start + 129s) == :incomplete([rise])
}

test "a quiet road isn't a gap, and noise can be vouched for after a stop" {
  var recorder = Recorder.new(24h, max_gap: 1s, settle: each(none, some(1s)), floor: 500)
  record_evenly(edit recorder, [i32(900)] + fading(499, 401) + [i32(700)])
  recorder.record(start + 8h, 1, after_stop: true)
  recorder.record(start + 8h + 1s, 600)
  expect recorder.largest(24h, start + 9h) == complete([(0s, 900), (100s, 700), (8h + 1s, 600)])
}

test "refusals go by the newest reading, and by no reading's size" {
  var recorder = Recorder.new(24h, max_gap: 1m, floor: 500)
  recorder.record(start, 1)
  value = each(i32(499), 500)
  expect recorder.record(start - 1us, value) fails :before_newest_reading
  expect recorder.record(start + 1m + 1us, value) fails :too_far_ahead
  expect recorder.largest(1m, start - 1us) fails :before_newest_reading
  expect recorder.largest(1m, start) == complete([])
}

test "noise that's dated a little ahead shuts out a hard hit, vouched for or not" {
  var recorder = Recorder.new(24h, max_gap: 1m, floor: 500)
  record_all(edit recorder, [(0s, 100), (59s, 100)])
  is_vouched = each(false, true)
  expect recorder.record(start + 30s, 9000, after_stop: is_vouched) fails :before_newest_reading
  recorder.record(start + 60s, 100)
  expect recorder.largest(1m, start + 60s) == complete([])
}

test "with no max_gap, noise that's dated far ahead loses the day" {
  far_ahead = 400 * 24h
  var recorder = Recorder.new(24h, floor: 500)
  record_all(edit recorder, [(0s, 3400), (far_ahead, 7)])
  expect recorder.record(start + 1s, 2000) fails :before_newest_reading
  expect recorder.largest(24h, start + 2s) fails :before_newest_reading
  expect recorder.largest(24h, start + far_ahead) == complete([])
}
