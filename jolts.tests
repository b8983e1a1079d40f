import sim
import tasks
import ./batch { batch_size }
import ./tests/helpers { earliest, latest }

fn second(n: Int) -> Moment { Moment.from_seconds(n) }

fn readings(pairs: [(Int, i32)]) -> List<Reading> {
  pairs.map(((at, value)) => Reading { time: second(at), value })
}

fn sample() -> Recorder {
  var recorder = Recorder.new(1m, top: 3)
  for at, value in [i32(90), 40, 70, 40, -5] { recorder.record(second(at), value) }
  recorder
}

test "the largest come first, and a tie goes to the newer" {
  expect sample().largest(1m, second(4)) == :complete(readings([(0, 90), (2, 70), (3, 40)]))
}

test "a span leaves out a reading that's exactly as old as it is long" {
  expect sample().largest(2s, second(4)) == :complete(readings([(3, 40), (4, -5)]))
  expect sample().largest(1s + 1us, second(5)) == :complete(readings([(4, -5)]))
  expect sample().largest(0s, second(4)) == :complete([])
}

test "a span with no readings has an empty answer" {
  expect Recorder.new(1m).largest(1m, second(0)) == :complete([])
  expect sample().largest(1m, second(64)) == :complete([])
}

test "what can't be recorded or answered is refused" {
  var recorder = sample()
  expect recorder.record(second(3), 999) fails :before_newest_reading
  expect recorder.largest(1s, second(3)) fails :before_newest_reading
  expect recorder.largest(each(-1us, 1m + 1us), second(4)) fails :span_out_of_range
  expect recorder.largest(1m, second(4)) == sample().largest(1m, second(4))
}

test "a span that's too long is refused as too early if it's that too, and no buffer changes" {
  var recorder = Recorder.new(24h)
  recorder.record(second(100), 5)
  expect recorder.largest(25h, second(99)) fails :before_newest_reading
  expect recorder.largest(25h, second(100)) fails :span_out_of_range

  before = readings([(1, 11), (2, 22)])
  var out = copy before
  expect recorder.largest_into(edit out, 25h, second(99)) fails :before_newest_reading
  expect out == before
  expect recorder.largest_into(edit out, 25h, second(100)) fails :span_out_of_range
  expect out == before
}

test "a buffer of any size gets the largest that fit, up to top" {
  room = each(0..6)
  var out = List.filled(room, Reading { time: second(0), value: 0 })
  size = min(room, 3)
  expect sample().largest_into(edit out, 1m, second(4)) == :complete(size)
  expect out.map(found => found.value) == [i32(90), 70, 40, 0, 0][..room]
}

test "an overflow marks only the answers that it could have affected, and not for ever" {
  var recorder = Recorder.new(1h, top: 2, capacity: 2)
  for at in 0..batch_size { recorder.record(second(at), i32(100 - at)) }
  now = second(batch_size)
  expect recorder.largest(1h, now) == :complete(readings([(0, 100), (1, 99)]))
  expect recorder.largest(batch_size * 1s, now) == :incomplete(readings([(1, 99)]))
  expect recorder.largest(5s, now) == :incomplete([])

  for _ in 0..2 { recorder.record(now, 98) }
  expect recorder.largest(5s, now) == :complete(readings([(batch_size, 98), (batch_size, 98)]))
}

test "after an overflow, a short buffer is complete if it ends before the loss" {
  // The merge keeps 100, 99 and 98, and the span leaves out the 100.
  var recorder = Recorder.new(1h, top: 3, capacity: 3)
  for at in 0..batch_size { recorder.record(second(at), i32(100 - at)) }
  now = second(batch_size)
  var out = readings([(0, 0), (0, 0), (0, 0)])
  expect recorder.largest_into(edit out[..2], batch_size * 1s, now) == :complete(2)
  expect recorder.largest_into(edit out, batch_size * 1s, now) == :incomplete(2)
  expect out == readings([(1, 99), (2, 98), (0, 0)])

  // A reading that's still waiting to be merged pushes one out of a short buffer.
  recorder.record(now, 98)
  expect recorder.largest_into(edit out[..2], batch_size * 1s, now) == :complete(2)
  expect out == readings([(1, 99), (batch_size, 98), (0, 0)])
}

test "a lost reading that ties with an answer's last doesn't make it incomplete" {
  // Only one of the two 70s fits, and it has to be the newer.
  var recorder = Recorder.new(1h, top: 2, capacity: 2)
  for at, value in [i32(90), 70, 70] { recorder.record(second(at), value) }
  for at in 3..batch_size { recorder.record(second(at), 0) }
  expect recorder.largest(1h, second(batch_size)) == :complete(readings([(0, 90), (2, 70)]))
}

test "the ends of the ranges of time and value work" {
  longest = Duration.from_seconds(Int.max_value())
  first = Reading { time: earliest, value: i32.max_value() }
  last = Reading { time: latest, value: i32.min_value() }
  span = each(1us, longest)

  var recorder = Recorder.new(span, top: 1, capacity: 1)
  for n in 0..batch_size { recorder.record(first.time, first.value - i32(n)) }
  expect recorder.largest(span, first.time) == :complete([first])
  for _ in 0..batch_size { recorder.record(last.time, last.value) }
  expect recorder.largest(span, last.time) == :complete([last])
}

test "a recorder for thousands of readings is complete while it loses only smaller ones" {
  top = 10_000
  fading = List.filled_by(top + 2 * batch_size, at => Reading { time: second(at), value: i32(-at) })
  var recorder = Recorder.new(24h, top, capacity: top)
  for next in fading { recorder.record(next.time, next.value) }
  now = second(fading.size)
  expect recorder.largest(24h, now) == :complete(fading[..top].list())
  expect recorder.largest(fading.size * 1s, now) is :incomplete(_)
}

// Each reading is smaller than the last, so they're all candidates, and an overflow leaves it full.
fn room_in(take recorder: Recorder) -> Int {
  for at in 0..32 * batch_size { recorder.record(second(at), i32(-at)) }
  recorder.shortlist.kept.largest_first().size
}

test "the default capacity grows with a top of over 20" {
  (top, room) = each((1, 512), (20, 512), (21, 538), (50, 1280))
  expect room_in(Recorder.new(24h, top)) == room
}

test "a capacity that's given is used as it is, and has to be at least top" {
  capacity = each(50, 512, 2000)
  expect room_in(Recorder.new(24h, 50, capacity)) == capacity

  sim.allow_panics(1)
  expect tasks.isolated(() => { _ = Recorder.new(24h, 50, 49) }) fails tasks.StopReport { .. }
}

test "a top of 600 needs no capacity" {
  fading = List.filled_by(1000, at => Reading { time: Moment.from_ms(at), value: i32(1000 - at) })
  var recorder = Recorder.new(24h, top: 600)
  for next in fading { recorder.record(next.time, next.value) }
  expect recorder.largest(1m, Moment.from_ms(999)) == :complete(fading[..600].list())
}
