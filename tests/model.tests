// Compares the package with a model that keeps every reading, or with a `settle` every jolt's peak,
// and sorts a span to answer for it. It applies a `floor` last, where the package applies it first.
import jolts { Answer, Reading, Recorder, Refusal }
import random
import ./helpers { earliest, latest }

data Entry { reading: Reading, is_lost: Bool = false }

data Model {
  max_span: Duration,
  top: Int,
  capacity: Int,
  max_gap: Duration? = none,
  settle: Duration? = none,
  floor: i32? = none,
  newest_time: Moment? = none,
  history: List<Entry> = [],
}

fn Model.refusal(self, time: Moment, is_vouched: Bool) -> Refusal? {
  newest = try @newest_time
  gap = time.micros() - newest.micros()
  if gap < 0 { return :before_newest_reading }
  if is_vouched { return none }
  if @max_gap is some(limit) and gap > limit.micros() { return :too_far_ahead }
  none
}

fn Model.counts(self, value: i32) -> Bool { not (@floor is some(floor) and value < floor) }

fn Model.has_whole_batches(self) -> Bool {
  @history.count(entry => @counts(entry.reading.value)) % 64 == 0
}

// A merge follows every 64th reading that counts. With a `settle`, it follows every 64th such jolt,
// just before the next one comes to count.
fn Model.record(edit self, time: Moment, value: i32) {
  @newest_time = time
  entry = Entry { reading: Reading { time, value } }
  if @settle is some(settle) and @history.last()?.reading is some(peak) {
    joins = time.micros() < peak.time.micros() + settle.micros()
    has_counted = joins and @counts(peak.value)
    if @counts(value) and not has_counted and @has_whole_batches() { @merge(time) }
    if joins {
      if value >= peak.value { @history[@history.size - 1] = entry }
      return
    }
  }

  @history.push(entry)
  if @settle is none and @counts(value) and @has_whole_batches() { @merge(time) }
}

// README.md says that an overflow loses the smallest.
fn Model.merge(edit self, now: Moment) {
  hopeful =
    @ranked(@max_span, now).filter(at => { not @history[at].is_lost and @times_beaten(at) < @top })

  for place, at in hopeful { @history[at].is_lost = place >= @capacity }
}

fn Model.times_beaten(self, at: Int) -> Int {
  @history[at + 1..].count(later => later.reading.value >= @history[at].reading.value)
}

// The positions of a span's readings, largest first, and then newest first. It adds microseconds,
// since a sum of times would be clamped at the latest Moment.
fn Model.ranked(self, span: Duration, now: Moment) -> List<Int> {
  List
    .filled_by(@history.size, at => at)
    .filter(at => @history[at].reading.time.micros() + span.micros() > now.micros())
    .sorted_by(at => (@history[at].reading.value, at))
    .reversed()
    .filter(at => @counts(@history[at].reading.value))
}

fn Model.sorted(self, span: Duration, now: Moment) -> List<Entry> {
  @ranked(span, now).map(at => @history[at])
}

// Asks with `largest`, and then with a buffer that has room for `room` readings.
fn expect_agreement(recorder: Recorder, model: Model, span: Duration, now: Moment, room: Size) {
  expect_answer(recorder.largest(span, now), model, span, now, model.top)

  unused = Reading { time: now + 1s, value: 0 }
  var out = List.filled(room, unused)
  answer = recorder.largest_into(edit out, span, now)
  (size, written) = match answer {
    :complete(size) => (size, Answer.complete(out[..size].list()))
    :incomplete(size) => (size, Answer.incomplete(out[..size].list()))
  }

  expect_answer(written, model, span, now, min(room, model.top))
  expect out[size..].all(reading => reading == unused)
}

fn expect_answer(
  answer: Answer<List<Reading>>,
  model: Model,
  span: Duration,
  now: Moment,
  wanted: Int,
) {
  if model.settle is some(settle) and answer is :complete(listed) | :incomplete(listed) {
    times = listed.map(jolt => jolt.time).sorted()
    for at in 1..times.size { expect times[at] - times[at - 1] >= settle }
  }

  all = model.sorted(span, now)
  match answer {
    :complete(found) => expect found == all.first_items(wanted).map(entry => entry.reading)
    :incomplete(found) => {
      survivors = all.filter(entry => not entry.is_lost)
      expect found.size <= wanted and is_subsequence(found, survivors)

      // It's right as far as the first reading that was lost, and there has to be one.
      first_lost = all.find_where(entry => entry.is_lost) else panic("nothing in the span was lost")
      expect found.starts_with(all[..min(first_lost, wanted)].map(entry => entry.reading))

      // A false alarm takes a large enough loss from just before the span.
      if found.size == wanted {
        nearby = model.sorted(span + model.max_span / 16, now)
        cutoff = found[found.size - 1].value
        expect nearby.any(entry => entry.is_lost and entry.reading.value > cutoff)
      }
    }
  }
}

fn is_subsequence(part: [Reading], whole: [Entry]) -> Bool {
  var matched = 0
  for entry in whole {
    if matched < part.size and part[matched] == entry.reading { matched += 1 }
  }

  matched == part.size
}

type Signal = noise | ties | flat | rising | fading | fading_in_steps | ringing

fn Signal.value(self, step: Int, edit rng: random.Rng) -> i32 {
  match self {
    :noise => i32.wrap(rng.next())
    :ties => i32(rng.below(4))
    :flat => 2
    :rising => i32(step)
    :fading => i32(rng.below(3) - step)
    :fading_in_steps => i32(-step / 5)
    :ringing => i32(1000 / (1 + step % 37) + rng.below(9))
  }
}

// The clock starts at its earliest, just before 1970, or with only `time_left` until its latest.
fn draw_first_time(edit rng: random.Rng, time_left: Duration) -> Moment {
  [earliest, Moment.epoch() - 100us, latest - time_left][rng.below(3)]
}

test "every answer agrees with sorting the span" (seed: u32) {
  var rng = random.new(seed)
  max_span = [16s, 96s, 208s, 1h][rng.below(4)]
  top = [1, 2, 5, 20, 70][rng.below(5)]
  capacity = top + [0, 1, top, 3 * top, 1000][rng.below(5)]
  var recorder = Recorder.new(max_span, top, capacity), model = Model { max_span, top, capacity }

  // The clock starts before 1970, so that it passes through zero.
  var now = Moment.from_seconds(-200), signal = Signal.noise
  for step in 0..450 {
    if step == 0 or rng.chance(0.01) { signal = Signal.all[rng.below(Signal.all.size)] }
    now += if rng.chance(0.003) { max_span } else { rng.below(3) * 1s }
    value = signal.value(step, edit rng)
    recorder.record(now, value)
    model.record(now, value)

    room = rng.below(top + 2)
    if step % 64 == 63 { expect_agreement(recorder, model, max_span, now, room) }
    if rng.chance(0.1) {
      span = rng.below(min(max_span.seconds(), 500) + 1) * 1s
      expect_agreement(recorder, model, span, now + rng.below(3) * 1s, room)
    }
  }
}

// Whole seconds can't show a slip of a microsecond, and the spans above all split evenly into
// sixteenths. Here the array overflows at most merges, and the clock may be at an end of its range.
test "answers agree to the microsecond, for any short max_span" (seed: u32) {
  var rng = random.new(seed)
  max_span = (1 + rng.below(100)) * 1us
  top = 1 + rng.below(3)
  capacity = top + rng.below(3)
  var recorder = Recorder.new(max_span, top, capacity), model = Model { max_span, top, capacity }

  var now = draw_first_time(edit rng, time_left: 100us)
  for step in 0..260 {
    now += rng.below(2) * 1us

    // The signal fades, but jumps just after a merge, which fills answers whose spans had losses.
    jump = if step % 64 < top { rng.below(64) } else { 0 }
    recorder.record(now, i32(jump - step))
    model.record(now, i32(jump - step))
    if step % 64 != top - 1 { continue }

    for _ in 0..10 {
      span = rng.below(max_span.micros() + 1) * 1us
      expect_agreement(recorder, model, span, now, rng.below(top + 2))
    }
  }
}

// The twin has no limit, and is never offered the readings that the model refuses.
test "a wrong clock gets the right refusals, and they leave no trace" (seed: u32) {
  var rng = random.new(seed)
  (max_span, top, capacity) = (200us, 3, 3 + rng.below(20))
  max_gap = if rng.chance(0.2) { none } else { some((1 + rng.below(4)) * 1us) }
  var recorder = Recorder.new(max_span, top, capacity, max_gap)
  var twin = Recorder.new(max_span, top, capacity)
  var model = Model { max_span, top, capacity, max_gap }

  var now = draw_first_time(edit rng, time_left: 300us)
  for step in 0..400 {
    time = now + if rng.chance(0.02) { 400 * 24h } else { (rng.below(7) - 1) * 1us }
    value = i32(rng.below(30) - step)
    is_vouched = rng.chance(0.1)
    refusal = model.refusal(time, is_vouched)
    expect offer(edit recorder, time, value, is_vouched) == refusal
    if refusal is none {
      twin.record(time, value)
      model.record(time, value)
      now = time
    }

    if not rng.chance(0.1) { continue }
    (span, asked_at) = (rng.below(201) * 1us, now + rng.below(10) * 1us)
    expect recorder.largest(span, asked_at) == twin.largest(span, asked_at)
    expect_agreement(recorder, model, span, asked_at, rng.below(top + 2))
  }
}

// The twin has no `settle`, and is offered the same readings.
test "with a settle, answers agree with sorting the peaks, and refusals are the same" (seed: u32) {
  var rng = random.new(seed)
  max_span = [3us, 50us, 333us, 1ms][rng.below(4)]
  top = [1, 2, 5, 20, 70][rng.below(5)]
  capacity = top + [0, 1, top, 1000][rng.below(4)]
  max_gap = if rng.chance(0.5) { none } else { some(3us) }
  settle = (1 + rng.below(5)) * 1us
  var recorder = Recorder.new(max_span, top, capacity, max_gap, settle)
  var twin = Recorder.new(max_span, top, capacity, max_gap)
  var model = Model { max_span, top, capacity, max_gap, settle }

  var now = draw_first_time(edit rng, time_left: 1000us)
  var signal = Signal.noise
  for step in 0..900 {
    if step == 0 or rng.chance(0.01) { signal = Signal.all[rng.below(Signal.all.size)] }
    time = now + if rng.chance(0.005) { max_span } else { (rng.below(6) - 1) * 1us }
    (value, is_vouched) = (signal.value(step, edit rng), rng.chance(0.3))
    refusal = model.refusal(time, is_vouched)
    expect offer(edit recorder, time, value, is_vouched) == refusal
    expect offer(edit twin, time, value, is_vouched) == refusal
    if refusal is none {
      model.record(time, value)
      now = time
    }

    if not rng.chance(0.05) { continue }
    span = (rng.below(max_span.micros() + 3) - 1) * 1us
    asked_at = now + (rng.below(6) - 1) * 1us
    reason = ask(twin, span, asked_at)
    expect ask(recorder, span, asked_at) == reason
    if reason is none {
      expect_agreement(recorder, model, span, asked_at, rng.below(top + 2))
    }
  }
}

// One twin has no `floor`, and is offered the same readings. The other never meets the noise.
test "with a floor, answers agree with sorting and leaving out, and noise leaves no trace" (
  seed: u32,
) {
  var rng = random.new(seed)
  max_span = [3us, 50us, 333us, 5ms][rng.below(4)]
  top = [1, 2, 5, 20, 70][rng.below(5)]
  capacity = top + [0, 1, top, 1000][rng.below(4)]
  max_gap = if rng.chance(0.5) { none } else { some(3us) }
  settle = if rng.chance(0.4) { none } else { some((1 + rng.below(5)) * 1us) }
  floor = [i32(-900), -100, 0, 2, 50][rng.below(5)]
  var recorder = Recorder.new(max_span, top, capacity, max_gap, settle, floor)
  var unfiltered = Recorder.new(max_span, top, capacity, max_gap, settle)
  var prefiltered = Recorder.new(max_span, top, capacity, settle: settle)
  var model = Model { max_span, top, capacity, max_gap, settle, floor }

  var now = draw_first_time(edit rng, time_left: 2000us)
  var signal = Signal.noise
  for step in 0..1200 {
    if step == 0 or rng.chance(0.01) { signal = Signal.all[rng.below(Signal.all.size)] }
    time = now + if rng.chance(0.005) { max_span } else { (rng.below(6) - 1) * 1us }
    value = if rng.chance(0.2) { floor - i32(rng.below(3)) } else { signal.value(step, edit rng) }
    is_vouched = rng.chance(0.3)
    refusal = model.refusal(time, is_vouched)
    expect offer(edit recorder, time, value, is_vouched) == refusal
    expect offer(edit unfiltered, time, value, is_vouched) == refusal
    if refusal is none {
      model.record(time, value)
      if value >= floor { prefiltered.record(time, value) }
      now = time
    }

    if not rng.chance(0.05) { continue }
    span = (rng.below(max_span.micros() + 3) - 1) * 1us
    asked_at = now + (rng.below(6) - 1) * 1us
    reason = ask(unfiltered, span, asked_at)
    expect ask(recorder, span, asked_at) == reason
    if reason is none {
      expect recorder.largest(span, asked_at) == prefiltered.largest(span, asked_at)
      expect_agreement(recorder, model, span, asked_at, rng.below(top + 2))
    }
  }
}

fn ask(recorder: Recorder, span: Duration, now: Moment) -> Refusal? {
  _ = recorder.largest(span, now) catch reason { return reason }
  none
}

fn offer(edit recorder: Recorder, time: Moment, value: i32, after_stop: Bool) -> Refusal? {
  recorder.record(time, value, after_stop) catch reason { return reason }
  none
}
