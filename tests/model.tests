// Compares the package with a model that keeps every reading, or with a `settle` every jolt's peak,
// and sorts a span to answer for it. It applies a `floor` last, where the package applies it first.
import jolts { Answer, Reading, Recorder, Refusal, Top }
import random
import ./helpers { earliest, latest }

data Entry { reading: Reading, is_lost: Bool = false }

data Model {
  max_span: Duration,
  top: Top,
  capacity: Size,
  max_gap: Duration? = none,
  settle: Duration? = none,
  floor: i32? = none,
  newest_time: Moment? = none,
  history: List<Entry> = [],
}

fn Model.refusal(self, time: Moment, is_vouched: Bool) -> Refusal? {
  newest = try @newest_time
  gap = time.micros() - newest.micros()
  if gap < 0 { return :before_newest_reading }
  if is_vouched { return none }
  if @max_gap is some(limit) and gap > limit.micros() { return :too_far_ahead }
  none
}

fn Model.query_refusal(self, span: Duration, now: Moment) -> Refusal? {
  if @newest_time is some(newest) and now < newest { return :before_newest_reading }
  if span < 0s or span > @max_span { return :span_out_of_range }
  none
}

// A real recorder with the same settings.
fn Model.new_recorder(self) -> Recorder {
  Recorder.new(@max_span, @top, @capacity, @max_gap, @settle, @floor)
}

fn Model.counts(self, value: i32) -> Bool { not (@floor is some(floor) and value < floor) }

fn Model.has_whole_batches(self) -> Bool {
  @history.count(entry => @counts(entry.reading.value)) % 64 == 0
}

// A merge follows every 64th reading that counts. With a `settle`, it follows every 64th such jolt,
// just before the next one comes to count.
fn Model.record(edit self, time: Moment, value: i32) {
  @newest_time = time
  entry = Entry { reading: Reading { time, value } }
  if @settle is some(settle) and @history.last()?.reading is some(peak) {
    joins = time.micros() < peak.time.micros() + settle.micros()
    has_counted = joins and @counts(peak.value)
    if @counts(value) and not has_counted and @has_whole_batches() { @merge(time) }
    if joins {
      if value >= peak.value { @history[@history.size - 1] = entry }
      return
    }
  }

  @history.push(entry)
  if @settle is none and @counts(value) and @has_whole_batches() { @merge(time) }
}

// README.md says that an overflow loses the smallest.
fn Model.merge(edit self, now: Moment) {
  hopeful =
    @ranked(@max_span, now).filter(at => { not @history[at].is_lost and @times_beaten(at) < @top })

  for place, at in hopeful { @history[at].is_lost = place >= @capacity }
}

fn Model.times_beaten(self, at: Int) -> Int {
  @history[at + 1..].count(later => later.reading.value >= @history[at].reading.value)
}

// The positions of a span's readings, largest first, and then newest first. It adds microseconds,
// since a sum of times would be clamped at the latest Moment.
fn Model.ranked(self, span: Duration, now: Moment) -> List<Int> {
  List
    .filled_by(@history.size, at => at)
    .filter(at => @history[at].reading.time.micros() + span.micros() > now.micros())
    .sorted_by(at => (@history[at].reading.value, at))
    .reversed()
    .filter(at => @counts(@history[at].reading.value))
}

fn Model.sorted(self, span: Duration, now: Moment) -> List<Entry> {
  @ranked(span, now).map(at => @history[at])
}

// Asks with `largest`, and then with a buffer that has room for `room` readings.
fn expect_agreement(recorder: Recorder, model: Model, span: Duration, now: Moment, room: Size) {
  expect_answer(recorder.largest(span, now), model, span, now, model.top)

  unused = Reading { time: now + 1s, value: 0 }
  var out = List.filled(room, unused)
  answer = recorder.largest_into(edit out, span, now)
  (size, written) = match answer {
    :complete(size) => (size, Answer.complete(out[..size].list()))
    :incomplete(size) => (size, Answer.incomplete(out[..size].list()))
  }

  expect_answer(written, model, span, now, min(room, model.top))
  expect out[size..].all(reading => reading == unused)
}

fn expect_answer(
  answer: Answer<List<Reading>>,
  model: Model,
  span: Duration,
  now: Moment,
  wanted: Int,
) {
  if model.settle is some(settle) and answer is :complete(listed) | :incomplete(listed) {
    times = listed.map(jolt => jolt.time).sorted()
    for at in 1..times.size { expect times[at] - times[at - 1] >= settle }
  }

  all = model.sorted(span, now)
  match answer {
    :complete(found) => expect found == all.first_items(wanted).map(entry => entry.reading)
    :incomplete(found) => {
      survivors = all.filter(entry => not entry.is_lost)
      expect found.size <= wanted and is_subsequence(found, survivors)

      // It's right as far as the first reading that was lost, and there has to be one.
      first_lost = all.find_where(entry => entry.is_lost) else panic("nothing in the span was lost")
      expect found.starts_with(all[..min(first_lost, wanted)].map(entry => entry.reading))

      // A false alarm takes a large enough loss from just before the span.
      if found.size == wanted {
        nearby = model.sorted(span + model.max_span / 16, now)
        cutoff = found[found.size - 1].value
        expect nearby.any(entry => entry.is_lost and entry.reading.value > cutoff)
      }
    }
  }
}

fn is_subsequence(part: [Reading], whole: [Entry]) -> Bool {
  var matched = 0
  for entry in whole {
    if matched < part.size and part[matched] == entry.reading { matched += 1 }
  }

  matched == part.size
}

type Signal = noise | ties | flat | rising | fading | fading_in_steps | ringing

fn Signal.value(self, step: Int, edit rng: random.Rng) -> i32 {
  match self {
    :noise => i32.wrap(rng.next())
    :ties => i32(rng.below(4))
    :flat => 2
    :rising => i32(step)
    :fading => i32(rng.below(3) - step)
    :fading_in_steps => i32(-step / 5)
    :ringing => i32(1000 / (1 + step % 37) + rng.below(9))
  }
}

// The signal takes a new shape every hundred steps or so.
fn Signal.next_value(edit self, step: Int, edit rng: random.Rng) -> i32 {
  if step == 0 or rng.chance(0.01) { self = Signal.all[rng.below(Signal.all.size)] }
  @value(step, edit rng)
}

// The clock starts at its earliest, just before 1970, or with only `time_left` until its latest.
fn draw_first_time(edit rng: random.Rng, time_left: Duration) -> Moment {
  [earliest, Moment.epoch() - 100us, latest - time_left][rng.below(3)]
}

test "every answer agrees with sorting the span" (seed: u32) {
  var rng = random.new(seed)
  max_span = [16s, 96s, 208s, 1h][rng.below(4)]
  top = [1, 2, 5, 20, 70][rng.below(5)]
  capacity = top + [0, 1, top, 3 * top, 1000][rng.below(5)]
  var recorder = Recorder.new(max_span, top, capacity), model = Model { max_span, top, capacity }

  // The clock starts before 1970, so that it passes through zero.
  var now = Moment.from_seconds(-200), signal = Signal.noise
  for step in 0..450 {
    now += if rng.chance(0.003) { max_span } else { rng.below(3) * 1s }
    value = signal.next_value(step, edit rng)
    recorder.record(now, value)
    model.record(now, value)

    room = rng.below(top + 2)
    if step % 64 == 63 { expect_agreement(recorder, model, max_span, now, room) }
    if rng.chance(0.1) {
      span = rng.below(min(max_span.seconds(), 500) + 1) * 1s
      expect_agreement(recorder, model, span, now + rng.below(3) * 1s, room)
    }
  }
}

// Whole seconds can't show a slip of a microsecond, and the spans above all split evenly into
// sixteenths. Here the array overflows at most merges, and the clock may be at an end of its range.
test "answers agree to the microsecond, for any short max_span" (seed: u32) {
  var rng = random.new(seed)
  max_span = (1 + rng.below(100)) * 1us
  top = 1 + rng.below(3)
  capacity = top + rng.below(3)
  var recorder = Recorder.new(max_span, top, capacity), model = Model { max_span, top, capacity }

  var now = draw_first_time(edit rng, time_left: 100us)
  for step in 0..260 {
    now += rng.below(2) * 1us

    // The signal fades, but jumps just after a merge, which fills answers whose spans had losses.
    jump = if step % 64 < top { rng.below(64) } else { 0 }
    recorder.record(now, i32(jump - step))
    model.record(now, i32(jump - step))
    if step % 64 != top - 1 { continue }

    for _ in 0..10 {
      span = rng.below(max_span.micros() + 1) * 1us
      expect_agreement(recorder, model, span, now, rng.below(top + 2))
    }
  }
}

// A range of lengths of time, with both of its ends.
data Between { least: Duration, most: Duration }

fn Between.draw(self, edit rng: random.Rng) -> Duration {
  @least + rng.below((@most - @least).micros() + 1) * 1us
}

// A run of drawn readings and queries, some of which have to be refused, through a recorder with
// the model's settings. Each option's test gives it twins, which are recorders that lack an option.
data Trial {
  model: Model,
  // This twin is offered every reading and query, and has to refuse the same ones.
  refuses_alike: Recorder? = none,
  // This one gets only the accepted readings that reach the `floor`, and has to answer the same.
  answers_alike: Recorder? = none,
  steps: Int,
  first_time: Moment,
  // A reading is dated a `tick` after the newest accepted one, or now and then a `jump`.
  tick: Between = Between { least: -1us, most: 4us },
  jump: Duration,
  jump_chance: F64 = 0.005,
  vouch_chance: F64 = 0.3,
  // A query may follow a reading. It's for a `span` that ends a `delay` after the newest.
  query_chance: F64 = 0.05,
  span: Between,
  delay: Between = Between { least: -1us, most: 4us },
}

fn run(take trial: Trial, edit rng: random.Rng, value_at: fn(Int, edit random.Rng) -> i32) {
  var recorder = trial.model.new_recorder()
  for step in 0..trial.steps {
    ahead = if rng.chance(trial.jump_chance) { trial.jump } else { trial.tick.draw(edit rng) }
    reading = Reading { time: trial.now() + ahead, value: value_at(step, edit rng) }
    trial.check_reading(edit recorder, reading, is_vouched: rng.chance(trial.vouch_chance))
    if rng.chance(trial.query_chance) { trial.check_query(recorder, edit rng) }
  }
}

fn Trial.now(self) -> Moment { @model.newest_time else @first_time }

fn Trial.check_reading(edit self, edit recorder: Recorder, reading: Reading, is_vouched: Bool) {
  refusal = @model.refusal(reading.time, is_vouched)
  expect offer(edit recorder, reading, is_vouched) == refusal
  if edit @refuses_alike is some(twin) { expect offer(edit twin, reading, is_vouched) == refusal }
  if refusal is not none { return }

  @model.record(reading.time, reading.value)
  if not @model.counts(reading.value) { return }
  if edit @answers_alike is some(twin) { twin.record(reading.time, reading.value) }
}

fn Trial.check_query(self, recorder: Recorder, edit rng: random.Rng) {
  (span, asked_at) = (@span.draw(edit rng), @now() + @delay.draw(edit rng))
  refusal = @model.query_refusal(span, asked_at)
  expect ask(recorder, span, asked_at) == refusal
  if @refuses_alike is some(twin) { expect ask(twin, span, asked_at) == refusal }
  if refusal is not none { return }

  if @answers_alike is some(twin) {
    expect recorder.largest(span, asked_at) == twin.largest(span, asked_at)
  }

  expect_agreement(recorder, @model, span, asked_at, rng.below(@model.top + 2))
}

test "a wrong clock gets the right refusals, and they leave no trace" (seed: u32) {
  var rng = random.new(seed)
  max_gap = if rng.chance(0.2) { none } else { some((1 + rng.below(4)) * 1us) }
  model = Model { max_span: 200us, top: 3, capacity: 3 + rng.below(20), max_gap }
  trial = Trial {
    model,
    answers_alike: Model { ..model, max_gap: none }.new_recorder(),
    steps: 400,
    first_time: draw_first_time(edit rng, time_left: 300us),
    tick: Between { least: -1us, most: 5us },
    jump: 400 * 24h,
    jump_chance: 0.02,
    vouch_chance: 0.1,
    query_chance: 0.1,
    span: Between { least: 0s, most: model.max_span },
    delay: Between { least: 0s, most: 9us },
  }

  run(trial, edit rng, (step, edit draws) => i32(draws.below(30) - step))
}

test "with a settle, answers agree with sorting the peaks, and refusals are the same" (seed: u32) {
  var rng = random.new(seed), signal = Signal.noise
  ungrouped = draw_model(edit rng, max_spans: [3us, 50us, 333us, 1ms])
  model = Model { ..ungrouped, settle: draw_settle(edit rng) }
  trial = Trial {
    model,
    refuses_alike: ungrouped.new_recorder(),
    steps: 900,
    first_time: draw_first_time(edit rng, time_left: 1000us),
    jump: model.max_span,
    span: model.spans_just_past_both_ends(),
  }

  run(trial, edit rng, (step, edit draws) => signal.next_value(step, edit draws))
}

test "with a floor, answers agree with sorting and leaving out, and noise leaves no trace" (
  seed: u32,
) {
  var rng = random.new(seed), signal = Signal.noise
  settle = if rng.chance(0.4) { none } else { some(draw_settle(edit rng)) }
  unfiltered = Model { ..draw_model(edit rng, max_spans: [3us, 50us, 333us, 5ms]), settle }
  floor = [i32(-900), -100, 0, 2, 50][rng.below(5)]
  model = Model { ..unfiltered, floor }
  trial = Trial {
    model,
    refuses_alike: unfiltered.new_recorder(),
    answers_alike: Model { ..unfiltered, max_gap: none }.new_recorder(),
    steps: 1200,
    first_time: draw_first_time(edit rng, time_left: 2000us),
    jump: model.max_span,
    span: model.spans_just_past_both_ends(),
  }

  // A fifth of the values are at the floor, or just below it.
  run(trial, edit rng, (step, edit draws) => {
    value = signal.next_value(step, edit draws)
    if draws.chance(0.2) { floor - i32(draws.below(3)) } else { value }
  })
}

fn draw_model(edit rng: random.Rng, max_spans: [Duration]) -> Model {
  top = [1, 2, 5, 20, 70][rng.below(5)]
  Model {
    max_span: max_spans[rng.below(max_spans.size)],
    top,
    capacity: top + [0, 1, top, 1000][rng.below(4)],
    max_gap: if rng.chance(0.5) { none } else { some(3us) },
  }
}

fn draw_settle(edit rng: random.Rng) -> Duration { (1 + rng.below(5)) * 1us }

fn Model.spans_just_past_both_ends(self) -> Between {
  Between { least: -1us, most: @max_span + 1us }
}

fn ask(recorder: Recorder, span: Duration, now: Moment) -> Refusal? {
  _ = recorder.largest(span, now) catch reason { return reason }
  none
}

fn offer(edit recorder: Recorder, reading: Reading, after_stop: Bool) -> Refusal? {
  recorder.record(reading.time, reading.value, after_stop) catch reason { return reason }
  none
}
