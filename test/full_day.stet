// Runs over a day of rough road through recorders of the sizes that README.md suggests.
import jolts { Reading, Recorder }
import ./road { Road }

const interval = 10ms

fn time_of(at: Int) -> Moment { Moment.epoch() + at * interval }

// The twenty largest of the last `count` readings, found by looking at each one, newest first.
fn plain_largest(values: [i32], count: Int) -> List<Reading> {
  var best = List<Reading>()
  for at in reverse max(values.size - count, 0)..values.size {
    if best.size == 20 and values[at] <= best[19].value { continue }
    place = best.count(newer => newer.value >= values[at])
    best.insert(place, Reading { time: time_of(at), value: values[at] })
    best.truncate(20)
  }

  best
}

// The last second's readings are among the smallest candidates, so it's the first span to suffer.
fn check_last_second(recorder: Recorder, now: Moment) {
  if recorder.largest(1s, now) is :incomplete(_) { panic("the second up to {now} is incomplete") }
}

// Every three hours, the answers also have to agree with a scan of every reading.
fn check_100_a_second() {
  var recorder = Recorder.new(24h), values = List<i32>(), road = Road { rate: 100 }
  for at in 0..=30h / interval {
    values.push(road.next_value())
    now = time_of(at)
    recorder.record(now, values[at])
    if at % road.rate == 0 { check_last_second(recorder, now) }
    if at % (3h / interval) != 0 { continue }

    for span in [10ms, 1s, 1m, 1h, 23h, 24h] {
      if recorder.largest(span, now) != :complete(plain_largest(values, span / interval)) {
        panic("the answer for {span} at {now} is wrong or incomplete")
      }
    }
  }
}

// A capacity of 512 would leave most of these incomplete, so the default has to grow with `top`.
fn check_top_50() {
  var recorder = Recorder.new(24h, top: 50), road = Road { rate: 100 }
  for at in 0..=30h / interval {
    recorder.record(time_of(at), road.next_value())
    if at % road.rate == 0 { check_last_second(recorder, time_of(at)) }
  }
}

// The defaults don't suit every road. Either more room or a `settle` cures that.
fn check_long_ringing() {
  if incomplete_seconds(Recorder.new(24h)) <= 24h / 1s / 4 { panic("the defaults should overflow") }
  if incomplete_seconds(Recorder.new(24h, capacity: 1024)) > 0 { panic("1,024 is too little room") }
  if incomplete_seconds(Recorder.new(24h, settle: 3s)) > 0 { panic("a settle of 3 s is no cure") }
}

// How many of a day's seconds have an incomplete answer, if bumps ring three times as long.
fn incomplete_seconds(take recorder: Recorder) -> Int {
  var road = Road { rate: 100, ring_seconds: 3 }, count = 0
  for at in 0..=24h / interval {
    recorder.record(time_of(at), road.next_value())
    if at % road.rate == 0 and recorder.largest(1s, time_of(at)) is :incomplete(_) { count += 1 }
  }

  count
}

// Each bump now has ten times as many readings on its way down, which is too many for the default.
fn check_1000_a_second() {
  var recorder = Recorder.new(24h, capacity: 1536), road = Road { rate: 1000 }
  for at in 0..=30h / 1ms {
    now = Moment.from_ms(at)
    recorder.record(now, road.next_value())
    if at % road.rate == 0 { check_last_second(recorder, now) }
  }
}

// With a `settle`, the readings on the way down take no room, so the default is enough again. Every
// hour, the answers also have to agree with sorting a list of all the peaks, and leaving out any
// that are below the `floor`.
fn check_1000_a_second_as_jolts(floor: i32?) {
  var recorder = Recorder.new(24h, settle: 1s, floor: floor)
  var peaks = List<Reading>(), road = Road { rate: 1000 }
  for at in 0..=30h / 1ms {
    (now, value) = (Moment.from_ms(at), road.next_value())
    recorder.record(now, value)
    group(edit peaks, Reading { time: now, value })
    if at % road.rate != 0 { continue }

    for span in [1s, 1m, 1h, 24h] {
      :complete(found) = recorder.largest(span, now) else panic("{span} at {now} is incomplete")
      if not are_a_second_apart(found) { panic("{span} at {now} lists a jolt twice") }
      if at % (1h / 1ms) == 0 and found != largest_peaks(peaks, floor, span, now) {
        panic("the answer for {span} at {now} is wrong")
      }
    }
  }
}

fn group(edit peaks: List<Reading>, next: Reading) {
  if peaks.last() is some(peak) and next.time < peak.time + 1s {
    if next.value >= peak.value { peaks[peaks.size - 1] = next }
  } else {
    peaks.push(next)
  }
}

fn largest_peaks(peaks: [Reading], floor: i32?, span: Duration, now: Moment) -> List<Reading> {
  recent = peaks.filter(peak => peak.time + span > now)
  var largest = recent.sorted_by(peak => (peak.value, peak.time)).last_items(20).reversed()
  if floor is some(smallest) { largest.retain(peak => peak.value >= smallest) }
  largest
}

fn are_a_second_apart(found: [Reading]) -> Bool {
  times = found.map(jolt => jolt.time).sorted()
  for at in 1..times.size {
    if times[at] - times[at - 1] < 1s { return false }
  }

  true
}

fn main() {
  check_100_a_second()
  check_top_50()
  check_long_ringing()
  check_1000_a_second()
  check_1000_a_second_as_jolts(floor: none)
  check_1000_a_second_as_jolts(floor: 500)
}
