// Trips whose answers also have to agree with a slow model that forgets nothing.
import jolts { Reading }
import ./trip { Outcome, Trip, drive_and_watch }

// The time between the readings that are scanned.
const interval = 10ms

// At 100 readings a second, with the defaults. Every three hours, the answers have to agree with a
// scan of every reading.
pub fn drive_against_a_scan() -> Outcome {
  var values = List<i32>()
  drive_and_watch(Trip { rate: 1s / interval }, (recorder, newest) => {
    now = newest.time
    values.push(newest.value)
    if not is_multiple(now, 3h) { return }

    for span in [10ms, 1s, 1m, 1h, 23h, 24h] {
      if recorder.largest(span, now) != :complete(plain_largest(values, span / interval)) {
        panic("the answer for {span} at {now} is wrong or incomplete")
      }
    }
  })
}

fn is_multiple(time: Moment, period: Duration) -> Bool { time.round_down(period) == time }

fn time_of(at: Int) -> Moment { Moment.epoch() + at * interval }

// The twenty largest of the last `count` readings, found by looking at each one, newest first.
fn plain_largest(values: [i32], count: Int) -> List<Reading> {
  var best = List<Reading>()
  for at in reverse max(values.size - count, 0)..values.size {
    if best.size == 20 and values[at] <= best[19].value { continue }
    place = best.count(newer => newer.value >= values[at])
    best.insert(place, Reading { time: time_of(at), value: values[at] })
    best.truncate(20)
  }

  best
}

// At 1,000 readings a second, with a `settle` of 1 s. Every hour, the answers have to agree with
// sorting a list of all the peaks, and leaving out any that are below the `floor`.
pub fn drive_against_the_peaks(floor: i32?) -> Outcome {
  var peaks = List<Reading>()
  drive_and_watch(Trip { rate: 1000, settle: 1s, floor }, (recorder, newest) => {
    now = newest.time
    group(edit peaks, newest)
    if not is_multiple(now, 1s) { return }

    for span in [1s, 1m, 1h, 24h] {
      :complete(found) = recorder.largest(span, now) else panic("{span} at {now} is incomplete")
      if not are_a_second_apart(found) { panic("{span} at {now} lists a jolt twice") }
      if is_multiple(now, 1h) and found != largest_peaks(peaks, floor, span, now) {
        panic("the answer for {span} at {now} is wrong")
      }
    }
  })
}

fn group(edit peaks: List<Reading>, next: Reading) {
  if peaks.last() is some(peak) and next.time < peak.time + 1s {
    if next.value >= peak.value { peaks[peaks.size - 1] = next }
  } else {
    peaks.push(next)
  }
}

fn largest_peaks(peaks: [Reading], floor: i32?, span: Duration, now: Moment) -> List<Reading> {
  recent = peaks.filter(peak => peak.time + span > now)
  var largest = recent.sorted_by(peak => (peak.value, peak.time)).last_items(20).reversed()
  if floor is some(smallest) { largest.retain(peak => peak.value >= smallest) }
  largest
}

fn are_a_second_apart(found: [Reading]) -> Bool {
  times = found.map(jolt => jolt.time).sorted()
  for at in 1..times.size {
    if times[at] - times[at - 1] < 1s { return false }
  }

  true
}
