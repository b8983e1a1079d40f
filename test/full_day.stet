// Runs over a day of rough road, at 100 readings a second, through a recorder of the default size.
// Every three hours, its answers have to be complete, and agree with a scan of every reading.
import jolts { Reading, Recorder }
import random

const interval = 10ms

fn time_of(at: Int) -> Moment { Moment.epoch() + at * interval }

// The twenty largest of the last `count` readings, found by looking at each one, newest first.
fn plain_largest(values: [i32], count: Int) -> List<Reading> {
  var best = List<Reading>()
  for at in reverse max(values.size - count, 0)..values.size {
    if best.size == 20 and values[at] <= best[19].value { continue }
    place = best.count(newer => newer.value >= values[at])
    best.insert(place, Reading { time: time_of(at), value: values[at] })
    best.truncate(20)
  }

  best
}

fn main() {
  var recorder = Recorder.new(24h), values = List<i32>(), rng = random.new(7), ringing = 0
  for at in 0..=30h / interval {
    // A bump dies away over about a second, under the road's noise.
    ringing = ringing * 19 / 20 + if rng.chance(0.001) { rng.below(8000) } else { 0 }
    values.push(i32(ringing + rng.below(300)))
    now = time_of(at)
    recorder.record(now, values[at])
    if at % (3h / interval) != 0 { continue }

    for span in [10ms, 1s, 1m, 1h, 23h, 24h] {
      if recorder.largest(span, now) != :complete(plain_largest(values, span / interval)) {
        panic("the answer for {span} at {now} is wrong or incomplete")
      }
    }
  }
}
