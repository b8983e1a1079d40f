// A truck drives for an hour on a rough road, and hits three potholes, each of which rings for a
// while. The office then asks for its hardest jolts in a few spans, and wants none of the noise.
// This sensor gives magnitudes. For one that swings both ways, see examples/magnitudes.stet.
import jolts { Recorder }
import random

const interval = 100ms
const ringing_time = 800ms

// The road's noise stays below 600, and the floor is a little above that.
const floor: i32 = 800

// How far into the trip each one is, and its peak in thousandths of a g.
const potholes = Map<Duration, i32>.of_pairs([(12m, 3400), (51m, 2100), (58m, 2100)])

// What the sensor reads if a pothole is still ringing, which fades steadily from its peak.
fn ringing_at(elapsed: Duration) -> i32? {
  for hit, peak in potholes {
    left = hit + ringing_time - elapsed
    if elapsed >= hit and left > 0s { return i32(peak * left.ms() / ringing_time.ms()) }
  }

  none
}

fn print_hardest(recorder: Recorder, span: Duration, now: Moment) {
  Console.print("In the last {span / 1m} min:")
  hardest = match recorder.largest(span, now) {
    :complete(readings) => readings
    :incomplete(readings) => {
      Console.print("  (The recorder overflowed, so some jolts may be missing.)")
      readings
    }
  }

  if hardest.is_empty() { Console.print("  (none)") }
  for jolt in hardest { Console.print("  {jolt.time}  {jolt.value} mg") }
}

fn main() {
  var recorder = Recorder.new(1h, top: 4, settle: 1s, floor: floor), road = random.new(1)
  departure = Moment.from_seconds(1_800_000_000)
  for tick in 1..=1h / interval {
    elapsed = tick * interval
    recorder.record(departure + elapsed, ringing_at(elapsed) else i32(road.below(600)))
  }

  for span in [1h, 10m, 1m] { print_hardest(recorder, span, departure + 1h) }
}
