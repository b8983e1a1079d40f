import jolts { Recorder }

fn main() {
  // On this truck, a pothole rings for up to a second, and anything below 500 is the road's noise.
  var recorder = Recorder.new(24h, settle: 1s, floor: 500)
  start = Moment.from_seconds(1_800_000_000)

  // This stands in for a sensor that gives magnitudes, 100 times a second. For half an hour, each
  // minute brings a harder pothole, which dies away into the noise.
  for minute in 0..30 {
    for tick in 0..6000 {
      value = max(2000 + 100 * minute - 60 * tick, 150)
      recorder.record(start + minute * 1m + tick * 10ms, i32(value))
    }
  }

  // This prints the twenty hardest potholes, once each: 4900, 4800 and so on, down to 3000.
  match recorder.largest(24h, now: start + 30m) {
    :complete(hardest) => for jolt in hardest { Console.print("{jolt.time} {jolt.value}") }
    :incomplete(_) => Console.print("the recorder overflowed, so some jolts may be missing")
  }
}
