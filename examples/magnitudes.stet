import jolts { Recorder }

fn magnitude(value: i32) -> i32 { value }

fn main() {
  var recorder = Recorder.new(24h, settle: 1s, floor: 500)
  start = Moment.from_seconds(1_800_000_000)

  // A hard hit downward, its rebound, some noise, and the most negative value that there is.
  sensor: [(Duration, i32)] = [(0s, -9000), (50ms, 600), (2s, -499), (5s, -2_147_483_648)]
  for (after, value) in sensor { recorder.record(start + after, magnitude(value)) }

  match recorder.largest(1m, now: start + 6s) {
    :complete(hardest) => for jolt in hardest { Console.print("{jolt.time} {jolt.value}") }
    :incomplete(_) => Console.print("the recorder overflowed, so some jolts may be missing")
  }
}
