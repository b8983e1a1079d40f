import jolts { Recorder }

// The most negative i32 has no positive twin, so it becomes the largest positive one.
fn magnitude(value: i32) -> i32 { i32.of(value.abs()) else i32.max_value() }

fn main() {
  var recorder = Recorder.new(24h, settle: 1s, floor: 500)
  start = Moment.from_seconds(1_800_000_000)

  // A hard hit downward, its rebound, some noise, and the most negative value that there is.
  sensor: [(Duration, i32)] = [(0s, -9000), (50ms, 600), (2s, -499), (5s, -2_147_483_648)]
  for (after, value) in sensor { recorder.record(start + after, magnitude(value)) }

  // This prints 2147483647 and then 9000. Without `magnitude`, it would print 600 alone.
  match recorder.largest(1m, now: start + 6s) {
    :complete(hardest) => for jolt in hardest { Console.print("{jolt.time} {jolt.value}") }
    :incomplete(_) => Console.print("the recorder overflowed, so some jolts may be missing")
  }
}
