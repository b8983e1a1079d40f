// Times a day of readings at 1,000 a second, for several shapes of signal.
import jolts { Reading, Recorder }
import random

// The extra readings leave a batch nearly full, which is when a query is slowest.
const reading_count = 86_400_000 + 63
const query_count = 100_000
const spans = [10ms, 1s, 1m, 1h, 24h]

type Signal = noise | flat | rising | fading

fn Signal.values(self) -> List<i32> {
  var rng = random.new(1)
  List.filled_by(reading_count, at => match self {
    :noise => i32.wrap(rng.next())
    :flat => 0
    :rising => i32(at)
    :fading => i32(-at)
  })
}

fn nanoseconds_each<E>(count: Int, work: fn() fails E) -> Text fails E {
  start = Clock.monotonic()
  work()
  ((Clock.monotonic() - start).float_seconds() * 1e9 / F64(count)).to_fixed(1)
}

fn measure(values: [i32], max_span: Duration) -> Text {
  var recorder = Recorder.new(max_span)
  recording = nanoseconds_each(values.size, () => {
    for at, value in values { recorder.record(Moment.from_ms(at), value) }
  })

  now = Moment.from_ms(values.size - 1)
  allowed = spans.filter(span => span <= max_span)
  var out = [Reading { time: now, value: 0 }; 20], incomplete = 0
  querying = nanoseconds_each(query_count, () => {
    for n in 0..query_count {
      answer = recorder.largest_into(edit out, allowed[n % allowed.size], now)
      if answer is :incomplete(_) { incomplete += 1 }
    }
  })

  "{recording} ns a reading, {querying} ns a query, {incomplete * 100 / query_count}% incomplete"
}

fn main() {
  for signal in Signal.all {
    values = signal.values()
    for max_span in [1s, 24h] {
      Console.print("{signal.name}, up to {max_span}: {measure(values, max_span)}")
    }
  }
}
