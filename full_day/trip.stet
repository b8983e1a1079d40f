// Records 30 hours of the simulated road, and notes which answers are incomplete.
import jolts { Reading, Recorder, Top }
import ./road { Road }

pub const trip_length = 30h

// These are asked for every second.
pub const spans = [1s, 1m, 1h]

// A road's settings, and a recorder's. Its `max_span` is a day.
pub data Trip {
  rate: Int,
  ring_seconds: Int = 1,
  top: Top = 20,
  capacity: Size? = none,
  settle: Duration? = none,
  floor: i32? = none,
}

// For each answer that was marked, `incomplete` has its span and how far into the trip it was.
pub data Outcome { trip: Trip, incomplete: List<(Duration, Duration)> }

pub fn drive(trip: Trip) -> Outcome {
  drive_and_watch(trip, (_, _) => {})
}

// The trip starts at the epoch. `watch` is shown the recorder after each reading.
pub fn drive_and_watch<E>(trip: Trip, watch: fn(Recorder, Reading) fails E) -> Outcome {
  var recorder = Recorder.new(24h, trip.top, trip.capacity, settle: trip.settle, floor: trip.floor)
  var road = Road { rate: trip.rate, ring_seconds: trip.ring_seconds }
  var outcome = Outcome { trip, incomplete: [] }
  interval = 1s / trip.rate
  for at in 0..=trip_length / interval {
    elapsed = at * interval
    (now, value) = (Moment.epoch() + elapsed, road.next_value())
    recorder.record(now, value)
    watch(recorder, Reading { time: now, value })
    if at % trip.rate != 0 { continue }

    for span in spans {
      if recorder.largest(span, now) is :incomplete(_) { outcome.incomplete.push((span, elapsed)) }
    }
  }

  outcome
}

// How many of the answers for a span were incomplete, up to some way into the trip.
pub fn Outcome.count_incomplete(self, span: Duration, until: Duration = trip_length) -> Int {
  @incomplete.count(((asked, elapsed)) => asked == span and elapsed <= until)
}
