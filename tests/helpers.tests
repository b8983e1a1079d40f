// What the other tests share. A pair is how long after `start` a reading is dated, and its value.
import jolts { Answer, Reading, Recorder }

// An ordinary time, which is 2027-01-15 at 08:00 UTC.
pub const start = Moment.from_seconds(1_800_000_000)

// A Moment can be up to 2^59 microseconds from 1970, which is about 18,000 years. A sum that would
// go further is clamped, so these two are where a slip in comparing times would show.
const furthest_from_1970 = (1 << 59) * 1us
pub const earliest = Moment.epoch() - furthest_from_1970
pub const latest = Moment.epoch() + furthest_from_1970

expect earliest - 1us == earliest and latest + 1us == latest

pub fn complete(pairs: [(Duration, i32)]) -> Answer<List<Reading>> {
  :complete(pairs.map(((after, value)) => Reading { time: start + after, value }))
}

pub fn record_all(edit recorder: Recorder, pairs: [(Duration, i32)]) {
  for (after, value) in pairs { recorder.record(start + after, value) }
}

// Records the first value at `from` after `start`, and the others at even steps after it.
pub fn record_evenly(
  edit recorder: Recorder,
  values: [i32],
  from: Duration = 0s,
  apart: Duration = 1s,
) {
  for n, value in values { recorder.record(start + from + n * apart, value) }
}

// The values from `first` down to `last`. None beats an earlier one, so they all need room.
pub fn fading(first: Int, last: Int) -> List<i32> {
  List.filled_by(first - last + 1, n => i32(first - n))
}
