// A reading, and the form in which one is kept.

// The value is in whatever unit the sensor gives, such as thousandths of a g.
pub data Reading { time: Moment, value: i32 }

// A reading that may yet be in an answer. `beaten` counts the newer readings that are at least as
// large. It doesn't hold a Reading, whose padding would take it from 16 bytes to 24.
pub data Candidate { time: Moment, value: i32, beaten: u32 }

pub fn Candidate.reading(self) -> Reading { Reading { time: @time, value: @value } }

// Fills the slots that aren't in use.
pub const blank_candidate = Candidate { time: Moment.epoch(), value: 0, beaten: 0 }

// No Moment is before this one, which is about 18,000 years before 1970.
pub const earliest_time = Moment.checked_from_micros(-(1 << 59)) else panic("out of range")

// Whether a time is recent enough for the span that ends at `now`. This compares ages, which are
// exact, because `now - span` would be clamped at the earliest Moment. It subtracts microseconds,
// which spares each call the clamping in `now - time`.
pub fn is_within(time: Moment, span: Duration, now: Moment) -> Bool {
  claim result == (time.micros() > now.micros() - span.micros())

  now.micros() - time.micros() < span.micros()
}
