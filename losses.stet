// A summary of the readings that overflows have lost, which tells which answers they could affect.
//
// There's no room to list them, so time is cut into slices, and each slice has one mark: the latest
// time and the largest value that were lost from it. With a single mark for all, a trickle of small
// losses would keep one large loss from ever expiring.
import ./reading { Reading, is_within }

const slices_per_span = 16

// A span may begin partway through a slice, and so touch one more.
const mark_count = slices_per_span + 1

// The marks are a ring, whose places are reused as they expire.
pub type Losses { marks: [Reading?; mark_count] }

pub fn Losses.new() -> Losses {
  claim every time: Moment { not result.has_mark_at(time) }

  Losses { marks: [none; mark_count] }
}

// Notes the loss of a reading. Losses that are no longer within `max_span` may be forgotten.
pub fn Losses.add(edit self, lost: Reading, max_span: Duration, now: Moment) {
  require max_span > 0s
  claim @covers(lost)
  claim every earlier: Reading {
    if (old self).covers(earlier) and is_within(earlier.time, max_span, now) { @covers(earlier) }
  }

  claim every time: Moment {
    if @has_mark_at(time) { time == lost.time or (old self).has_mark_at(time) }
  }

  slice = lost.time.micros().floor_div(max_span.micros().ceil_div(slices_per_span))
  at = slice.floor_mod(mark_count)
  @marks[at] = if @marks[at] is some(mark) and is_within(mark.time, max_span, now) {
    Reading { time: max(mark.time, lost.time), value: max(mark.value, lost.value) }
  } else {
    lost
  }
}

// Whether a lost reading might belong in the answer for a span. `cutoff` is the smallest value in
// that answer, or none if it has room for more. A lost reading that only equals the cutoff doesn't
// belong, since an overflow takes the older of two equal readings first.
pub fn Losses.could_affect(self, span: Duration, now: Moment, cutoff: i32?) -> Bool {
  claim every lost: Reading {
    if not result and @covers(lost) and is_within(lost.time, span, now) {
      cutoff is some(smallest) and smallest >= lost.value
    }
  }

  claim if result {
    any time: Moment { @has_mark_at(time) and is_within(time, span, now) }
  }

  @marks.any(place => place is some(mark) and would_qualify(mark, span, now, cutoff))
}

fn would_qualify(lost: Reading, span: Duration, now: Moment, cutoff: i32?) -> Bool {
  if cutoff is some(smallest) and lost.value <= smallest { return false }
  is_within(lost.time, span, now)
}

// Whether some mark is at least as late and as large as a reading, and so stands in for it.
pub spec fn Losses.covers(self, lost: Reading) -> Bool {
  any place in @marks {
    place is some(mark) and mark.time >= lost.time and mark.value >= lost.value
  }
}

pub spec fn Losses.has_mark_at(self, time: Moment) -> Bool {
  any place in @marks { place is some(mark) and mark.time == time }
}
