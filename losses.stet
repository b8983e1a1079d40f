// A summary of the readings that overflows have lost, which tells which answers they could affect.
//
// There's no room to list them, so time is cut into slices, and each slice has one mark: the latest
// time and the largest value that were lost from it. With a single mark for all, a trickle of small
// losses would keep one large loss from ever expiring.
part proofs/losses

import ./order { Entry, could_matter }
import ./reading { Reading, is_within }

const slices_per_span = 16

// A span may begin partway through a slice, and so touch one more.
const mark_count = slices_per_span + 1

// The marks are a ring, whose places are reused as they expire.
pub type Losses { marks: [Reading?; mark_count] }

pub fn Losses.new() -> Losses {
  claim every max_span: Duration {
    if max_span > 0s { result.is_made_of([], max_span) }
  }

  Losses { marks: [none; mark_count] }
}

// Notes the loss of a reading. Losses that are no longer within `max_span` may be forgotten.
// `all` has every loss so far, including this one.
pub fn Losses.add(
  edit self,
  lost: Reading,
  max_span: Duration,
  now: Moment,
  all: ProofOnly<List<Entry>>,
) {
  require max_span > 0s
  proved require @is_made_of(all, max_span), every gone in all { gone.time <= now }
  proved require any gone in all { gone.reading() == lost and gone.is_in(max_span, now) }
  claim @is_made_of(all, max_span)
  claim @covers(lost)
  claim every earlier: Reading {
    if (old self).covers(earlier) and is_within(earlier.time, max_span, now) { @covers(earlier) }
  }

  at = slice_of(lost.time, max_span).floor_mod(mark_count)
  proof ring_is_long_enough((@marks[at] else lost).time, lost.time, max_span)
  @marks[at] = if @marks[at] is some(mark) and is_within(mark.time, max_span, now) {
    Reading { time: max(mark.time, lost.time), value: max(mark.value, lost.value) }
  } else {
    lost
  }
}

fn slice_of(time: Moment, max_span: Duration) -> Int {
  require max_span > 0s

  time.micros().floor_div(max_span.micros().ceil_div(slices_per_span))
}

// Whether a lost reading might belong in the answer for a span. `cutoff` is the smallest value in
// that answer, or none if it has room for more. A lost reading that only equals the cutoff doesn't
// belong, since an overflow takes the older of two equal readings first.
pub fn Losses.could_affect(self, span: Duration, now: Moment, cutoff: i32?) -> Bool {
  claim every lost: Reading {
    if not result and @covers(lost) and is_within(lost.time, span, now) {
      cutoff is some(smallest) and smallest >= lost.value
    }
  }

  claim every lost: List<Entry>, max_span: Duration {
    if result and @is_made_of(lost, max_span) { could_matter(lost, max_span, span, now, cutoff) }
  }

  @marks.any(place => place is some(mark) and would_qualify(mark, span, now, cutoff))
}

fn would_qualify(lost: Reading, span: Duration, now: Moment, cutoff: i32?) -> Bool {
  if cutoff is some(smallest) and lost.value <= smallest { return false }
  is_within(lost.time, span, now)
}

// Whether some mark is at least as late and as large as a reading, and so stands in for it.
pub spec fn Losses.covers(self, lost: Reading) -> Bool {
  any place in @marks {
    place is some(mark) and mark.time >= lost.time and mark.value >= lost.value
  }
}

// Each mark is in its slice's place, and has a time and a value that were lost from that slice.
pub spec fn Losses.is_made_of(self, lost: [Entry], max_span: Duration) -> Bool {
  opaque

  max_span > 0s and every at, place in @marks {
    if place is some(mark) {
      slice = slice_of(mark.time, max_span)
      slice.floor_mod(mark_count) == at
        and (any gone in lost { gone.time == mark.time })
        and any gone in lost {
          gone.value == mark.value and slice_of(gone.time, max_span) == slice
        }
    }
  }
}
