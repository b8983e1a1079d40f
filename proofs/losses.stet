// Why a mark never carries a value further than a sixteenth of `max_span`.
part of losses

// Two times that one span can hold share a place in the ring only if they share a slice.
proof fn ring_is_long_enough(a: Moment, b: Moment, max_span: Duration) {
  require max_span > 0s

  spec first = slice_of(a, max_span)
  spec second = slice_of(b, max_span)
  claim if a - b < max_span and b - a < max_span and first != second {
    first.floor_mod(mark_count) != second.floor_mod(mark_count)
  }

  width = max_span.micros().ceil_div(slices_per_span)
  prove max_span.micros() <= slices_per_span * width
  prove first * width <= a.micros() < (first + 1) * width
  prove second * width <= b.micros() < (second + 1) * width
  prove if a - b < max_span { first - second <= slices_per_span }
  prove if b - a < max_span { second - first <= slices_per_span }
}

proof fn slices_are_short(a: Moment, b: Moment, max_span: Duration) {
  require max_span > 0s, slice_of(a, max_span) == slice_of(b, max_span)
  claim 16 * (a.micros() - b.micros()) < max_span.micros()
}

proof fn alarm_has_a_cause(
  summary: Losses,
  lost: [Entry],
  max_span: Duration,
  span: Duration,
  now: Moment,
  cutoff: i32?,
) {
  require summary.is_made_of(lost, max_span)
  claim every place in summary.marks {
    if place is some(mark) and would_qualify(mark, span, now, cutoff) {
      could_matter(lost, max_span, span, now, cutoff)
    }
  }

  prove every a: Moment, b: Moment {
    if slice_of(a, max_span) == slice_of(b, max_span) {
      16 * (a.micros() - b.micros()) < max_span.micros()
    }
  } by {
    slices_are_short(a, b, max_span)
  }
}
