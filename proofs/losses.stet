// Why a mark never carries a value further than a sixteenth of `max_span`.
part of losses

// Two times that one span can hold share a place in the ring only if they share a slice.
proof fn ring_is_long_enough(a: Moment, b: Moment, max_span: Duration) {
  require max_span > 0s

  spec first = slice_of(a, max_span)
  spec second = slice_of(b, max_span)
  claim if a - b < max_span and b - a < max_span and first != second {
    first.floor_mod(mark_count) != second.floor_mod(mark_count)
  }

  prove if a - b < max_span { first - second <= slices_per_span }
  prove if b - a < max_span { second - first <= slices_per_span }
}
