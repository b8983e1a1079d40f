// The recorder leaves out what's below the `floor` first, and then groups and sorts. This is why
// that gives the same answer as leaving it out last.
part of ledger

proof fn floor_can_come_before_grouping(readings: [Reading], settle: Duration?, floor: i32) {
  require is_in_time_order(readings), if settle is some(given) { given > 0s }
  claim peaks_of(reaching(readings, floor), settle) == reaching(peaks_of(readings, settle), floor)

  newest = readings.last() else return
  older = readings[..readings.size - 1]
  floor_can_come_before_grouping(older, settle, floor)
  grouping.peaks_are_real(older, settle)
  if settle is some(given) { grouping.peaks_are_apart(older, given) }
  floor_passes_a_step(peaks_of(older, settle), newest, settle, floor)
}

// Every peak but the latest has settled. So if the latest is left out, a new reading can't join the
// one before it instead.
proof fn floor_passes_a_step(peaks: [Reading], newest: Reading, settle: Duration?, floor: i32) {
  require if settle is some(given) {
    every at in 0..peaks.size - 1 {
      peaks[at].time.micros() + given.micros() <= newest.time.micros()
    }
  }

  spec counting = reaching(peaks, floor)
  claim reaching(after_grouping(peaks, newest, settle), floor)
    == if newest.value >= floor { after_grouping(counting, newest, settle) } else { counting }

  latest = peaks.last() else return
  settled = peaks[..peaks.size - 1]
  prove peaks == settled + [latest]
}

proof fn floor_passes_an_insertion(
  all: [Entry],
  counting: [Entry],
  newest: Entry,
  renumbered: Entry,
  floor: i32,
) {
  require is_ranked(all), as_readings(counting) == reaching(as_readings(all), floor)
  require every entry in all { entry.number < newest.number }
  require newest.reading() == renumbered.reading()
  require if newest.value >= floor {
    every entry in counting { entry.number < renumbered.number }
  }

  claim reaching(as_readings(inserted(all, newest)), floor)
    == as_readings(if newest.value >= floor { inserted(counting, renumbered) } else { counting })

  at = all.find_where(other => newest.outranks(other)) else all.size
  (above, below) = (as_readings(all[..at]), as_readings(all[at..]))
  prove as_readings(all) == above + below
  prove as_readings(inserted(all, newest)) == above + [newest.reading()] + below
  prove reaching(as_readings(inserted(all, newest)), floor)
    == reaching(above, floor) + reaching([newest.reading()], floor) + reaching(below, floor)
  if newest.value < floor { return }

  // Everything above it counts too, so it goes in at the same place.
  prove reaching(above, floor) == above
  prove every other in below { other.value <= newest.value }
  prove every other in reaching(below, floor) { other.value <= newest.value }
  prove every k, other in counting { (k < at) == (other.value > newest.value) }
}

// Leaving some entries out renumbers the rest, but keeps their order, so ties still fall alike.
proof fn floor_can_come_before_sorting(
  all: [Entry],
  counting: [Entry],
  floor: i32,
  span: Duration,
  now: Moment,
) {
  require is_numbered(all), is_numbered(counting)
  require as_readings(counting) == reaching(as_readings(all), floor)
  claim as_readings(ranking(in_span(counting, span, now)))
    == reaching(as_readings(ranking(in_span(all, span, now))), floor)

  newest = all.last() else return
  older = all[..all.size - 1]

  // If the newest counts, it's also the last of those that do.
  prove as_readings(counting)
    == reaching(as_readings(older), floor) + reaching([newest.reading()], floor)
  counts = newest.value >= floor
  older_counting = if counts { counting[..counting.size - 1] } else { counting }
  renumbered = if counts { counting[counting.size - 1] } else { newest }

  // So both lists are their older parts and at most one more, which is what the induction needs.
  prove if counts { counting == older_counting + [renumbered] }
  floor_can_come_before_sorting(older, older_counting, floor, span, now)

  // On both sides, it wins any tie.
  order.sorted_are_older(older, span, now)
  order.sorted_are_older(older_counting, span, now)

  // Each side's sort is one insertion further on, if the newest is in the span.
  order.sorting_step(older, newest, span, now)
  order.sorting_step(older_counting, renumbered, span, now)
  floor_passes_an_insertion(
    ranking(in_span(older, span, now)),
    ranking(in_span(older_counting, span, now)),
    newest,
    renumbered,
    floor,
  )
}

pub proof fn floor_can_come_first(
  book: Ledger,
  newest: Moment,
  accepted: [Reading],
  settle: Duration?,
  floor: i32,
  count: Int,
  span: Duration,
  now: Moment,
) {
  require book.is_sound(newest), is_in_time_order(accepted), count >= 0
  require book.counting() == peaks_of(reaching(accepted, floor), settle)
  require if settle is some(given) { given > 0s }
  claim book.answer_with_floor_first(count, span, now)
    == answer_with_floor_last(accepted, settle, floor, count, span, now)
  claim every found in as_readings(best_in(book.held(), count, span, now)) { found.value >= floor }

  floor_can_come_before_grouping(accepted, settle, floor)
  floor_can_come_before_sorting(
    numbered(peaks_of(accepted, settle)),
    book.history(),
    floor,
    span,
    now,
  )
  held_are_among_all(book, newest, span, now)
  prove every at, entry in book.history() { entry.value >= floor } by {
    prove as_readings(book.history())[at] == entry.reading()
  }

  prove every entry in best_in(book.held(), count, span, now) { book.history().has(entry) }
}
