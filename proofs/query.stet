// Why the loops of a query find the best of the readings that the recorder holds.
part of jolts

spec fn is_largest_first(readings: [Reading]) -> Bool {
  every j in 0..readings.size {
    every i in 0..j { readings[i].value >= readings[j].value }
  }
}

spec fn with_newest(ranked: [Reading], newest: Reading) -> [Reading] {
  at = ranked.find_where(older => older.value <= newest.value) else ranked.size
  ranked[..at] + [newest] + ranked[at..]
}

proof fn scan_step(kept: [Entry], at: Int, span: Duration, now: Moment) {
  require 0 <= at < kept.size

  spec found = in_span(kept[..at + 1], span, now)
  claim found
    == in_span(kept[..at], span, now) + if kept[at].is_in(span, now) { [kept[at]] } else { [] }
  claim found.is_prefix_of(in_span(kept, span, now))
}

proof fn kept_are_ranked(book: Ledger, newest: Moment, span: Duration, now: Moment) {
  require book.is_sound(newest)
  claim ranking(in_span(book.kept, span, now)) == in_span(book.kept, span, now)

  found = in_span(book.kept, span, now)
  order.span_is_ranked(book.kept, span, now)
  prove is_ranked(found)
  order.rankings_agree(ranking(found), found)
}

// Cutting a list short before an insertion as well as after makes no difference.
proof fn insertion_follows_ranking(ranked: [Entry], newest: Entry, count: Int) {
  require count > 0, every entry in ranked { entry.number < newest.number }
  claim with_newest(as_readings(ranked.first_items(count)), newest.reading()).first_items(count)
    == as_readings(inserted(ranked, newest).first_items(count))
}

proof fn pending_step(
  book: Ledger,
  newest: Moment,
  at: Int,
  count: Int,
  span: Duration,
  now: Moment,
) {
  require book.is_sound(newest), 0 <= at < book.waiting.size, count > 0

  spec entry = book.waiting[at]
  spec found = as_readings(best_in(book.kept + book.waiting[..at], count, span, now))
  claim is_largest_first(found)
  claim as_readings(best_in(book.kept + book.waiting[..at + 1], count, span, now))
    == if entry.is_in(span, now) {
      with_newest(found, entry.reading()).first_items(count)
    } else {
      found
    }

  seen = book.kept + book.waiting[..at]
  older = in_span(seen, span, now)
  order.span_is_ranked(seen, span, now)
  prove every other in ranking(older) { other.number < entry.number } by {
    prove ranking(older).has(other)
  }

  prove book.kept + book.waiting[..at + 1] == seen + [entry]

  insertion_follows_ranking(ranking(older), entry, count)
}
