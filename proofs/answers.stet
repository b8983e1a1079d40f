// Why the readings that are still held are enough to answer with.
part of ledger

// What Losses.could_affect rules out. Any loss in the span is no larger than the last reading of a
// full answer.
pub spec fn no_loss_matters(book: Ledger, count: Int, span: Duration, now: Moment) -> Bool {
  found = best_in(book.held(), count, span, now)
  every gone in book.lost {
    if gone.is_in(span, now) {
      0 < found.size == count and found[count - 1].value >= gone.value
    }
  }
}

// Sorting the held readings of a span is the same as sorting them all, and leaving out the others.
proof fn held_are_among_all(book: Ledger, newest: Moment, span: Duration, now: Moment) {
  require book.is_sound(newest)

  spec all = ranking(in_span(book.history(), span, now))
  spec have = ranking(in_span(book.held(), span, now))
  claim is_ranked(all), is_ranked(have), have == all.filter(entry => book.held().has(entry))
  claim every entry in all { book.history().has(entry) and entry.is_in(span, now) }

  order.span_is_ranked(book.history(), span, now)
  order.span_is_ranked(book.held(), span, now)
  prove every entry in book.held() { book.history().has(entry) }
  order.filtering_keeps_rank(all, entry => book.held().has(entry))
  order.rankings_agree(have, all.filter(entry => book.held().has(entry)))
}

// All that have beaten a reading are newer than it, so they're in the span too, and come before it.
proof fn beaten_no_more_than_its_place(history: [Entry], span: Duration, now: Moment, at: Int) {
  spec all = ranking(in_span(history, span, now))

  require is_in_arrival_order(history), 0 <= at < all.size

  claim all[at].times_beaten(history) <= at

  entry = all[at]
  order.span_is_ranked(history, span, now)
  order.ranking_keeps_entries(in_span(history, span, now))
  order.place_is_a_count(all, at)

  // This is why a span has to reach up to the present.
  prove every other in history {
    if other.number > entry.number { other.is_in(span, now) }
  }
}

// So each of a span's `top` largest is still held, unless an overflow took it.
proof fn right_until_a_loss(book: Ledger, newest: Moment, count: Int, span: Duration, now: Moment) {
  require book.is_sound(newest), newest <= now, span <= book.max_span, 0 <= count <= book.top

  spec best = best_in(book.history(), count, span, now)
  claim if not best.any(entry => book.lost.has(entry)) {
    best_in(book.held(), count, span, now) == best
  }

  if best.any(entry => book.lost.has(entry)) { return }
  held_are_among_all(book, newest, span, now)
  prove every at, entry in best { book.held().has(entry) } by {
    beaten_no_more_than_its_place(book.history(), span, now, at)
  }

  prove best.filter(entry => book.held().has(entry)) == best
}

// A loss that only ties with the last reading of a full answer is older than it, and so ranks below
// the whole answer, just as a smaller one does.
proof fn small_losses_rank_below(
  book: Ledger,
  newest: Moment,
  count: Int,
  span: Duration,
  now: Moment,
) {
  require book.is_sound(newest), count > 0, no_loss_matters(book, count, span, now)
  claim every at, gone in best_in(book.history(), count, span, now) { not book.lost.has(gone) } by {
    all = ranking(in_span(book.history(), span, now))
    have = ranking(in_span(book.held(), span, now))
    held_are_among_all(book, newest, span, now)
    numbers_are_apart(book, newest)
    prove gone == all[at] and gone.is_in(span, now)
    last = have[count - 1]
    prove book.kept.has(last) or book.waiting.has(last)
    prove last.outranks(gone)
    prove have[..count].count(other => other.outranks(gone)) == count
    prove have.count(other => other.outranks(gone)) >= count
    prove all.count(other => other.outranks(gone)) >= count
    order.place_is_a_count(all, at)
  }
}

pub proof fn held_readings_answer(
  book: Ledger,
  newest: Moment,
  count: Int,
  span: Duration,
  now: Moment,
) {
  require book.is_sound(newest), newest <= now, span <= book.max_span, 0 < count <= book.top

  spec found = as_readings(best_in(book.held(), count, span, now))
  claim book.is_partial_answer(found, count, span, now)
  claim if no_loss_matters(book, count, span, now) {
    found == book.answer_with_floor_first(count, span, now)
  }

  held_are_among_all(book, newest, span, now)
  prove every n in 0..count + 1 {
    if not best_in(book.history(), n, span, now).any(entry => book.lost.has(entry)) {
      found.first_items(n) == book.answer_with_floor_first(n, span, now)
    }
  } by {
    right_until_a_loss(book, newest, n, span, now)
    prove found.first_items(n) == as_readings(best_in(book.held(), n, span, now))
  }

  if no_loss_matters(book, count, span, now) {
    small_losses_rank_below(book, newest, count, span, now)
    right_until_a_loss(book, newest, count, span, now)
  }
}

// An answer holds different peaks, and any two peaks are apart.
pub proof fn answer_is_apart(
  book: Ledger,
  newest: Moment,
  accepted: [Reading],
  settle: Duration?,
  floor: i32,
  count: Int,
  span: Duration,
  now: Moment,
) {
  require book.is_sound(newest), is_in_time_order(accepted)
  require book.counting() == peaks_of(reaching(accepted, floor), settle)
  require if settle is some(given) { given > 0s }

  spec found = best_in(book.held(), count, span, now)
  claim if settle is some(given) { grouping.are_apart(as_readings(found), given) }

  given = settle else return
  grouping.peaks_are_apart(reaching(accepted, floor), given)
  held_are_among_all(book, newest, span, now)
  prove every entry in found { book.history().has(entry) }
}
