part of ledger

pub proof fn waiting_keeps_it_sound(book: Ledger, counting: Reading, now: Moment) {
  require book.is_sound(counting.time), counting.time <= now
  claim book.with_waiting(counting).is_sound(now)
}

// The merged readings have the lower numbers, and the waiting ones the higher.
pub proof fn numbers_are_apart(book: Ledger, now: Moment) {
  require book.is_sound(now)
  claim every entry in book.merged { entry.number < book.merged.size }
  claim every entry in book.kept { entry.number < book.merged.size }
  claim every entry in book.waiting { entry.number >= book.merged.size }
  claim is_in_arrival_order(book.waiting)
  claim order.has_distinct_numbers(book.kept + book.waiting)
}

pub proof fn contenders_are_ranked(book: Ledger, now: Moment) {
  require book.is_sound(now)
  claim is_ranked(book.contenders(now))
  claim every entry: Entry {
    book.contenders(now).has(entry)
      == ((book.kept.has(entry) or book.waiting.has(entry)) and book.could_qualify(entry, now))
  }

  numbers_are_apart(book, now)
  order.ranking_is_ranked(book.kept + book.waiting)
  order.ranking_keeps_entries(book.kept + book.waiting)
}

pub proof fn merge_keeps_it_sound(book: Ledger, now: Moment) {
  require book.is_sound(now)
  claim book.after_merge(now).is_sound(now)

  (next, contenders) = (book.after_merge(now), book.contenders(now))
  contenders_are_ranked(book, now)
  prove next.history() == book.history()
  prove next.is_in_order(now)
  prove every entry in contenders { next.merged.has(entry) } by { prove contenders.has(entry) }

  prove every entry in contenders { book.kept.has(entry) or book.waiting.has(entry) }

  prove next.lost_the_smallest()
}

pub proof fn merge_loses_no_more_than_it_must(book: Ledger, now: Moment) {
  require book.is_sound(now), book.capacity >= 0

  spec next = book.after_merge(now)
  claim next.dropped_what_it_should(book, now)

  contenders_are_ranked(book, now)
}
