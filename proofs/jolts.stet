part of jolts

proof fn batch_can_be_merged(book: Ledger, now: Moment, oldest: Moment) {
  require book.is_in_order(now), every entry in book.waiting { oldest <= entry.time }

  spec sorted = as_candidates(ranking(book.waiting), book.waiting)
  claim is_in_arrival_order(book.waiting)
  claim candidates.is_descending(sorted), every candidate in sorted { candidate.time >= oldest }

  prove book.waiting == book.history()[book.merged.size..]
  prove is_in_arrival_order(book.waiting)
  order.ranking_is_ranked(book.waiting)
  order.ranking_keeps_entries(book.waiting)
  prove every entry in ranking(book.waiting) { book.waiting.has(entry) }
}
