// Why a merge does just what the ledger says.
part of shortlist

proof fn batch_can_be_merged(book: Ledger, now: Moment, oldest: Moment) {
  require book.is_in_order(now), every entry in book.waiting { oldest <= entry.time }

  spec sorted = as_candidates(ranking(book.waiting), book.waiting)
  claim is_in_arrival_order(book.waiting)
  claim candidates.is_descending(sorted), every candidate in sorted { candidate.time >= oldest }

  order.ranking_is_ranked(book.waiting)
  order.ranking_keeps_entries(book.waiting)
}

spec fn older_part(ranked: [Entry], first_new: Int) -> [Entry] {
  claim if is_ranked(ranked) { is_ranked(result) }

  ranked.filter(entry => entry.number < first_new)
}

spec fn newer_part(ranked: [Entry], first_new: Int) -> [Entry] {
  claim if is_ranked(ranked) { is_ranked(result) }

  ranked.filter(entry => entry.number >= first_new)
}

// The plain merge of the older and the newer entries of a ranked list puts that list together
// again.
proof fn merge_undoes_split(ranked: [Entry], first_new: Int, history: [Entry]) {
  require is_ranked(ranked)

  spec older = older_part(ranked, first_new)
  spec newer = newer_part(ranked, first_new)
  claim merged(as_candidates(older, history), as_candidates(newer, history))
    == as_candidates(ranked, history)

  if ranked.size == 0 { return }
  (best, rest) = (ranked[0], ranked[1..])
  merge_undoes_split(rest, first_new, history)
  rest_older = older_part(rest, first_new)
  rest_newer = newer_part(rest, first_new)
  (a, b) = (as_candidates(rest_older, history), as_candidates(rest_newer, history))
  head = order.counted(best.time, best.value, best.times_beaten(history))
  prove ranked == [best] + rest
  prove as_candidates(ranked, history) == [head] + merged(a, b)
  prove every entry in rest { best.outranks(entry) }
  if best.number < first_new {
    prove older == [best] + rest_older and newer == rest_newer
    prove as_candidates(older, history) == [head] + a
    prove b.size == 0 or head.value > b[0].value
    prove merged([head] + a, b) == [head] + merged(a, b)
  } else {
    prove older == rest_older and newer == [best] + rest_newer
    prove as_candidates(newer, history) == [head] + b
    prove a.size == 0 or head.value >= a[0].value
    prove merged(a, [head] + b) == [head] + merged(a, b)
  }
}

// Counting a sorted batch brings each candidate's count up to date, and the batch's own already
// are.
proof fn counts_catch_up(book: Ledger, now: Moment) {
  require book.is_sound(now)

  spec sorted = as_candidates(ranking(book.waiting), book.waiting)
  claim recounted(as_candidates(book.kept, book.merged), sorted)
    == as_candidates(book.kept, book.history())
  claim sorted == as_candidates(ranking(book.waiting), book.history())

  order.ranking_keeps_entries(book.waiting)
  prove every entry in book.kept {
    entry.times_beaten(book.history())
      == entry.times_beaten(book.merged) + sorted.count(other => other.value >= entry.value)
  } by {
    prove ranking(book.waiting).count(other => other.value >= entry.value)
      == book.waiting.count(other => other.value >= entry.value)
  }

  prove every entry in ranking(book.waiting) {
    entry.times_beaten(book.history()) == entry.times_beaten(book.waiting)
  }
}

proof fn pruning_follows_ledger(book: Ledger, entries: [Entry], now: Moment) {
  require book.top <= 1 << 31
  claim unexpired(hopeful(as_candidates(entries, book.history()), book.top), book.max_span, now)
    == as_candidates(entries.filter(entry => book.could_qualify(entry, now)), book.history())
}

// What Candidates.merge is proved to work out is just the ledger's contenders.
proof fn merge_follows_ledger(book: Ledger, now: Moment) {
  require book.is_sound(now), book.top <= 1 << 31

  spec sorted = as_candidates(ranking(book.waiting), book.waiting)
  spec all = merged(recounted(as_candidates(book.kept, book.merged), sorted), sorted)
  claim unexpired(hopeful(all, book.top), book.max_span, now)
    == as_candidates(book.contenders(now), book.history())

  ranked = ranking(book.kept + book.waiting)
  first_new = book.merged.size
  ledger.numbers_are_apart(book, now)
  order.ranking_is_ranked(book.kept + book.waiting)
  order.ranking_keeps_entries(book.kept + book.waiting)
  order.ranking_is_ranked(book.waiting)
  order.ranking_keeps_entries(book.waiting)
  order.rankings_agree(older_part(ranked, first_new), book.kept)
  order.rankings_agree(newer_part(ranked, first_new), ranking(book.waiting))
  counts_catch_up(book, now)
  merge_undoes_split(ranked, first_new, book.history())
  pruning_follows_ledger(book, ranked, now)
}
