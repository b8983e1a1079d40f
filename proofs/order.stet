part of order

pub spec fn has_distinct_numbers(entries: [Entry]) -> Bool {
  every j in 0..entries.size {
    every i in 0..j { entries[i].number != entries[j].number }
  }
}

pub proof fn ranking_keeps_entries(entries: [Entry]) {
  claim is_permutation(ranking(entries), entries)
  claim every entry: Entry { ranking(entries).has(entry) == entries.has(entry) }

  if entries.last() is some(newest) {
    older = entries[..entries.size - 1]
    ranking_keeps_entries(older)
  }
}

pub proof fn inserting_keeps_rank(ranked: [Entry], entry: Entry) {
  require is_ranked(ranked), every other in ranked { other.number != entry.number }
  claim is_ranked(inserted(ranked, entry))
}

pub proof fn ranking_is_ranked(entries: [Entry]) {
  require has_distinct_numbers(entries)
  claim is_ranked(ranking(entries))

  if entries.last() is some(newest) {
    older = entries[..entries.size - 1]
    ranking_is_ranked(older)
    inserting_keeps_rank(ranking(older), newest)
  }
}

// An entry's place is the number of those that outrank it.
pub proof fn place_is_a_count(ranked: [Entry], at: Int) {
  require is_ranked(ranked), 0 <= at < ranked.size
  claim ranked.count(other => other.outranks(ranked[at])) == at
}

// There's only one way to rank some entries.
pub proof fn rankings_agree(a: [Entry], b: [Entry]) {
  require is_ranked(a), is_ranked(b)
  require every entry in a { b.has(entry) }, every entry in b { a.has(entry) }
  claim a == b
}

pub proof fn filtering_keeps_rank(ranked: [Entry], is_wanted: fn(Entry) -> Bool) {
  require is_ranked(ranked)
  claim is_ranked(ranked.filter(is_wanted))
}

pub proof fn span_is_ranked(entries: [Entry], span: Duration, now: Moment) {
  require has_distinct_numbers(entries)

  spec ranked = ranking(in_span(entries, span, now))
  claim is_ranked(ranked)
  claim every entry: Entry {
    ranked.has(entry) == (entries.has(entry) and entry.is_in(span, now))
  }

  ranking_is_ranked(in_span(entries, span, now))
  ranking_keeps_entries(in_span(entries, span, now))
}

// Sorting keeps the numbers, so an entry that's added next is newer than all that were sorted.
pub proof fn sorted_are_older(entries: [Entry], span: Duration, now: Moment) {
  require is_numbered(entries)

  spec ranked = ranking(in_span(entries, span, now))
  claim is_ranked(ranked), every entry in ranked { entry.number < entries.size }

  span_is_ranked(entries, span, now)
}

// One more entry is one more insertion, if it's in the span.
pub proof fn sorting_step(older: [Entry], newest: Entry, span: Duration, now: Moment) {
  spec ranked = ranking(in_span(older, span, now))
  claim ranking(in_span(older + [newest], span, now))
    == if newest.is_in(span, now) { inserted(ranked, newest) } else { ranked }
}
