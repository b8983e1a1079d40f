part of batch

spec fn count_larger(values: [i32], value: i32) -> Int { values.count(other => other > value) }

spec fn count_as_large(values: [i32], value: i32) -> Int { values.count(other => other >= value) }

// Where drain_sorted puts the reading at `at`.
spec fn place(values: [i32], at: Int) -> Int {
  require 0 <= at < values.size
  claim 0 <= result < values.size

  count_larger(values[..at], values[at]) + count_as_large(values[at + 1..], values[at])
}

// The first `count` readings of the batch are in their places.
spec fn are_placed(sorted: [Candidate], batch: Batch, count: Int) -> Bool {
  sorted.size == batch_size and count <= batch_size and every at in 0..count {
    value = batch.values[at]
    sorted[place(batch.values, at)]
      == counted(batch.times[at], value, count_as_large(batch.values[at + 1..], value))
  }
}

proof fn two_places_differ(values: [i32], i: Int, j: Int) {
  require 0 <= i < j < values.size
  claim place(values, i) != place(values, j)

  (a, b) = (values[i], values[j])
  (before, between, after) = (values[..i], values[i + 1..j], values[j + 1..])

  // The two readings cut the batch into three stretches.
  prove values[..j] == before + [a] + between
  prove values[i + 1..] == between + [b] + after

  // In each of the three stretches, whatever outranks the better of the two outranks the other too.
  if a > b {
    prove count_larger(before, a) <= count_larger(before, b)
    prove count_as_large(between, a) <= count_larger(between, b)
    prove count_as_large(after, a) <= count_as_large(after, b)
  } else {
    prove count_larger(before, a) >= count_larger(before, b)
    prove count_as_large(between, a) >= count_larger(between, b)
    prove count_as_large(after, a) >= count_as_large(after, b)
  }
}

// So no reading overwrites another.
proof fn places_differ(values: [i32], at: Int) {
  require 0 <= at < values.size
  claim every other in 0..at { place(values, other) != place(values, at) } by {
    two_places_differ(values, other, at)
  }
}

// Counting values on each side of a reading comes to the same as counting entries.
proof fn counts_agree(values: [i32], entries: [Entry], at: Int) {
  require values == entries.map(entry => entry.value), is_in_arrival_order(entries)
  require 0 <= at < entries.size
  claim entries[at].times_beaten(entries) == count_as_large(values[at + 1..], values[at])
  claim entries.count(other => other.outranks(entries[at])) == place(values, at)

  entry = entries[at]
  (older, newer) = (entries[..at], entries[at + 1..])
  prove entries == older + [entry] + newer
  prove values[..at] == older.map(other => other.value)
  prove values[at + 1..] == newer.map(other => other.value)
  prove entry.times_beaten(older) == 0
  prove entry.times_beaten(newer) == count_as_large(values[at + 1..], entry.value)
  prove older.count(other => other.outranks(entry)) == count_larger(values[..at], entry.value)
  prove newer.count(other => other.outranks(entry)) == entry.times_beaten(newer)
}

proof fn placing_sorts(sorted: [Candidate], batch: Batch, entries: [Entry]) {
  require batch.size == batch_size, are_placed(sorted, batch, batch_size)
  require batch.holds(entries), is_in_arrival_order(entries)
  claim sorted == as_candidates(ranking(entries), entries)

  ranked = ranking(entries)
  order.ranking_keeps_entries(entries)
  order.ranking_is_ranked(entries)
  prove every k, entry in ranked {
    sorted[k] == counted(entry.time, entry.value, entry.times_beaten(entries))
  } by {
    prove entries.has(entry)
    at = entries.find(entry) else 0
    counts_agree(batch.values, entries, at)
    order.place_is_a_count(ranked, k)
  }
}
