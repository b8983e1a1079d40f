part of candidates

// `out` has the hopeful ones of a merge that has got as far as `older[i]` and `newer[j]`.
spec fn is_merging(
  out: [Candidate],
  older: [Candidate],
  i: Int,
  newer: [Candidate],
  j: Int,
  top: Int,
) -> Bool {
  opaque

  0 <= i <= older.size
    and 0 <= j <= newer.size
    and out + hopeful(merged(older[i..], newer[j..]), top) == hopeful(merged(older, newer), top)
}

proof fn take_older(
  out: [Candidate],
  older: [Candidate],
  i: Int,
  newer: [Candidate],
  j: Int,
  top: Int,
) {
  require is_merging(out, older, i, newer, j, top), 0 <= i < older.size, 0 <= j <= newer.size
  require j == newer.size or older[i].value > newer[j].value
  claim is_merging(out + hopeful([older[i]], top), older, i + 1, newer, j, top)
}

proof fn take_newer(
  out: [Candidate],
  older: [Candidate],
  i: Int,
  newer: [Candidate],
  j: Int,
  top: Int,
) {
  require is_merging(out, older, i, newer, j, top), 0 <= i <= older.size, 0 <= j < newer.size
  require i == older.size or older[i].value <= newer[j].value
  claim is_merging(out + hopeful([newer[j]], top), older, i, newer, j + 1, top)
}

// A candidate that goes just before `batch[passed]` is beaten by all that came before that.
proof fn passed_is_the_count(batch: [Candidate], passed: Int, value: i32) {
  require is_descending(batch), 0 <= passed <= batch.size
  require passed == 0 or batch[passed - 1].value >= value
  require passed == batch.size or batch[passed].value < value
  claim batch.count(other => other.value >= value) == passed
}

proof fn larger_ones_go_first(older: [Candidate], newer: [Candidate], start: Int) {
  require 0 <= start <= older.size, newer.size > 0
  require every at in 0..start { older[at].value > newer[0].value }
  decreases start
  claim merged(older, newer) == older[..start] + merged(older[start..], newer)

  if start > 0 { larger_ones_go_first(older, newer, start - 1) }
}

proof fn hopeless_ones_add_nothing(
  older: [Candidate],
  rest: [Candidate],
  newer: [Candidate],
  top: Int,
) {
  require every candidate in rest { candidate.beaten >= top }
  decreases older.size + rest.size + newer.size
  claim hopeful(merged(older + rest, newer), top) == hopeful(merged(older, newer), top)

  all = older + rest
  if rest.size == 0 { return }
  if newer.size == 0 { return }

  if all[0].value <= newer[0].value {
    hopeless_ones_add_nothing(older, rest, newer[1..], top)
  } else if older.size == 0 {
    hopeless_ones_add_nothing(older, rest[1..], newer, top)
  } else {
    hopeless_ones_add_nothing(older[1..], rest, newer, top)
  }
}

// Why merge_and_prune can begin at `start`, and leave out the candidates from `end` on.
proof fn ends_need_no_look(kept: [Candidate], batch: [Candidate], top: Top, start: Int, end: Int) {
  require is_descending(batch), batch.size > 0, 0 <= start <= end <= kept.size
  require every candidate in kept { candidate.beaten < top }
  require every at in 0..start { kept[at].value > batch[0].value }
  require every at in end..kept.size {
    top <= batch.size and kept[at].value <= batch[top - 1].value
  }

  claim is_merging(kept[..start], recounted(kept[..end], batch), start, batch, 0, top)
  claim hopeful(merged(recounted(kept, batch), batch), top)
    == hopeful(merged(recounted(kept[..end], batch), batch), top)

  (older, rest) = (recounted(kept[..end], batch), recounted(kept[end..], batch))

  prove hopeful(kept[..start], top) == kept[..start]
  larger_ones_go_first(older, batch, start)
  prove every at, candidate in rest { candidate.beaten >= top } by {
    value = kept[end + at].value
    prove batch[..top].count(other => other.value >= value) == top
  }

  prove recounted(kept, batch) == older + rest
  hopeless_ones_add_nothing(older, rest, batch, top)
}

proof fn merged_is_descending(older: [Candidate], newer: [Candidate]) {
  require is_descending(older), is_descending(newer)
  decreases older.size + newer.size
  claim is_descending(merged(older, newer))
  claim every candidate in merged(older, newer) { older.has(candidate) or newer.has(candidate) }

  if older.size == 0 or newer.size == 0 { return }
  if older[0].value > newer[0].value {
    merged_is_descending(older[1..], newer)
  } else {
    merged_is_descending(older, newer[1..])
  }
}

proof fn merge_keeps_order(kept: [Candidate], batch: [Candidate], top: Int, oldest: Moment) {
  require is_descending(kept), every candidate in kept { candidate.time >= oldest }
  require is_descending(batch), every candidate in batch { candidate.time >= oldest }

  spec pruned = hopeful(merged(recounted(kept, batch), batch), top)
  claim is_descending(pruned)
  claim every candidate in pruned { candidate.beaten < top and candidate.time >= oldest }

  merged_is_descending(recounted(kept, batch), batch)
}

proof fn expiry_keeps_order(kept: [Candidate], max_span: Duration, now: Moment) {
  require is_descending(kept)
  claim is_descending(unexpired(kept, max_span, now))
}
