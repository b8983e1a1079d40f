// The compact array of readings that could still rank among the largest.
part proofs/candidates

import ./batch { batch_size }
import ./order { counted }
import ./reading { Candidate, blank_candidate, earliest_time, is_within }

// How many readings an answer holds. The limit leaves room in Candidate.beaten for one more batch.
pub type Top = Int where 1 <= it <= 1 << 31

// The first `size` slots hold the candidates, largest first, and the newer of two equal ones first.
// There's a batch's worth of spare slots, so that a merge needs no second array.
pub type Candidates {
  pub readonly top: Top,
  pub readonly max_span: Duration,
  slots: List<Candidate>,
  size: Size,
  // The slots from `size` up to here hold what the last merge had no room for.
  overflow_end: Size,
  // No candidate is older than this, so nothing has expired until it has.
  pub readonly oldest: Moment,
} where max_span > 0s, size + batch_size <= slots.size, size <= overflow_end <= slots.size
  claim is_descending(@slots[..@size])
  claim every candidate in @slots[..@size] { candidate.beaten < @top and candidate.time >= @oldest }

pub spec fn Candidates.capacity(self) -> Int { @slots.size - batch_size }

pub spec fn is_descending(candidates: [Candidate]) -> Bool {
  every j in 0..candidates.size {
    every i in 0..j { candidates[i].value >= candidates[j].value }
  }
}

// The older candidates, once the newer ones that are at least as large have been counted.
pub spec fn recounted(older: [Candidate], newer: [Candidate]) -> [Candidate] {
  older.map(candidate => {
    as_large = newer.count(other => other.value >= candidate.value)
    counted(candidate.time, candidate.value, candidate.beaten + as_large)
  })
}

// A plain merge of two descending lists, in which the newer goes first in a tie.
pub spec fn merged(older: [Candidate], newer: [Candidate]) -> [Candidate] {
  opaque

  decreases older.size + newer.size
  claim result.size == older.size + newer.size

  if older.size == 0 { return newer }
  if newer.size == 0 { return older }
  if older[0].value > newer[0].value {
    [older[0]] + merged(older[1..], newer)
  } else {
    [newer[0]] + merged(older, newer[1..])
  }
}

pub spec fn hopeful(candidates: [Candidate], top: Int) -> [Candidate] {
  candidates.filter(candidate => candidate.beaten < top)
}

pub spec fn unexpired(candidates: [Candidate], max_span: Duration, now: Moment) -> [Candidate] {
  candidates.filter(candidate => is_within(candidate.time, max_span, now))
}

pub fn Candidates.new(max_span: Duration, top: Top, capacity: Size) -> Candidates {
  require max_span > 0s
  claim result.top == top and result.max_span == max_span and result.capacity() == capacity
  claim result.largest_first() == [] and result.oldest == earliest_time

  slots = List.filled(capacity + batch_size, blank_candidate)
  Candidates { top, max_span, slots, size: 0, overflow_end: 0, oldest: earliest_time }
}

pub fn Candidates.largest_first(self) -> [Candidate] { @slots[..@size] }

// The candidates that the last merge had no room for.
pub fn Candidates.overflow(self) -> [Candidate] { @slots[@size..@overflow_end] }

// Merges in a sorted batch, whose readings are all newer than the candidates. What has expired goes
// by `now`, which may be later than the whole batch. If more remain than there's room for, the
// smallest are left in `overflow`.
pub fn Candidates.merge(edit self, batch: [Candidate; batch_size], now: Moment) {
  proved require is_descending(batch), every incoming in batch { incoming.time >= @oldest }
  spec all = merged(recounted((old self).largest_first(), batch), batch)
  claim @largest_first() + @overflow() == unexpired(hopeful(all, @top), @max_span, now)
  claim @overflow().size == 0 or @largest_first().size == @capacity()
  claim @largest_first().size <= @capacity() and @capacity() == (old self).capacity()
  claim @top == old @top and @max_span == old @max_span and @oldest <= max(old @oldest, now)

  proof merge_keeps_order(@largest_first(), batch, @top, @oldest)
  var size = merge_and_prune(edit @slots, @size, batch, @top)
  proof expiry_keeps_order(@slots[..size], @max_span, now)
  if not is_within(@oldest, @max_span, now) {
    (size, @oldest) = drop_expired(edit @slots[..size], @max_span, now)
  }

  @size = min(size, @slots.size - batch_size)
  @overflow_end = size
}

// Merges the batch with `slots[..size]` in place, leaving out each reading that has been beaten
// `top` times. Returns how many remain.
fn merge_and_prune(
  edit slots: [Candidate],
  size: Size,
  batch: [Candidate; batch_size],
  top: Top,
) -> Size {
  require size + batch_size <= slots.size
  proved require is_descending(slots[..size]), is_descending(batch)
  proved require every candidate in slots[..size] { candidate.beaten < top }
  claim result <= size + batch_size
  claim slots[..result] == hopeful(merged(recounted((old slots)[..size], batch), batch), top)

  spec before = slots[..size]

  // Only `start..end` needs a look. Those before it are larger than the whole batch, so they stay
  // as they are, and the batch alone beats those after it often enough.
  start = count_above(slots[..size], batch[0].value)
  end = if top > batch_size {
    size
  } else {
    start + count_above(slots[start..size], batch[top - 1].value)
  }

  spec older = recounted(before[..end], batch)
  proof ends_need_no_look(before, batch, top, start, end)

  // Once they're a batch further on, the writing can't overtake the reading.
  slots.copy_items(start, start + batch_size, end - start)
  var from = start + batch_size, to = start
  stop = end + batch_size

  for passed, incoming in batch {
    // Each incoming reading lets the writing gain at most one slot on the reading.
    invariant start + batch_size <= from <= stop and start <= to <= from - batch_size + passed
    invariant every at in from..stop { slots[at] == before[at - batch_size] }
    invariant from == stop or passed == 0 or slots[from].value <= batch[passed - 1].value
    invariant is_merging(slots[..to], older, from - batch_size, batch, passed, top)

    while from < stop and slots[from].value > incoming.value {
      invariant start + batch_size <= from <= stop and start <= to <= from - batch_size + passed
      invariant every at in from..stop { slots[at] == before[at - batch_size] }
      invariant is_merging(slots[..to], older, from - batch_size, batch, passed, top)

      proof passed_is_the_count(batch, passed, slots[from].value)
      proof take_older(slots[..to], older, from - batch_size, batch, passed, top)
      to = keep_if_hopeful(edit slots, to, beaten_by(slots[from], passed), top)
      from += 1
    }

    proof take_newer(slots[..to], older, from - batch_size, batch, passed, top)
    to = keep_if_hopeful(edit slots, to, incoming, top)
  }

  for at in from..stop {
    invariant start <= to <= at
    invariant every rest in at..stop { slots[rest] == before[rest - batch_size] }
    invariant is_merging(slots[..to], older, at - batch_size, batch, batch_size, top)

    proof take_older(slots[..to], older, at - batch_size, batch, batch_size, top)
    to = keep_if_hopeful(edit slots, to, beaten_by(slots[at], batch_size), top)
  }

  to
}

fn count_above(largest_first: [Candidate], value: i32) -> Size {
  proved require is_descending(largest_first)
  claim result <= largest_first.size
  claim every at, candidate in largest_first { (at < result) == (candidate.value > value) }

  largest_first.partition_point(candidate => candidate.value > value)
}

// The sum is proved to fit, so `+%` never wraps. It only keeps an overflow test out of the merge.
fn beaten_by(candidate: Candidate, count: Size) -> Candidate {
  require count <= batch_size
  proved require candidate.beaten + count <= u32.max_value()

  Candidate { ..candidate, beaten: candidate.beaten +% u32(count) }
}

// Returns the next free slot. A hopeless candidate is stored too, and left to be overwritten, since
// a branch here would be hard to predict.
fn keep_if_hopeful(edit slots: [Candidate], to: Size, candidate: Candidate, top: Top) -> Size {
  require to < slots.size
  claim to <= result <= to + 1
  claim slots[..result] == (old slots)[..to] + hopeful([candidate], top)
  claim every at in to + 1..slots.size { slots[at] == (old slots)[at] }

  slots[to] = candidate
  to + Int(candidate.beaten < top)
}

// Moves the candidates that haven't expired to the front. Returns their number and earliest time.
fn drop_expired(edit slots: [Candidate], max_span: Duration, now: Moment) -> (Size, Moment) {
  claim result.0 <= slots.size and slots[..result.0] == unexpired(old slots, max_span, now)
  claim result.1 <= now and every candidate in slots[..result.0] { candidate.time >= result.1 }

  var kept = 0, oldest = now
  for at in 0..slots.size {
    invariant every rest in at..slots.size { slots[rest] == (old slots)[rest] }

    candidate = slots[at]
    if not is_within(candidate.time, max_span, now) { continue }
    slots[kept] = candidate
    kept += 1
    oldest = min(oldest, candidate.time)
  }

  (kept, oldest)
}
