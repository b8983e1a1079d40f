// The compact array of readings that could still rank among the largest.
import ./batch { batch_size }
import ./reading { Candidate, blank_candidate, earliest_time, is_within }

// How many readings an answer holds. The limit leaves room in Candidate.beaten for one more batch.
pub type Top = Int where 1 <= it <= 1 << 31

// The first `size` slots hold the candidates, largest first, and the newer of two equal ones first.
// There's a batch's worth of spare slots, so that a merge needs no second array.
pub type Candidates {
  pub readonly top: Top,
  pub readonly max_span: Duration,
  slots: List<Candidate>,
  size: Size,
  // No candidate is older than this, so nothing has expired until it has.
  oldest: Moment,
} where size + batch_size <= slots.size

pub fn Candidates.new(max_span: Duration, top: Top, capacity: Size) -> Candidates {
  slots = List.filled(capacity + batch_size, blank_candidate)
  Candidates { top, max_span, slots, size: 0, oldest: earliest_time }
}

pub fn Candidates.largest_first(self) -> [Candidate] { @slots[..@size] }

// Merges in a sorted batch, whose readings are all newer than the candidates, and whose newest is
// from `now`. If more remain than there's room for, the smallest are passed to `lose` and dropped.
pub fn Candidates.merge(
  edit self,
  batch: [Candidate; batch_size],
  now: Moment,
  lose: fn(Candidate),
) {
  var size = merge_and_prune(edit @slots, @size, batch, @top)
  if not is_within(@oldest, @max_span, now) {
    (size, @oldest) = drop_expired(edit @slots[..size], @max_span, now)
  }

  @size = min(size, @slots.size - batch_size)
  for lost in @slots[@size..size] { lose(lost) }
}

// Merges the batch with `slots[..size]` in place, leaving out each reading that has been beaten
// `top` times. Returns how many remain.
fn merge_and_prune(
  edit slots: [Candidate],
  size: Size,
  batch: [Candidate; batch_size],
  top: Top,
) -> Size {
  require size + batch_size <= slots.size

  // Only `start..end` needs a look. Those before it are larger than the whole batch, so they stay
  // as they are, and the batch alone beats those after it often enough.
  start = count_above(slots[..size], batch[0].value)
  end = if top <= batch_size { count_above(slots[..size], batch[top - 1].value) } else { size }

  // Once they're a batch further on, the writing can't overtake the reading.
  slots.copy_items(start, start + batch_size, end - start)
  var from = start + batch_size, to = start
  stop = end + batch_size

  for passed, incoming in batch {
    while from < stop and slots[from].value > incoming.value {
      to = keep_if_hopeful(edit slots, to, beaten_by(slots[from], passed), top)
      from += 1
    }

    to = keep_if_hopeful(edit slots, to, incoming, top)
  }

  for at in from..stop {
    to = keep_if_hopeful(edit slots, to, beaten_by(slots[at], batch_size), top)
  }

  to
}

fn count_above(largest_first: [Candidate], value: i32) -> Size {
  largest_first.partition_point(candidate => candidate.value > value)
}

fn beaten_by(candidate: Candidate, count: Size) -> Candidate {
  Candidate { ..candidate, beaten: candidate.beaten + u32(count) }
}

// Returns the next free slot. A hopeless candidate is stored too, and left to be overwritten, since
// a branch here would be hard to predict.
fn keep_if_hopeful(edit slots: [Candidate], to: Size, candidate: Candidate, top: Top) -> Size {
  slots[to] = candidate
  to + Int(candidate.beaten < top)
}

// Moves the candidates that haven't expired to the front. Returns their number and earliest time.
fn drop_expired(edit slots: [Candidate], max_span: Duration, now: Moment) -> (Size, Moment) {
  var kept = 0, oldest = now
  for at in 0..slots.size {
    candidate = slots[at]
    if not is_within(candidate.time, max_span, now) { continue }
    slots[kept] = candidate
    kept += 1
    oldest = min(oldest, candidate.time)
  }

  (kept, oldest)
}
