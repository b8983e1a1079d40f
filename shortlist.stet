// The readings that could still be in an answer, and a summary of any that there was no room for.
// It's given only readings that count, and treats the peaks of jolts as it would any others.
part proofs/shortlist

import ./batch { Batch }
import ./candidates { Candidates, Top, hopeful, merged, recounted, unexpired }
import ./ledger { Ledger }
import ./losses { Losses }
import ./order { Entry, as_candidates, is_in_arrival_order, is_ranked, ranking }
import ./reading { Reading, earliest_time }

pub type Shortlist {
  pub readonly pending: Batch,
  pub readonly kept: Candidates,
  pub readonly lost: Losses,
  pub readonly ledger: ProofOnly<Ledger>,
  // What has expired goes by this time, which is when the last reading was added.
  pub readonly as_of: ProofOnly<Moment>,
}
  // A reading is dropped only when it has expired, been beaten `top` times, or been lost.
  claim @ledger.is_sound(@as_of)
  // The ledger says what the shortlist really holds.
  claim @pending.holds(@ledger.waiting) and is_in_step(@kept, @ledger)
  claim @kept.oldest <= @as_of and every entry in @ledger.waiting { @kept.oldest <= entry.time }
  // A merge follows every 64th reading, and no other.
  claim @pending.size == @ledger.history().size % 64
  // The summary stands in for every loss that hasn't expired, and makes none up.
  claim covers_all(@lost, @ledger.lost, @kept.max_span, @as_of)
  claim @lost.is_made_of(@ledger.lost, @kept.max_span)

spec fn covers_all(summary: Losses, lost: [Entry], max_span: Duration, now: Moment) -> Bool {
  every gone in lost {
    if gone.is_in(max_span, now) { summary.covers(gone.reading()) }
  }
}

spec fn is_in_step(kept: Candidates, book: Ledger) -> Bool {
  kept.largest_first() == as_candidates(book.kept, book.merged)
    and kept.max_span == book.max_span
    and kept.top == book.top
    and kept.capacity() == book.capacity
}

pub fn Shortlist.new(max_span: Duration, top: Top, capacity: Size) -> Shortlist {
  require max_span > 0s
  claim result.ledger == Ledger { max_span, top, capacity } and result.as_of == earliest_time

  Shortlist {
    pending: Batch.new(),
    kept: Candidates.new(max_span, top, capacity),
    lost: Losses.new(),
    ledger: proof_only(Ledger { max_span, top, capacity }),
    as_of: proof_only(earliest_time),
  }
}

// Puts a reading in the batch, and merges the batch if that fills it. `now` is later than the
// reading if that's the peak of a jolt, which is only added once the next has started. It's inline
// because a call would add a fifth to the time that a reading takes.
pub inline fn Shortlist.add(edit self, counting: Reading, now: Moment) {
  proved require @as_of <= counting.time <= now
  claim @ledger.counting() == (old @ledger).counting() + [counting] and @as_of == now
  claim @ledger.dropped_what_it_should(old @ledger, now)
  claim @has_settings_of(old self)

  @pending.push(counting)
  @ledger = proof_only(@ledger.with_waiting(counting))
  @as_of = proof_only(now)
  if @pending.is_full() {
    merge_batch(edit @pending, edit @kept, edit @lost, edit @ledger, now)
  }
}

pub spec fn Shortlist.has_settings_of(self, other: Shortlist) -> Bool {
  @kept.max_span == other.kept.max_span
    and @kept.top == other.kept.top
    and @kept.capacity() == other.kept.capacity()
}

// Moves a full batch into the candidates, and notes any that there's no room for.
fn merge_batch(
  edit pending: Batch,
  edit kept: Candidates,
  edit lost: Losses,
  edit book: ProofOnly<Ledger>,
  now: Moment,
) {
  require pending.is_full()
  proved require book.is_sound(now), pending.holds(book.waiting), is_in_step(kept, book)
  proved require kept.oldest <= now, every entry in book.waiting { kept.oldest <= entry.time }
  proved require covers_all(lost, book.lost, kept.max_span, now)
  proved require lost.is_made_of(book.lost, kept.max_span)
  claim book == (old book).after_merge(now) and book.is_sound(now)
  claim pending.size == 0 and is_in_step(kept, book) and kept.oldest <= now
  claim covers_all(lost, book.lost, kept.max_span, now)
  claim lost.is_made_of(book.lost, kept.max_span)
  claim book.dropped_what_it_should(old book, now)

  proof batch_can_be_merged(book, now, kept.oldest)
  proof merge_follows_ledger(book, now)
  proof ledger.merge_keeps_it_sound(book, now)
  proof ledger.merge_loses_no_more_than_it_must(book, now)
  kept.merge(pending.drain_sorted(), now)
  spec earlier = book.lost
  spec overflow = book.contenders(now)[kept.largest_first().size..]
  book = proof_only(book.after_merge(now))
  prove book.lost == earlier + overflow
  prove kept.overflow() == as_candidates(overflow, book.merged)
  prove is_in_step(kept, book)
  for done, dropped in kept.overflow() {
    invariant covers_all(lost, earlier + overflow[..done], kept.max_span, now)

    prove dropped.reading() == overflow[done].reading()

    lost.add(dropped.reading(), kept.max_span, now, proof_only(book.lost))
  }
}
