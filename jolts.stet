// Finds the largest readings in any recent span, in a small and fixed amount of memory.
//
// A reading can never be among the `top` largest again once `top` later ones are at least as large.
// So readings are sorted in small batches and merged into an array of candidates, and each merge
// counts how often a candidate has been beaten, and squeezes out the hopeless ones.
//
// shortlist.stet does that. This file decides which readings it's given, and answers queries.

pub module

must not panic

part proofs/query

import ./candidates
import ./grouping { are_apart, is_in_time_order, is_ringing, peaks_of, reaching }
import ./ledger { Ledger, is_before_newest, would_jump }
import ./order { Entry, as_readings, best_in, in_span, inserted, is_ranked, ranking }
import ./reading { is_within }
import ./shortlist { Shortlist }

// A `time` and a `value`, which is an i32 in any unit.
pub type Reading = reading.Reading

// How many readings an answer holds, from 1 to 2^31.
pub type Top = candidates.Top

// An answer is incomplete if it may lack a reading that an overflow lost.
pub type Answer<T> = complete(T) | incomplete(T)

pub type Refusal = before_newest_reading | span_out_of_range | too_far_ahead

pub Refusal is Shown {
  fn text(self) -> Text {
    match self {
      :before_newest_reading => "the time is before that of the newest reading"
      :span_out_of_range => "the span is negative, or longer than the recorder's max_span"
      :too_far_ahead => "the time is too far ahead: more than max_gap after the newest reading"
    }
  }
}

pub type Recorder {
  max_gap: Duration?,
  settle: Duration?,
  // With no `floor`, this is the smallest i32, which every reading reaches.
  floor: i32,
  // Every reading that wasn't refused. Only proofs see it, and here it fits in `floor`'s padding.
  accepted: ProofOnly<List<Reading>>,
  // The time of the newest reading that was accepted, whether or not it counts.
  newest_time: Moment?,
  // With a `settle`, the latest jolt's peak so far. It can rise until the next jolt starts.
  latest_peak: Reading?,
  // What counts, apart from that peak.
  shortlist: Shortlist,
}
  claim if @max_gap is some(gap) { gap > 0s }
  claim if @settle is some(settle) { settle > 0s }
  claim is_in_time_order(@accepted) and @newest_time == @accepted.last()?.time
  // What counts is the peak of each jolt, or with no `settle`, every accepted reading, as long as
  // it reaches the `floor`.
  claim @shortlist.ledger.with_latest(@latest_peak).counting()
    == peaks_of(reaching(@accepted, @floor), @settle)
  // With a `settle`, the latest jolt waits outside the shortlist. Nothing else does.
  claim (@latest_peak is not none)
    == (@settle is not none and @shortlist.ledger.with_latest(@latest_peak).history().size > 0)
  // Nothing that the shortlist has is later than what it's still to be given.
  claim every time: Moment {
    is_before_newest(@accepted, time) or @shortlist.as_of <= time
  }
  claim if @latest_peak is some(peak) {
    @shortlist.as_of <= peak.time and @newest_time is some(newest) and peak.time <= newest
  }

// The model that answers are judged by, in which the latest jolt counts with its peak so far.
spec fn Recorder.ledger(self) -> Ledger { @shortlist.ledger.with_latest(@latest_peak) }

// Makes a recorder that finds the `top` largest readings in any span of up to `max_span`. It has
// room for `capacity` candidates, at 16 bytes each, and never allocates again. With no `capacity`,
// that's 512 for a `top` of up to 20, and more in proportion above that. `max_gap` is the longest
// that it should expect between readings. `settle` is how long a jolt rings after its peak. With
// one, readings are grouped into jolts, and only their peaks are kept and ranked. `floor` is the
// smallest value that's worth reporting, and nothing below it is kept.
pub fn Recorder.new(
  max_span: Duration,
  top: Top = 20,
  capacity: Size? = none,
  max_gap: Duration? = none,
  settle: Duration? = none,
  floor: i32? = none,
) -> Recorder {
  require max_span > 0s, if max_gap is some(gap) { gap > 0s }
  require if settle is some(given) { given > 0s }
  require if capacity is some(given) { given >= top }
  claim result.shortlist.kept.max_span == max_span and result.shortlist.kept.top == top
  claim result.shortlist.kept.capacity() == (capacity else default_capacity(top))
  claim result.max_gap == max_gap and result.settle == settle
  claim every value: i32 {
    (value < result.floor) == (floor is some(given) and value < given)
  }

  claim result.accepted == [] and result.ledger().history() == []
  claim result.newest_time is none

  Recorder {
    max_gap,
    settle,
    floor: floor else i32.min_value(),
    accepted: proof_only([]),
    newest_time: none,
    latest_peak: none,
    shortlist: Shortlist.new(max_span, top, capacity else default_capacity(top)),
  }
}

// 512 candidates suit twenty jolts at 100 readings a second, if a bump rings for about a second.
fn default_capacity(top: Top) -> Size {
  claim if top <= 20 { result == 512 } else { 20 * (result - 1) < 512 * top <= 20 * result }
  claim result >= top

  (max(top, 20) * 512).ceil_div(20)
}

// Adds a reading. Several may have the same time, and then the one that's added later is the newer.
// One that's more than `max_gap` after the newest is refused, unless the caller vouches for it
// with `after_stop`, as the first reading after a real stop.
//
// With a `settle`, a reading that's less than that after the latest jolt's peak joins that jolt,
// and becomes its peak if it's at least as large. Any other starts a new jolt.
//
// A reading below the `floor` isn't kept, but its time is checked and noted like any other's.
pub fn Recorder.record(edit self, time: Moment, value: i32, after_stop: Bool = false)
    fails Refusal {
  // It's accepted, or else it's refused for the reason that `refusal` gives, and nothing changes.
  spec offered = Reading { time, value }
  spec reason = (old self).refusal(time, after_stop)
  claim fails == (reason is not none)
  claim (fails :before_newest_reading) == (reason == :before_newest_reading)
  claim (fails :too_far_ahead) == (reason == :too_far_ahead)
  claim if succeeds { @accepted == old @accepted + [offered] } else { identical(self, old self) }

  // It takes room, or can cause a loss, only if it reaches the `floor` and isn't a jolt's ringing.
  spec counting = (old self).ledger().counting()
  spec is_new = value >= old @floor and not is_ringing(counting, old @settle, time)
  claim if succeeds and is_new { @ledger().counting() == counting + [offered] }
  claim if not is_new { identical(@shortlist, old @shortlist) }
  claim if value < @floor { @latest_peak == old @latest_peak }
  claim @shortlist.ledger.dropped_what_it_should(old @shortlist.ledger, time)

  // The settings never change.
  claim @max_gap == old @max_gap and @settle == old @settle and @floor == old @floor
  claim @shortlist.has_settings_of(old @shortlist)
  claim never allocates
  claim terminates

  if @refusal(time, after_stop) is some(why) { fail why }
  newest = Reading { time, value }
  @newest_time = time
  @accepted = proof_only(@accepted + [newest])

  // Leaving noise out before grouping gives the same jolts as leaving out small jolts after it.
  // Noise can't displace a peak that counts, and a jolt that it started would only move its peak to
  // the next reading that does count.
  if value < @floor { return }

  // A jolt ends only when the next one starts. With no `settle`, each reading ends at once.
  ended = match @settle {
    some(settle) => group(edit @latest_peak, newest, settle) else return
    none => newest
  }

  @shortlist.add(ended, now: time)
}

// Why a reading with this time can't be accepted, or none if it can.
fn Recorder.refusal(self, time: Moment, after_stop: Bool) -> Refusal? {
  spec is_early = is_before_newest(@accepted, time)
  spec is_ahead = not after_stop and would_jump(@accepted, time, @max_gap)
  claim (result is none) == not (is_early or is_ahead)
  claim (result == :before_newest_reading) == is_early and (result == :too_far_ahead) == is_ahead

  // Whatever the clock says, one reading can't shut out more than `max_gap` of good ones by itself.
  claim if result is none
      and not after_stop
      and @max_gap is some(gap)
      and @newest_time is some(newest) {
    time.micros() - newest.micros() <= gap.micros()
  }

  newest = try @newest_time
  if time < newest { return :before_newest_reading }
  if @max_gap is some(gap) and time - newest > gap and not after_stop { return :too_far_ahead }
  none
}

// Puts a reading in the latest jolt, or starts a new one with it. If that ends a jolt, it returns
// that one's peak.
fn group(edit latest_peak: Reading?, newest: Reading, settle: Duration) -> Reading? {
  if edit latest_peak is some(peak) and is_within(peak.time, settle, newest.time) {
    if newest.value >= peak.value { peak = newest }
    return none
  }

  replace(edit latest_peak, newest)
}

// Returns the `top` largest readings that are less than `span` old at `now`, or all of them if
// there are fewer. The largest comes first, and the newer of two equal ones. With a `settle`, only
// the peaks of jolts count, including the latest jolt's peak so far. Nothing below the `floor`
// does.
pub fn Recorder.largest(self, span: Duration, now: Moment) -> Answer<List<Reading>> fails Refusal {
  spec is_early = is_before_newest(@accepted, now)
  claim fails == (is_early or span < 0s or span > @shortlist.kept.max_span)
  claim (fails :before_newest_reading) == is_early
  claim if fails and not is_early { fails :span_out_of_range }
  spec top = @shortlist.kept.top
  claim if succeeds and result is :complete(found) {
    found == @ledger().answer_with_floor_first(top, span, now)
      and found == ledger.answer_with_floor_last(@accepted, @settle, @floor, top, span, now)
  }

  claim if succeeds and result is :incomplete(found) {
    @ledger().casts_doubt_on(found, top, span, now)
      and @ledger().is_partial_answer(found, top, span, now)
  }

  claim if succeeds
      and result is :complete(found) | :incomplete(found)
      and @settle is some(settle) {
    are_apart(found, settle)
  }

  claim if succeeds and result is :complete(found) | :incomplete(found) {
    every listed in found { listed.value >= @floor }
  }

  claim terminates

  var found = List.filled(@shortlist.kept.top, Reading { time: now, value: 0 })
  match @largest_into(edit found, span, now) {
    :complete(size) => :complete(found[..size].list())
    :incomplete(size) => :incomplete(found[..size].list())
  }
}

// The same as `largest`, but it writes the readings at the start of `out` and returns their number.
// If `out` has room for fewer than `top`, it asks for just that many of the largest.
pub fn Recorder.largest_into(self, edit out: [Reading], span: Duration, now: Moment) -> Answer<Size>
    fails Refusal {
  spec is_early = is_before_newest(@accepted, now)
  claim fails == (is_early or span < 0s or span > @shortlist.kept.max_span)
  claim (fails :before_newest_reading) == is_early
  claim if fails and not is_early { fails :span_out_of_range }
  claim if fails { out == old out }
  spec count = min((old out).size, @shortlist.kept.top)
  claim if succeeds and result is :complete(size) | :incomplete(size) {
    size <= count and every at in size..out.size { out[at] == (old out)[at] }
  }

  claim if succeeds and result is :complete(size) {
    out[..size] == @ledger().answer_with_floor_first(count, span, now)
      and out[..size] == ledger.answer_with_floor_last(@accepted, @settle, @floor, count, span, now)
  }

  claim if succeeds and result is :incomplete(size) {
    @ledger().casts_doubt_on(out[..size], count, span, now)
      and @ledger().is_partial_answer(out[..size], count, span, now)
  }

  claim if succeeds and result is :complete(size) | :incomplete(size) and @settle is some(settle) {
    are_apart(out[..size], settle)
  }

  claim if succeeds and result is :complete(size) | :incomplete(size) {
    every listed in out[..size] { listed.value >= @floor }
  }

  claim never allocates
  claim terminates

  if @newest_time is some(newest) and now < newest { fail :before_newest_reading }
  if span < 0s or span > @shortlist.kept.max_span { fail :span_out_of_range }
  wanted = min(out.size, @shortlist.kept.top)
  if wanted == 0 { return :complete(0) }

  spec book = @ledger()
  spec as_of = @latest_peak?.time else @shortlist.as_of
  prove book.is_sound(as_of) by {
    if @latest_peak is some(peak) {
      ledger.waiting_keeps_it_sound(@shortlist.ledger, peak, as_of)
    }
  }

  var size: Size = 0
  for at, candidate in @shortlist.kept.largest_first() {
    invariant size < wanted and out[..size] == as_readings(in_span(book.kept[..at], span, now))
    invariant every rest in size..out.size { out[rest] == (old out)[rest] }

    proof scan_step(book.kept, at, span, now)
    prove candidate.reading() == book.kept[at].reading()
    if not is_within(candidate.time, span, now) { continue }
    out[size] = candidate.reading()
    size += 1
    if size == wanted { break }
  }

  prove out[..size] == as_readings(in_span(book.kept, span, now).first_items(wanted))
  proof kept_are_ranked(book, as_of, span, now)

  // Merging the pending readings early could cause an overflow, so they're read where they are.
  for at in 0..@shortlist.pending.size {
    invariant size <= wanted
    invariant out[..size] == as_readings(best_in(book.kept + book.waiting[..at], wanted, span, now))
    invariant every rest in size..out.size { out[rest] == (old out)[rest] }

    proof pending_step(book, as_of, at, wanted, span, now)
    newer = @shortlist.pending.get(at)
    prove newer == book.waiting[at].reading()
    prove out[..wanted][..size] == out[..size]
    if is_within(newer.time, span, now) { size = insert_newest(edit out[..wanted], size, newer) }
  }

  // The latest jolt counts at once, with its peak so far.
  if @latest_peak is some(peak) {
    proof pending_step(book, as_of, @shortlist.pending.size, wanted, span, now)
    prove peak == book.waiting[@shortlist.pending.size].reading()
    prove out[..wanted][..size] == out[..size]
    if is_within(peak.time, span, now) { size = insert_newest(edit out[..wanted], size, peak) }
  }

  prove book.kept + book.waiting[..book.waiting.size] == book.held()
  cutoff = if size == wanted { some(out[size - 1].value) } else { none }
  prove out[..size] == as_readings(best_in(book.held(), wanted, span, now))
  proof ledger.answer_is_apart(book, as_of, @accepted, @settle, @floor, wanted, span, now)
  proof ledger.floor_can_come_first(book, as_of, @accepted, @settle, @floor, wanted, span, now)
  proof ledger.held_readings_answer(book, as_of, wanted, span, now)
  prove if not @shortlist.lost.could_affect(span, now, cutoff) {
    ledger.no_loss_matters(book, wanted, span, now)
  } by {
    prove every gone in book.lost {
      if gone.is_in(span, now) { @shortlist.lost.covers(gone.reading()) }
    }
  }

  if @shortlist.lost.could_affect(span, now, cutoff) { :incomplete(size) } else { :complete(size) }
}

// Puts a reading in its place among the older ones in `ranked[..size]`, and returns the new size.
// If there's no room for them all, the last is left out.
fn insert_newest(edit ranked: [Reading], size: Size, newest: Reading) -> Size {
  require size <= ranked.size and ranked.size > 0
  proved require is_largest_first(ranked[..size])
  claim result == min(size + 1, ranked.size)
  claim ranked[..result] == with_newest((old ranked)[..size], newest).first_items(ranked.size)
  claim every rest in result..ranked.size { ranked[rest] == (old ranked)[rest] }

  if size == ranked.size and ranked[size - 1].value > newest.value { return size }
  new_size = min(size + 1, ranked.size)
  var at = new_size - 1
  while at > 0 and ranked[at - 1].value <= newest.value {
    invariant at == size or (old ranked)[at].value <= newest.value

    // Those after `at` have moved down a place, and the others are where they were.
    invariant every k in 0..ranked.size {
      ranked[k] == (old ranked)[if at < k < new_size { k - 1 } else { k }]
    }

    ranked[at] = ranked[at - 1]
    at -= 1
  }

  ranked[at] = newest
  new_size
}
