// A plain model of the recorder, which never forgets a reading. Each recorder's Shortlist has one
// that only proofs can see, and is proved to keep in step with it.
part proofs/ledger, proofs/answers, proofs/floor

import ./grouping { after_grouping, is_in_time_order, peaks_of, reaching }
import ./order {
  Entry, as_readings, best_in, could_matter, in_span, inserted, is_in_arrival_order, is_numbered,
  is_ranked, numbered, ranking,
}
import ./reading { Reading }

pub spec data Ledger {
  max_span: Duration,
  top: Int,
  capacity: Int,
  // The readings that count, which reach the `floor`, and with a `settle` are just the peaks: those
  // that have been through a merge, and those that wait for the next.
  merged: List<Entry> = [],
  waiting: List<Entry> = [],
  // Of the merged ones, those that are still candidates, and those that an overflow took.
  kept: List<Entry> = [],
  lost: List<Entry> = [],
}

pub spec fn Ledger.history(self) -> [Entry] { @merged + @waiting }

// The same without their numbers.
pub spec fn Ledger.counting(self) -> [Reading] { as_readings(@history()) }

// The readings that are still in the recorder's memory.
pub spec fn Ledger.held(self) -> [Entry] { @kept + @waiting }

// The step for a reading that counts. It takes the next number, and waits for a merge.
pub spec fn Ledger.with_waiting(self, counting: Reading) -> Ledger {
  entry = Entry { number: @history().size, time: counting.time, value: counting.value }
  Ledger { ..self, waiting: @waiting + [entry] }
}

// A jolt that hasn't ended counts as if it had. It has one number however often its peak moves, so
// it can't beat another twice.
pub spec fn Ledger.with_latest(self, peak: Reading?) -> Ledger {
  if peak is some(so_far) { @with_waiting(so_far) } else { self }
}

pub spec fn is_before_newest(accepted: [Reading], time: Moment) -> Bool {
  accepted.last() is some(newest) and time < newest.time
}

// Whether there's a limit and a newest reading, and a time is more than that limit after it.
pub spec fn would_jump(accepted: [Reading], time: Moment, max_gap: Duration?) -> Bool {
  max_gap is some(gap)
    and accepted.last() is some(newest)
    and time.micros() > newest.time.micros() + gap.micros()
}

// Whether a reading has neither expired nor been beaten often enough.
pub spec fn Ledger.could_qualify(self, entry: Entry, now: Moment) -> Bool {
  entry.is_in(@max_span, now) and entry.times_beaten(@history()) < @top
}

// The readings that a merge would keep if it had room.
pub spec fn Ledger.contenders(self, now: Moment) -> [Entry] {
  ranking(@held()).filter(entry => @could_qualify(entry, now))
}

pub spec fn Ledger.after_merge(self, now: Moment) -> Ledger {
  contenders = @contenders(now)
  size = min(max(@capacity, 0), contenders.size)
  Ledger {
    ..self,
    merged: @history(),
    waiting: [],
    kept: contenders[..size],
    lost: @lost + contenders[size..],
  }
}

// Whether the array is full of readings that outrank this one, and could all still qualify.
pub spec fn Ledger.has_no_room_for(self, gone: Entry, now: Moment) -> Bool {
  @kept.size == @capacity
    and every entry in @kept { entry.outranks(gone) and @could_qualify(entry, now) }
}

// What may have happened since `before`. A merge leaves no candidate that has expired or is
// hopeless, and loses one only if the array is still too full once all of those have gone.
pub spec fn Ledger.dropped_what_it_should(self, before: Ledger, now: Moment) -> Bool {
  is_pruned = every entry in @kept { @could_qualify(entry, now) }
  (@merged.size == before.merged.size or is_pruned)
    and before.lost.is_prefix_of(@lost)
    and every gone in @lost[before.lost.size..] {
      @could_qualify(gone, now) and @has_no_room_for(gone, now)
    }
}

// The readings are numbered in order of arrival, and none is later than `now`.
pub spec fn Ledger.is_in_order(self, now: Moment) -> Bool {
  is_in_arrival_order(@history())
    and every at, entry in @history() { entry.number == at and entry.time <= now }
}

// Each reading is still held, unless it has expired, been beaten often enough or been lost.
pub spec fn Ledger.accounts_for_all(self, now: Moment) -> Bool {
  every entry in @merged {
    @kept.has(entry) or not @could_qualify(entry, now) or @lost.has(entry)
  }
}

// A candidate that came before a lost reading is larger than it. So a lost reading never outranks a
// candidate that it only ties with.
pub spec fn Ledger.lost_the_smallest(self) -> Bool {
  every gone in @lost {
    every entry in @kept { entry.number > gone.number or entry.value > gone.value }
  }
}

// What's true between any two calls. No reading is later than `now`, and expiry goes by it.
pub spec fn Ledger.is_sound(self, now: Moment) -> Bool {
  @is_in_order(now)
    and is_ranked(@kept)
    and (every entry in @kept { @merged.has(entry) })
    and (every entry in @lost { @merged.has(entry) })
    and @accounts_for_all(now)
    and @lost_the_smallest()
}

// The first `count` that sorting the whole span gives, from just the readings that count. So the
// `floor` was applied before grouping, as the recorder does.
pub spec fn Ledger.answer_with_floor_first(
  self,
  count: Int,
  span: Duration,
  now: Moment,
) -> [Reading] {
  as_readings(best_in(@history(), count, span, now))
}

// The answer that a user would work out from every accepted reading, however small: group them,
// sort the span's peaks, and only then leave out those below the `floor`.
pub spec fn answer_with_floor_last(
  accepted: [Reading],
  settle: Duration?,
  floor: i32,
  count: Int,
  span: Duration,
  now: Moment,
) -> [Reading] {
  sorted = as_readings(ranking(in_span(numbered(peaks_of(accepted, settle)), span, now)))
  reaching(sorted, floor).first_items(max(count, 0))
}

// What an answer promises even when it's marked incomplete.
pub spec fn Ledger.is_partial_answer(
  self,
  found: [Reading],
  count: Int,
  span: Duration,
  now: Moment,
) -> Bool {
  entries = best_in(@held(), count, span, now)

  // It has only real readings from the span, in order, and none of them twice.
  are_real = found == as_readings(entries)
    and is_ranked(entries)
    and every entry in entries { @history().has(entry) and entry.is_in(span, now) }

  // It's right as far as the first reading that was lost.
  starts_right = every n in 0..count + 1 {
    if not best_in(@history(), n, span, now).any(entry => @lost.has(entry)) {
      found.first_items(n) == @answer_with_floor_first(n, span, now)
    }
  }

  are_real and starts_right
}

// Whether an overflow lost enough for this answer to be marked incomplete.
pub spec fn Ledger.casts_doubt_on(
  self,
  found: [Reading],
  count: Int,
  span: Duration,
  now: Moment,
) -> Bool {
  cutoff = if found.size == count { found.last()?.value } else { none }
  count > 0 and could_matter(@lost, @max_span, span, now, cutoff)
}
