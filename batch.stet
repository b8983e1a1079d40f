// The readings that count and haven't been merged yet, which wait here in order of arrival until
// there are enough. With a `settle`, they're the peaks of jolts that have ended.
part proofs/batch

import ./order { Entry, as_candidates, counted, is_in_arrival_order, ranking }
import ./reading { Candidate, Reading, blank_candidate }

pub const batch_size = 64

// How many readings are ranked side by side. It has to divide batch_size.
const lanes = 16

// The values are apart from the times so that they can be loaded as vectors.
pub type Batch { times: [Moment; batch_size], values: [i32; batch_size], pub readonly size: Size }
  where size <= batch_size

// Whether these are just the readings in the batch.
pub spec fn Batch.holds(self, entries: [Entry]) -> Bool {
  entries.size == @size
    and every at, entry in entries { entry.time == @times[at] and entry.value == @values[at] }
}

pub fn Batch.new() -> Batch {
  Batch { times: [Moment.epoch(); batch_size], values: [0; batch_size], size: 0 }
}

pub fn Batch.is_full(self) -> Bool { @size == batch_size }

pub fn Batch.get(self, at: Size) -> Reading {
  require at < @size

  Reading { time: @times[at], value: @values[at] }
}

pub fn Batch.push(edit self, reading: Reading) {
  require @size < batch_size
  claim @size == old @size + 1

  @times[@size] = reading.time
  @values[@size] = reading.value
  @size += 1
}

// Empties a full batch. Returns its readings largest first, and the newer of two equal ones first.
//
// A reading's place is the number of others that outrank it. Counting those takes no branches on
// the data, and the newer ones among them are just the ones that have beaten it.
pub simd fn Batch.drain_sorted(edit self) -> [Candidate; batch_size] {
  require @is_full()
  claim @size == 0
  claim every entries: List<Entry> {
    if (old self).holds(entries) and is_in_arrival_order(entries) {
      result == as_candidates(ranking(entries), entries)
    }
  } by {
    placing_sorts(result, old self, entries)
  }

  var sorted = [blank_candidate; batch_size]
  for group in 0..batch_size / lanes {
    invariant are_placed(sorted, self, group * lanes)

    start = group * lanes
    (older, newer) = count_outranking(@values, start)
    for k in 0..lanes {
      invariant are_placed(sorted, self, start + k)

      at = start + k
      proof places_differ(@values, at)
      sorted[older[k] + newer[k]] = Candidate {
        time: @times[at],
        value: @values[at],
        beaten: newer[k],
      }
    }
  }

  @size = 0
  sorted
}

// For each value in the group at `start`, counts the older values that are larger, and the newer
// ones that are at least as large. No count reaches batch_size, so `+%` never wraps. It only keeps
// overflow tests out of the vector loops.
inline fn count_outranking(values: [i32; batch_size], start: Size) -> ([u32; lanes], [u32; lanes]) {
  require start + lanes <= batch_size
  claim every k in 0..lanes {
    result.0[k] == count_larger(values[..start + k], values[start + k])
      and result.1[k] == count_as_large(values[start + k + 1..], values[start + k])
  }

  var own = [i32(0); lanes], older = [u32(0); lanes], newer = [u32(0); lanes]
  for k in 0..lanes { own[k] = values[start + k] }

  for done, other in values[..start] {
    invariant every k in 0..lanes { older[k] == count_larger(values[..done], own[k]) }

    for k in 0..lanes { older[k] = older[k] +% u32(other > own[k]) }
  }

  for lane in 0..lanes {
    invariant every k in 0..lanes {
      older[k] == count_larger(values[..start + min(lane, k)], own[k])
        and newer[k] == count_as_large(values[start + k + 1..start + max(lane, k + 1)], own[k])
    }

    other = values[start + lane]
    for k in 0..lanes {
      older[k] = older[k] +% u32((i32(lane) < i32(k)) & (other > own[k]))
      newer[k] = newer[k] +% u32((i32(lane) > i32(k)) & (other >= own[k]))
    }
  }

  for done, other in values[start + lanes..] {
    invariant every k in 0..lanes {
      newer[k] == count_as_large(values[start + k + 1..start + lanes + done], own[k])
    }

    for k in 0..lanes { newer[k] = newer[k] +% u32(other >= own[k]) }
  }

  (older, newer)
}
