// What "sorting every reading" and "beaten" mean. The claims are written in these terms, and none
// of this is compiled.
part proofs/order

import ./reading { Candidate, Reading }

// A reading and its place in the order of arrival, which tells equal readings apart.
pub spec data Entry { number: Int, time: Moment, value: i32 }

pub spec fn Entry.reading(self) -> Reading { Reading { time: @time, value: @value } }

// Whether it's less than `span` old at `now`.
pub spec fn Entry.is_in(self, span: Duration, now: Moment) -> Bool {
  now.micros() - @time.micros() < span.micros()
}

// Whether it comes before the other in an answer: it's larger, or it's equal and newer.
pub spec fn Entry.outranks(self, other: Entry) -> Bool {
  @value > other.value or (@value == other.value and @number > other.number)
}

// How many of the others came later and are at least as large.
pub spec fn Entry.times_beaten(self, others: [Entry]) -> Int {
  others.count(other => other.number > @number and other.value >= @value)
}

pub spec fn is_in_arrival_order(entries: [Entry]) -> Bool {
  every j in 0..entries.size {
    every i in 0..j {
      entries[i].number < entries[j].number and entries[i].time <= entries[j].time
    }
  }
}

// Each entry outranks all that follow it, so none is there twice.
pub spec fn is_ranked(entries: [Entry]) -> Bool {
  every j in 0..entries.size {
    every i in 0..j { entries[i].outranks(entries[j]) }
  }
}

// The entries in the order of an answer, by insertion sort.
pub spec fn ranking(entries: [Entry]) -> [Entry] {
  opaque

  claim result.size == entries.size

  newest = entries.last() else return []
  inserted(ranking(entries[..entries.size - 1]), newest)
}

pub spec fn inserted(ranked: [Entry], entry: Entry) -> [Entry] {
  claim result.size == ranked.size + 1

  at = ranked.find_where(other => entry.outranks(other)) else ranked.size
  ranked[..at] + [entry] + ranked[at..]
}

// The `count` highest ranked of the entries in a span, or all of them if there are fewer.
pub spec fn best_in(entries: [Entry], count: Int, span: Duration, now: Moment) -> [Entry] {
  ranking(in_span(entries, span, now)).first_items(max(count, 0))
}

pub spec fn in_span(entries: [Entry], span: Duration, now: Moment) -> [Entry] {
  entries.filter(entry => entry.is_in(span, now))
}

// Whether some losses are grounds to mark an answer incomplete. One has to be from its span. If the
// answer is full, and ends with `cutoff`, one from the span or from the sixteenth of `max_span`
// before it has to be larger than that.
pub spec fn could_matter(
  lost: [Entry],
  max_span: Duration,
  span: Duration,
  now: Moment,
  cutoff: i32?,
) -> Bool {
  start = now.micros() - span.micros()
  (any gone in lost { gone.is_in(span, now) })
    and if cutoff is some(smallest) {
      any gone in lost {
        gone.value > smallest and 16 * (start - gone.time.micros()) < max_span.micros()
      }
    }
}

pub spec fn as_readings(entries: [Entry]) -> [Reading] { entries.map(entry => entry.reading()) }

// Some readings as entries, in their order of arrival.
pub spec fn numbered(readings: [Reading]) -> [Entry] {
  claim is_numbered(result) and as_readings(result) == readings

  range_list(0, readings.size)
    .map(at => Entry { number: at, time: readings[at].time, value: readings[at].value })
}

pub spec fn is_numbered(entries: [Entry]) -> Bool {
  every at, entry in entries { entry.number == at }
}

// The form in which the code should hold some entries, once it has seen `history`.
pub spec fn as_candidates(entries: [Entry], history: [Entry]) -> [Candidate] {
  entries.map(entry => counted(entry.time, entry.value, entry.times_beaten(history)))
}

// The count is limited only so that it fits. No count that the code holds gets near the limit.
pub spec fn counted(time: Moment, value: i32, beaten: Int) -> Candidate {
  Candidate { time, value, beaten: u32(min(max(beaten, 0), 0xffff_ffff)) }
}
