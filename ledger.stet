// A plain model of the recorder, which never forgets a reading. Each Recorder has one that only
// proofs can see, and is proved to keep in step with it.
import ./order { Entry, is_in_arrival_order }

pub spec data Ledger {
  // Every reading so far: those that have been through a merge, and those that wait for the next.
  merged: List<Entry> = [],
  waiting: List<Entry> = [],
}

pub spec fn Ledger.history(self) -> [Entry] { @merged + @waiting }

pub spec fn Ledger.after_reading(self, time: Moment, value: i32) -> Ledger {
  Ledger { ..self, waiting: @waiting + [Entry { number: @history().size, time, value }] }
}

pub spec fn Ledger.after_merge(self) -> Ledger { Ledger { merged: @history(), waiting: [] } }

// The readings are numbered in order of arrival, and none is later than `now`.
pub spec fn Ledger.is_in_order(self, now: Moment) -> Bool {
  is_in_arrival_order(@history())
    and every at, entry in @history() { entry.number == at and entry.time <= now }
}
