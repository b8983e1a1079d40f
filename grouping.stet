// What a jolt is, and which readings count. The claims are written in these terms, and none of this
// is compiled.
part proofs/grouping

import ./reading { Reading }

pub spec fn reaching(readings: [Reading], floor: i32) -> [Reading] {
  readings.filter(reading => reading.value >= floor)
}

// The peak of each jolt, in order of arrival. With no `settle`, each reading stands alone.
pub spec fn peaks_of(readings: [Reading], settle: Duration?) -> [Reading] {
  opaque

  newest = readings.last() else return []
  after_grouping(peaks_of(readings[..readings.size - 1], settle), newest, settle)
}

// The peaks once one more reading has joined the latest jolt, or started a new one.
pub spec fn after_grouping(peaks: [Reading], newest: Reading, settle: Duration?) -> [Reading] {
  if not is_ringing(peaks, settle, newest.time) { return peaks + [newest] }
  latest = peaks.size - 1
  if newest.value >= peaks[latest].value { peaks[..latest] + [newest] } else { peaks }
}

// Whether a time is less than `settle` after the latest jolt's peak.
pub spec fn is_ringing(peaks: [Reading], settle: Duration?, time: Moment) -> Bool {
  settle is some(given)
    and peaks.last() is some(peak)
    and time.micros() - peak.time.micros() < given.micros()
}

// Whether any two of these are at least `settle` apart.
pub spec fn are_apart(jolts: [Reading], settle: Duration) -> Bool {
  every j in 0..jolts.size {
    every i in 0..j {
      (jolts[j].time.micros() - jolts[i].time.micros()).abs() >= settle.micros()
    }
  }
}

pub spec fn is_in_time_order(readings: [Reading]) -> Bool {
  every j in 0..readings.size {
    every i in 0..j { readings[i].time <= readings[j].time }
  }
}
