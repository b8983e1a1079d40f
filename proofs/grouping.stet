part of grouping

pub proof fn peaks_are_apart(readings: [Reading], settle: Duration) {
  require settle > 0s, is_in_time_order(readings)

  spec peaks = peaks_of(readings, settle)
  claim every j in 0..peaks.size {
    every i in 0..j {
      peaks[i].time.micros() + settle.micros() <= peaks[j].time.micros()
    }
  }

  if readings.size == 0 { return }
  peaks_are_apart(readings[..readings.size - 1], settle)
  peaks_are_real(readings[..readings.size - 1], settle)
}

// Grouping makes nothing up: a jolt's value and its time come from one real reading.
pub proof fn peaks_are_real(readings: [Reading], settle: Duration?) {
  claim every peak in peaks_of(readings, settle) { readings.has(peak) }

  if readings.size > 0 { peaks_are_real(readings[..readings.size - 1], settle) }
}

// Nor does it hide a hard hit behind a softer one, or behind one that had already settled.
pub proof fn no_hit_is_hidden(readings: [Reading], settle: Duration) {
  require settle > 0s, is_in_time_order(readings)
  claim every hit in readings {
    any peak in peaks_of(readings, settle) {
      peak.value >= hit.value and peak.time.micros() + settle.micros() > hit.time.micros()
    }
  }

  if readings.size > 0 { no_hit_is_hidden(readings[..readings.size - 1], settle) }
}

// Nothing calls this or `no_hit_is_hidden`. They're here because README.md says that both are
// proved.
pub proof fn nothing_is_grouped_by_default(readings: [Reading]) {
  claim peaks_of(readings, none) == readings

  if readings.size > 0 { nothing_is_grouped_by_default(readings[..readings.size - 1]) }
}
