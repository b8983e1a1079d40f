// Runs over a day of rough road through each recorder that README.md describes, once.
import ./capacities { check_table }
import ./models { drive_against_a_scan, drive_against_the_peaks }
import ./trip { Outcome, Trip, drive }

fn main() {
  // These are the rows of README.md's table, in order. A row's `must_` holds whatever that says.
  check_table([
    must_be_complete(drive_against_a_scan()),
    // The defaults don't suit every road. Either more room or a `settle` cures that.
    must_overflow(drive(Trip { rate: 100, ring_seconds: 3 })),
    must_be_complete(drive(Trip { rate: 100, ring_seconds: 3, capacity: 1024 })),
    must_be_complete(drive(Trip { rate: 100, ring_seconds: 3, settle: 3s })),
    // The default capacity has to grow with `top`, since 512 is too little for 50.
    must_be_complete(drive(Trip { rate: 100, top: 50 })),
    drive(Trip { rate: 100, top: 50, capacity: 512 }),
    // A faster sensor gives more readings on each bump's way down, and they all need room.
    drive(Trip { rate: 200, capacity: 512 }),
    drive(Trip { rate: 1000, capacity: 512 }),
    must_be_complete(drive(Trip { rate: 1000, capacity: 1536 })),
    // With a `settle` they take none, so the default is enough again.
    must_be_complete(drive_against_the_peaks(floor: none)),
    must_be_complete(drive(Trip { rate: 10_000, settle: 1s })),
  ])

  // The table has no row with a `floor`.
  _ = must_be_complete(drive_against_the_peaks(floor: 500))
}

fn must_be_complete(take outcome: Outcome) -> Outcome {
  if outcome.incomplete.first() is some((span, elapsed)) {
    panic("the answer for {span} is incomplete, {elapsed} into {outcome.trip}")
  }

  outcome
}

// Over a quarter of the first day's answers for the last second have to be incomplete.
fn must_overflow(take outcome: Outcome) -> Outcome {
  if outcome.count_incomplete(1s, until: 24h) <= 24h / 1s / 4 {
    panic("{outcome.trip} should overflow")
  }

  outcome
}
