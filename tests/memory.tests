// How much memory a recorder takes, and that README.md's figures for it are right.
import bytes
import jolts { Recorder }
import ./helpers { fading, record_evenly, start }
import ./readme { section }

fn bytes_taken(recorder: Recorder) -> Int {
  bytes.memory_size(recorder) else panic("can't be measured")
}

test "a recorder of the default size takes under 12 KB, and no more after it overflows" {
  var recorder =
    Recorder.new(24h, settle: each(none, some(1s)), floor: each(none, some(i32(-1900))))
  at_first = bytes_taken(recorder)
  expect at_first < 12_000

  record_evenly(edit recorder, fading(0, -1999))
  expect recorder.largest(10m, start + 2000s) is :incomplete(_)
  expect bytes_taken(recorder) == at_first
}

test "with no capacity, a recorder takes the memory that README.md says, and no more" {
  // A top of 40 gets a capacity of 1,024.
  (top, promised) = each((20, 11_600), (40, 22_000), (50, 26_000), (600, 251_200))
  expect promised - 500 <= bytes_taken(Recorder.new(24h, top)) <= promised
}

test "before rounding, a recorder takes 16 bytes for each unit of capacity, and under 2.4 KB more" {
  // The allocator doesn't round up an array whose size is a power of two. The array has spare
  // slots for one batch.
  spare_slots = 64
  capacity = each(1 << 7, 1 << 10, 1 << 16) - spare_slots
  expect 0 < bytes_taken(Recorder.new(24h, capacity: capacity)) - 16 * capacity < 2400
}

// README.md's rule for the most that a recorder takes.
const bytes_a_unit = 20
const bytes_more = 3000

fn promised_bytes(capacity: Int) -> Int { bytes_a_unit * capacity + bytes_more }

test "README.md gives the rule for memory that's tested here" {
  rule = "{bytes_a_unit} bytes for each unit of `capacity`, plus {bytes_more.with_commas()} bytes"
  expect section("Memory and speed").contains(rule)
}

test "no capacity up to 5,000 takes more memory than README.md says" {
  for capacity in 1..=5000 {
    expect bytes_taken(Recorder.new(24h, top: 1, capacity: capacity)) <= promised_bytes(capacity)
  }
}

type Count = Int where 0 <= it <= 100_000

test "no settings take more memory than README.md says" (
  more_top: Count,
  spare: Count,
  has_limits: Bool,
  floor: i32?,
) {
  top = 1 + more_top
  limit = if has_limits { some(1s) } else { none }
  recorder = Recorder.new(24h, top, top + spare, max_gap: limit, settle: limit, floor: floor)
  expect bytes_taken(recorder) <= promised_bytes(top + spare)
}
