import random

fn expect_plain_order(values: [i32]) {
  var batch = Batch.new(), expected = List<Candidate>()
  for at, value in values {
    time = Moment.from_seconds(at)
    batch.push(Reading { time, value })
    beaten = u32(values[at + 1..].count(later => later >= value))
    expected.push(Candidate { time, value, beaten })
  }

  expected.sort_by(candidate => (candidate.value, candidate.time))
  expect batch.drain_sorted().list() == expected.reversed()
  expect batch.size == 0
}

test "a batch is sorted, and each reading knows how many newer ones beat it" (
  values: [i32; batch_size],
) {
  expect_plain_order(values)
}

test "the newer of two equal readings comes first" (seed: u32) {
  var rng = random.new(seed)
  kinds = each(1, 2, 10)
  expect_plain_order(List.filled_by(batch_size, _ => i32(rng.below(kinds))))
}

test "the ends of the range are in order" {
  ends = [i32.min_value(), i32.max_value(), -1, 0]
  expect_plain_order(List.filled_by(batch_size, at => ends[at % 4]))
}
