const max_span = 160s  // So a slice is ten seconds.

fn second(n: Int) -> Moment { Moment.from_seconds(n) }

// Tests keep no proof-only values, so the list of all losses is left empty.
fn Losses.add_at(edit self, at: Int, value: i32) {
  @add(Reading { time: second(at), value }, max_span, second(at), proof_only([]))
}

test "a loss affects only the answers that it would have been in" {
  var losses = Losses.new()
  expect not losses.could_affect(max_span, second(10), none)

  losses.add_at(5, 70)
  expect losses.could_affect(6s, second(10), none)
  expect losses.could_affect(6s, second(10), 69)
  expect not losses.could_affect(6s, second(10), 70)
  expect not losses.could_affect(5s, second(10), none)
}

test "small losses keep a large one alive for less than a slice" {
  start = each(-1000, -5, 0, 9)
  span = each(30s, max_span)
  var losses = Losses.new()
  losses.add_at(start, 900)
  for age in 1..400 {
    losses.add_at(start + age, 1)
    is_affected = losses.could_affect(span, second(start + age), 50)
    if age * 1s < span { expect is_affected }
    if age * 1s >= span + 10s { expect not is_affected }
  }
}
