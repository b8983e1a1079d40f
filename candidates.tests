import random
import ./batch { Batch }
import ./reading { Reading }

// Merges a batch of readings, and returns what the overflow lost.
fn Candidates.add(edit self, readings: [Reading]) -> List<Candidate> {
  var pending = Batch.new()
  for reading in readings { pending.push(reading) }
  @merge(pending.drain_sorted(), readings[batch_size - 1].time)
  @overflow().list()
}

// A batch with a reading for each second from `first` on.
fn batch_from(first: Int, value_at: fn(Int) -> Int) -> List<Reading> {
  List.filled_by(batch_size, at => {
    Reading { time: Moment.from_seconds(first + at), value: i32(value_at(first + at)) }
  })
}

fn values(candidates: [Candidate]) -> List<i32> { candidates.map(candidate => candidate.value) }

test "a reading outlasts nineteen that equal it, but not twenty" {
  equals = each(19, 20)
  var candidates = Candidates.new(1h, 20, 100)
  _ = candidates.add(batch_from(0, second => if second == 0 { 9 } else { 0 }))
  _ = candidates.add(batch_from(100, second => if second < 100 + equals { 9 } else { 0 }))
  expect candidates.largest_first().any(kept => kept.time == Moment.epoch()) == (equals == 19)
}

test "an array that's just full loses nothing, and a fuller one loses its smallest" {
  var exact = Candidates.new(1h, 2, batch_size), short = Candidates.new(1h, 2, batch_size - 2)
  fading = batch_from(0, second => batch_size - second)
  expect exact.add(fading) == []
  expect values(short.add(fading)) == [2, 1]
}

test "expired readings make room before any is lost" {
  var candidates = Candidates.new(batch_size * 1s, 2, batch_size)
  for round in 0..3 {
    expect candidates.add(batch_from(round * batch_size, second => -second)) == []
  }
}

test "just the expired, the beaten and the overflow are dropped" (seed: u32) {
  var rng = random.new(seed)
  top = [1, 3, 20, batch_size - 1, batch_size, batch_size + 1, 100][rng.below(7)]
  capacity = top + rng.below(3 * top)
  max_span = [1s, 30s, 150s, 1h][rng.below(4)]
  noise = [1, 5, 1000][rng.below(3)]
  slope = rng.below(3) - 1

  var candidates = Candidates.new(max_span, top, capacity)
  var model = List<Candidate>(), now = Moment.epoch()
  for _ in 0..5 {
    var readings = List<Reading>()
    for _ in 0..batch_size {
      now += rng.below(3) * 1s
      value = i32(rng.below(noise) + slope * now.seconds())
      readings.push(Reading { time: now, value })
      for edit earlier in model {
        if value >= earlier.value { earlier.beaten += 1 }
      }

      model.insert(0, Candidate { time: now, value, beaten: 0 })
    }

    model.retain(candidate => candidate.beaten < top and candidate.time + max_span > now)
    model.sort_by(candidate => -Int(candidate.value))  // It's stable, so the newer stays first.
    overflow = model.split_off(min(capacity, model.size))
    expect candidates.add(readings) == overflow
    expect candidates.largest_first() == model
  }
}
