// Works out README.md's table of capacities, and fails if README.md says anything else.
import jolts { Recorder, Top }
import ./trip { Outcome, spans, trip_length }

const readme: Str = embed "../README.md"

pub fn check_table(outcomes: [Outcome]) {
  rows = outcomes.map(row).join("")
  if not readme.contains("|-|\n{rows}\n") {
    Console.print(rows)
    panic("README.md's table of capacities should have just those rows")
  }
}

fn row(outcome: Outcome) -> Text {
  trip = outcome.trip
  room = match trip.capacity {
    some(given) => given.with_commas()
    none => "{measure_default_capacity(trip.top).with_commas()}, the default"
  }

  settling = if trip.settle is some(given) { " {given.seconds()} s " } else { " " }
  shares = spans.map(span => share(outcome.count_incomplete(span), trip_length / 1s)).join(" | ")
  road = "{trip.rate.with_commas()} | {trip.ring_seconds} s"
  "| {road} | {trip.top} | {room} |{settling}| {shares} |\n"
}

fn share(count: Int, total: Int) -> Text {
  if count == 0 { return "none" }
  if 100 * count < total { return "under 1%" }
  "{(100 * count + total / 2) / total}%"
}

// Every reading of a falling signal needs room, so an overflow leaves the array full of the first
// ones. A span's answer then has something in it only if the span reaches back to one of those.
fn measure_default_capacity(top: Top) -> Int {
  var recorder = Recorder.new(24h, top), now = Moment.epoch(), recorded = 0
  while recorder.largest(1us, now) is :complete(_) {
    now += 1us
    recorded += 1
    recorder.record(now, i32(-recorded))
  }

  var kept = 0
  for reach in 1..=recorded {
    if recorder.largest(reach * 1us, now) != :incomplete([]) { kept += 1 }
  }

  kept
}
