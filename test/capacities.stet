// Works out README.md's table of capacities, and fails if README.md says anything else.
import jolts { Recorder, Top }
import ./road { Road }

const readme: Str = embed "../README.md"
const spans = [1s, 1m, 1h]

// The table's row for 30 hours of a road, with each span asked for every second.
fn row(
  rate: Int,
  ring_seconds: Int = 1,
  top: Top = 20,
  capacity: Size? = none,
  settle: Duration? = none,
) -> Text {
  var recorder = Recorder.new(24h, top, capacity, settle: settle), incomplete = [0, 0, 0]
  var road = Road { rate, ring_seconds }, now = Moment.epoch()
  (seconds, interval) = (30h / 1s, 1s / rate)
  recorder.record(now, road.next_value())
  for _ in 0..seconds {
    for _ in 0..rate {
      now += interval
      recorder.record(now, road.next_value())
    }

    for at, span in spans {
      if recorder.largest(span, now) is :incomplete(_) { incomplete[at] += 1 }
    }
  }

  default_room = "{(top * 512 / 20).with_commas()}, the default"
  room = capacity.map(given => given.with_commas()) else default_room
  settling = if settle is some(given) { " {given.seconds()} s " } else { " " }
  shares = incomplete.map(count => share(count, seconds)).join(" | ")
  "| {rate.with_commas()} | {ring_seconds} s | {top} | {room} |{settling}| {shares} |\n"
}

fn share(count: Int, total: Int) -> Text {
  if count == 0 { return "none" }
  if 100 * count < total { return "under 1%" }
  "{(100 * count + total / 2) / total}%"
}

fn main() {
  rows = [
    row(rate: 100),
    row(rate: 100, ring_seconds: 3),
    row(rate: 100, ring_seconds: 3, capacity: 1024),
    row(rate: 100, ring_seconds: 3, settle: 3s),
    row(rate: 100, top: 50),
    row(rate: 100, top: 50, capacity: 512),
    row(rate: 200, capacity: 512),
    row(rate: 1000, capacity: 512),
    row(rate: 1000, capacity: 1536),
    row(rate: 1000, settle: 1s),
    row(rate: 10_000, settle: 1s),
  ].join("")
  if not readme.contains("|-|\n{rows}\n") {
    Console.print(rows)
    panic("README.md's table of capacities should have just those rows")
  }
}
