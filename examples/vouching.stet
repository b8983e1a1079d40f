import jolts { Recorder }

const max_gap = 1m

type Truck { recorder: Recorder = Recorder.new(24h, max_gap: max_gap) }

// Vouch for the first reading after a stop, and no others.
fn Truck.record(edit self, time: Moment, value: i32, _steady: Duration, at_ignition: Bool = false) {
  @recorder.record(time, value, after_stop: at_ignition)
}

fn main() {
  var truck = Truck {}
  start = Moment.from_seconds(1_800_000_000)
  truck.record(start, 3400, 0s)
  truck.record(start + 8h, 900, 8h, at_ignition: true)
}
