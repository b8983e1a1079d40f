import jolts { Recorder }

const max_gap = 1m

// What both clocks said at a reading that was accepted.
data Accepted { time: Moment, steady: Duration }

type Truck { recorder: Recorder = Recorder.new(24h, max_gap: max_gap), last: Accepted? = none }

// `steady` is what the steady clock said when the reading was taken, such as the time since boot.
fn Truck.record(edit self, time: Moment, value: i32, steady: Duration) {
  is_vouched = @last is some(last) and time - last.time <= steady - last.steady + max_gap
  @recorder.record(time, value, after_stop: is_vouched)

  // A refused reading doesn't get this far, and mustn't be noted.
  @last = Accepted { time, steady }
}

fn main() {
  var truck = Truck {}
  start = Moment.from_seconds(1_800_000_000)
  truck.record(start, 3400, steady: 0s)

  // The clock is wrong for one reading. It's refused, and the next is accepted as usual.
  truck.record(start + 400 * 24h, 7, steady: 1s) catch why { Console.print("skipped: {why}") }
  truck.record(start + 2s, 250, steady: 2s)

  // The sensor drops out for 61 s, and the steady clock agrees.
  truck.record(start + 63s, 2100, steady: 63s)

  // The truck is parked for eight hours, and this program runs all through the stop.
  truck.record(start + 8h, 900, steady: 8h)

  // This prints 3400, 2100, 900 and 250.
  match truck.recorder.largest(24h, now: start + 8h) {
    :complete(hardest) => for jolt in hardest { Console.print("{jolt.time} {jolt.value}") }
    :incomplete(_) => Console.print("the recorder overflowed, so some jolts may be missing")
  }
}
