# jolts
This Stet package finds a truck's twenty hardest jolts in any recent span, on a device with little memory. You give a recorder every reading from a sensor, and it keeps just those that could still be in an answer. With the defaults, it takes under 12 KB and never grows.

Add it with `stet add DIR fleet/jolts`, where DIR is this folder. This program lists the twenty hardest jolts of the last day:

```stet
import fleet/jolts { Recorder }

fn main() {
  // On this truck, a pothole rings for up to a second, and anything below 500 is the road's noise.
  var recorder = Recorder.new(24h, settle: 1s, floor: 500)
  start = Moment.from_seconds(1_800_000_000)

  // This stands in for a sensor that gives magnitudes, 100 times a second. For half an hour, each
  // minute brings a harder pothole, which dies away into the noise.
  for minute in 0..30 {
    for tick in 0..6000 {
      value = max(2000 + 100 * minute - 60 * tick, 150)
      recorder.record(start + minute * 1m + tick * 10ms, i32(value))
    }
  }

  // This prints the twenty hardest potholes, once each: 4900, 4800 and so on, down to 3000.
  match recorder.largest(24h, now: start + 30m) {
    :complete(hardest) => for jolt in hardest { Console.print("{jolt.time} {jolt.value}") }
    :incomplete(_) => Console.print("the recorder overflowed, so some jolts may be missing")
  }
}
```

To try it in this folder, run `stet run examples/hardest.stet`. There's a longer example in demo/main.stet.

Before you rely on an answer, know these four things:
- **Values are compared with their sign,** so [record magnitudes](#a-sensor-that-swings-both-ways) if hits in both directions count.
- **A recorder lives only in memory,** and can't be saved, so a restart loses all of its readings. A new one says that the last day is empty and complete, since "complete" says nothing of the time before it was made.
- **Whether the defaults have enough room depends on the road.** If a recorder runs out, it marks the answers that could have lost a reading as incomplete. With no `settle`, a fast sensor or long ringing needs [a larger capacity](#choosing-a-capacity).
- **By default, one wrongly dated reading can lose the day.** [A `max_gap`](#surviving-a-wrong-clock) guards against that.

## A sensor that swings both ways
A downward hit of −9000 ranks below a rebound of 600, and a `floor` of 500 passes over it. If both directions count, record each value's magnitude:

```stet
import fleet/jolts { Recorder }

// The most negative i32 has no positive twin, so it becomes the largest positive one.
fn magnitude(value: i32) -> i32 { i32.of(value.abs()) else i32.max_value() }

fn main() {
  var recorder = Recorder.new(24h, settle: 1s, floor: 500)
  start = Moment.from_seconds(1_800_000_000)

  // A hard hit downward, its rebound, some noise, and the most negative value that there is.
  sensor: [(Duration, i32)] = [(0s, -9000), (50ms, 600), (2s, -499), (5s, -2_147_483_648)]
  for (after, value) in sensor { recorder.record(start + after, magnitude(value)) }

  // This prints 2147483647 and then 9000. Without `magnitude`, it would print 600 alone.
  match recorder.largest(1m, now: start + 6s) {
    :complete(hardest) => for jolt in hardest { Console.print("{jolt.time} {jolt.value}") }
    :incomplete(_) => Console.print("the recorder overflowed, so some jolts may be missing")
  }
}
```

An answer then doesn't say which way a hit went. If the sensor doesn't read 0 at rest, as with gravity, subtract that first.

## The calls
| Call | What it does |
|-|-|
| `Recorder.new(max_span, top: 20, capacity: none, max_gap: none, settle: none, floor: none)` | It makes a recorder for the `top` largest readings in spans of up to `max_span`. The sections below explain the other settings. It panics unless `max_span` and any `max_gap` or `settle` are positive, `top` is from 1 to 2^31, and any `capacity` is at least `top`. |
| `record(time, value, after_stop: false)` | It adds a reading, whose value is an i32. Of two with the same time, the one added later is the newer. It fails with `:before_newest_reading` if `time` is before the newest accepted reading's, and with `:too_far_ahead` if it's more than `max_gap` after it, unless you vouch for it with `after_stop`. |
| `largest(span, now)` | It returns up to `top` readings that are less than `span` old at `now`, marked `:complete` or `:incomplete`. The largest comes first, and the newer of two equal ones. It changes nothing, and fails if `now` is before the newest reading, or if `span` is negative or over `max_span`. |
| `largest_into(edit out, span, now)` | It does the same with no allocation. It writes as many readings as fit in `out`, and returns their number. |

## Counting one pothole as one jolt
By default every reading counts, so one pothole's ringing can fill the whole answer. With a `settle`, readings are grouped into jolts, and an answer gives each jolt once, as its peak's value and time.

A reading that's less than `settle` after the latest jolt's peak joins that jolt. If it's at least as large, it becomes the peak, and `settle` runs from it. Any other reading starts a new jolt, whatever its size. The latest jolt counts at once with its peak so far, so a later answer may show it with a later peak.

To choose a `settle`, time how long your hardest pothole takes to sink from its peak into the road's noise. Choose a little more than that, and less than the time between two bumps that you want listed apart. It depends on the truck and the sensor's mounting, and not on the readings a second. If answers often have a smaller jolt just over `settle` after a large one, it's too short.

The rule goes only by time and size, so it has limits:
- Two bumps closer than `settle` can count as one, with the larger peak. At 90 km/h, 1 s is 25 m of road.
- **Close bumps can chain into one jolt without end,** since each that's at least as large moves the peak on. With a `settle` of 1 s, a minute of equal hits 0.9 s apart is one jolt, dated at the last. So is a stuck sensor's signal, or any other that never falls, for as long as its readings are less than `settle` apart.
- Ringing that outlasts `settle` counts again, as a smaller jolt. **So one slow fade can fill the list.** With a `settle` of 1 s, a sensor that takes 30 s to sink from 8000 to 5000 gives a jolt each second, and those push out every pothole of 3000.
- A jolt is in a span only if its peak is. A span that holds only ringing has an empty answer, however hard that ringing is.

## Leaving out the road's noise
By default no reading is too small to be listed, so a quiet road fills an answer with noise. With a `floor`, a reading counts only if it's at least that large, and a jolt counts if its peak does. Ringing that dips below the `floor` and comes back within `settle` of the peak is still one jolt. A span with only noise has an empty answer, which is complete.

**What's below the `floor` can't be had back later.** It's never stored, and a recorder's `floor` can't be changed, so if in doubt, choose a lower one. Record some idling and smooth road with no `floor`, and look at the largest reading, not the average. Choose a little more than that, and no more than the smallest bump that you'd ever want listed. If a parked truck still lists jolts, it's too low.

For example, the [simulated road](#choosing-a-capacity) has noise from 0 to 299. At 1,000 readings a second and a `settle` of 1 s, its last minute lists 12.2 jolts on average with a `floor` of 250 or none, and 6.6 of those are noise. A `floor` of 300 leaves just the other 5.6, one of 500 leaves 5.4, and one of 2,000 leaves 4.4.

Go on recording everything that the sensor gives. A reading below the `floor` still tells the recorder the time, so a quiet road doesn't run into `max_gap`. For the same reason, it can be refused, and a wrong date on it does as much harm as on any other.

A `floor` doesn't replace a `settle`. Without one, each reading of a pothole's ringing that reaches the `floor` is listed, and takes up room.

## Surviving a wrong clock
By default a recorder believes any time that isn't before its newest reading. So one reading that's wrongly dated in the future shuts out readings and queries until that date, and if it's `max_span` ahead, the earlier readings can never be read again. With a `max_gap`, a reading that's more than that after the newest accepted one is refused. Queries have no such limit.

**After any longer pause, even a short dropout of the sensor, every reading is refused until you vouch for one** with `after_stop`. So it isn't enough to vouch at ignition, and vouching for whatever is refused would undo the limit. A vouched reading is still refused if it's before the newest, and is otherwise treated like any other.

A reading's time alone can't tell a dropout from a wrong clock. So use a second, steady clock, which is never set, to note how long it has been since the last accepted reading. **Vouch for a reading that's dated no more than that long, plus `max_gap`, after the last accepted one.** If both clocks are right, no dropout then gets a reading refused, however long it lasts:

```stet
import fleet/jolts { Recorder }

const max_gap = 1m

// What both clocks said at a reading that was accepted.
data Accepted { time: Moment, steady: Duration }

type Truck { recorder: Recorder = Recorder.new(24h, max_gap: max_gap), last: Accepted? = none }

// `steady` is what the steady clock said when the reading was taken, such as the time since boot.
fn Truck.record(edit self, time: Moment, value: i32, steady: Duration) {
  is_vouched = @last is some(last) and time - last.time <= steady - last.steady + max_gap
  @recorder.record(time, value, after_stop: is_vouched)

  // A refused reading doesn't get this far, and mustn't be noted.
  @last = Accepted { time, steady }
}

fn main() {
  var truck = Truck {}
  start = Moment.from_seconds(1_800_000_000)
  truck.record(start, 3400, steady: 0s)

  // The clock is wrong for one reading. It's refused, and the next is accepted as usual.
  truck.record(start + 400 * 24h, 7, steady: 1s) catch why { Console.print("skipped: {why}") }
  truck.record(start + 2s, 250, steady: 2s)

  // The sensor drops out for 61 s, and the steady clock agrees.
  truck.record(start + 63s, 2100, steady: 63s)

  // The truck is parked for eight hours, and this program runs all through the stop.
  truck.record(start + 8h, 900, steady: 8h)

  // This prints 3400, 2100, 900 and 250.
  match truck.recorder.largest(24h, now: start + 8h) {
    :complete(hardest) => for jolt in hardest { Console.print("{jolt.time} {jolt.value}") }
    :incomplete(_) => Console.print("the recorder overflowed, so some jolts may be missing")
  }
}
```

**The parked truck keeps its 3400 only because the program never stopped.** A recorder lives only in memory, and "complete" says nothing of the time before it was made. If the device is switched off with the engine, note when you made the recorder, and tell the office if a span reaches back before that.

### The limits of this rule
If the readings' times get more than `max_gap` ahead of the steady clock, counting from the last accepted reading, they're refused for as long as they stay so far ahead. Waiting doesn't cure that, and it can happen to readings whose times are right:
- **The steady clock stands still while the device sleeps.** A sleep of over `max_gap` then loses the whole trip after it. `Clock.monotonic()` may be such a clock, so use one that counts sleep, such as `unix.Process.read_clock(:since_boot)`, which gives nanoseconds.
- The readings' clock is put right by more than `max_gap` forward, as when it first gets the date after booting.
- A reading is accepted that's dated over `max_gap` too early. The first can be, and so can one after a dropout. A reading that waited in a queue does the same, unless you read the steady clock when it was taken.
- The two clocks drift apart during one long pause. At 50 parts in a million, a minute takes two weeks.

If you learn of one of these some other way, as when the device wakes, vouch for the next reading too, and note its two times as usual.

The recorder still believes its first reading and any that you vouch for, so a wrong date on one of those does the same harm as with no limit. It also believes a jump forward of up to `max_gap`, which shuts out correctly dated readings and queries for that long, and several in a row add up. Nor does the rule help with a clock that's set back, whose readings are refused until it reaches the newest one's time.

## Choosing a capacity
A reading can never qualify again once `top` later ones are at least as large. So every 64 readings that count are sorted and merged into an array of candidates, and the merge squeezes out those that are hopeless or have expired. If more than `capacity` remain, the smallest are lost, and an answer that might have held one of them is `:incomplete`. Such an answer may still be right, since losses are remembered only by sixteenths of `max_span`.

With no `capacity`, a recorder gets 512 for a `top` of up to 20. Above that it gets `top` × 512 / 20, rounded up, which is 538 for 21. That's meant for 100 readings a second, and bumps that ring for about a second.

With n independent random readings in `max_span`, there are about `top * (1 + ln(n / top))` candidates, or 325 for a day at 1,000 readings a second. Real jolts need more, since each reading on the way down is a candidate until the next large jolt. A signal that keeps falling is the worst case, and short spans suffer first.

These are the shares of incomplete answers in 30 hours of simulated road, with a bump every ten seconds or so, and a `max_span` of a day:

| Readings a second | A bump rings for | `top` | `capacity` | `settle` | Last second | Last minute | Last hour |
|-|-|-|-|-|-|-|-|
| 100 | 1 s | 20 | 512, the default | | none | none | none |
| 100 | 3 s | 20 | 512, the default | | 40% | under 1% | none |
| 100 | 3 s | 20 | 1,024 | | none | none | none |
| 100 | 3 s | 20 | 512, the default | 3 s | none | none | none |
| 100 | 1 s | 50 | 1,280, the default | | none | none | none |
| 100 | 1 s | 50 | 512 | | 95% | 11% | none |
| 200 | 1 s | 20 | 512 | | 5% | none | none |
| 1,000 | 1 s | 20 | 512 | | 93% | 2% | none |
| 1,000 | 1 s | 20 | 1,536 | | none | none | none |
| 1,000 | 1 s | 20 | 512, the default | 1 s | none | none | none |
| 10,000 | 1 s | 20 | 512, the default | 1 s | none | none | none |

So a faster sensor or longer ringing has two cures. A larger `capacity` still ranks every reading. A `settle` as long as the ringing takes no more memory, since only peaks take up room, though jolts that keep getting smaller can still overflow it. Try your settings on a day of your own road, and count the incomplete answers.

## Memory and speed
**A recorder takes at most 20 bytes for each unit of `capacity`, plus 3,000 bytes,** whatever its settings, and it's all allocated when the recorder is made. The default one takes 11.6 KB, and a `capacity` of 1,024 takes 22 KB. With no `capacity`, a `top` of 50 takes 26 KB, and 600 takes 251.2 KB. These sizes are for a native program, and leave out the list that `largest` allocates for its answer.

On one x86-64 core with AVX-512, a reading takes 5 to 17 ns on average, or about 2 ns with a `settle` of 1 s, and a query takes up to 0.6 µs. A merge can take time in proportion to the number of candidates, so a falling signal that fills a `capacity` of 131,072 takes 2 µs a reading. To time the defaults, run `stet build bench/main.stet -o tmp/bench && tmp/bench`.

## What's proved, and what's only tested
`stet prove` proves the rules in the next three lists for any readings and any settings, and for both forms of query.

These say what counts:
- By default, every accepted reading counts. With a `settle`, just the peaks do, by [the rule above](#counting-one-pothole-as-one-jolt). A `floor` then leaves out those that are below it, and no others.
- Every peak is a real reading, and grouping never hides a hard hit behind a softer one. For each accepted reading, some peak is at least as large, and isn't `settle` or more before it.
- Any two jolts in one answer, complete or not, are at least `settle` apart.
- Once a jolt counts, a reading that joins it takes no room and causes no loss. The reading that first brings a jolt up to the `floor` can do both.
- A reading below the `floor` is never in an answer, takes no room, causes no loss and gets no answer marked.

These are about answers and room, and a "reading" here is a reading or a peak that counts:
- A complete answer is just the first `top` that sorting every reading in the span gives, or as many of those as fit in `out`. So an answer that an overflow has cost a reading is never marked complete.
- An answer is incomplete only if an overflow lost a reading of its span. If the answer is full, a reading larger than its last must also have been lost, from the span or from the sixteenth of `max_span` before it.
- An incomplete answer still has only real readings from the span, in order and none twice, and is right as far as the first one that was lost.
- A reading is dropped only when it has expired, when `top` later ones are at least as large, or when it's lost to an overflow. It's lost only if the array is full of readings that rank above it and could all still qualify.
- A merge follows every 64th reading and no other, and leaves only candidates that could still qualify. With a `settle`, it waits for the next jolt that counts, and leaves that one for the next batch.
- A recorder gets the `capacity` that you give it, or else the default above, which is never less than `top`.

These are about refusals and safety:
- A reading or a query is refused in just the cases that the table of calls gives, whatever the `settle` or `floor`. A refusal gives the right reason and changes nothing.
- With a `max_gap`, no reading after the first moves the recorder's time on by more than that, unless you vouch for it.
- `record` and `largest_into` never allocate, and `largest_into` leaves the rest of `out` as it was.
- `record`, `largest` and `largest_into` always end, and no index or sum in the package can go out of range.

The proofs have limits:
- "Complete" covers only the readings that this recorder accepted. An answer isn't marked when readings from its span were refused, so keep track of those yourself.
- They compare the code with a plain model that never forgets a reading, and take its definitions on trust. Those are in grouping.stet, order.stet and ledger.stet, which take no room in the built program.
- `Recorder.new` and `largest` allocate, and running out of memory isn't covered.

The rest is only tested, by `stet test --scripts`:
- A recorder with a `max_gap` marks the same answers as one without, given the same accepted readings.
- The three programs above are the files in examples/, and print what they say. The rule for vouching is also tried on generated dropouts and wrong times, and `magnitude` on generated values and both ends of the range.
- The sizes in bytes are checked against the standard library's estimate, `bytes.memory_size`. The rule for memory is tried on every `capacity` up to 5,000, and on generated settings with one of up to 200,001.
- Every figure in the table of capacities is worked out on one seed of the road. At 1,000 readings a second with a `settle` of 1 s, the last day's answers are complete too, and a `floor` of 500 leaves all four spans complete.

The expected number of candidates, the figures for floors and the speeds were worked out or measured by hand, and nothing checks them. AGENTS.md says where each kind of test goes.
