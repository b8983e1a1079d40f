# jolts
A Stet package that finds the largest readings in any recent span, in a small and fixed amount of memory. With the defaults, under 12 KB gives a truck's twenty largest readings. With [a `settle`](#counting-one-pothole-as-one-jolt), it gives the twenty hardest jolts, counting each pothole once, and [a `floor`](#leaving-out-the-roads-noise) leaves out the road's noise.

**Whether the defaults have enough room depends on the road.** On a simulated one whose bumps ring for a second, at 100 readings a second, they cover the last second, the last day, or any span in between. If its bumps ring three times as long, 40% of the answers for the last second are marked incomplete. Such a road, or a faster sensor, needs a `settle` or [a larger capacity](#choosing-a-capacity). A larger `top` gets more room by itself.

**A recorder lives only in memory,** and can't be saved, so a restart loses all of its readings. A new one says that the last day is empty and complete, since "complete" says nothing of the time before it was made.

Add it with `stet add DIR fleet/jolts`, where DIR is this folder.

```stet
import fleet/jolts { Recorder }

fn main() {
  // On this truck, a pothole rings for up to a second, and anything below 500 is the road's noise.
  var recorder = Recorder.new(24h, settle: 1s, floor: 500)
  start = Moment.from_seconds(1_800_000_000)

  // This stands in for a sensor that gives magnitudes, 100 times a second. For half an hour, each
  // minute brings a harder pothole, which dies away into the noise.
  for minute in 0..30 {
    for tick in 0..6000 {
      value = max(2000 + 100 * minute - 60 * tick, 150)
      recorder.record(start + minute * 1m + tick * 10ms, i32(value))
    }
  }

  // This prints the twenty hardest potholes, once each: 4900, 4800 and so on, down to 3000.
  match recorder.largest(24h, now: start + 30m) {
    :complete(hardest) => for jolt in hardest { Console.print("{jolt.time} {jolt.value}") }
    :incomplete(_) => Console.print("the recorder overflowed, so some jolts may be missing")
  }
}
```

demo/main.stet is a longer example: `stet build demo/main.stet -o tmp/demo && tmp/demo`.

| Call | What it does |
|-|-|
| `Recorder.new(max_span, top: 20, capacity: none, max_gap: none, settle: none, floor: none)` | Makes a recorder for the `top` largest readings in spans of up to `max_span`, with room for `capacity` candidates, or [a default that suits `top`](#choosing-a-capacity). `max_gap` is the longest that it should expect between readings. `settle` is how long a jolt rings after its peak. `floor` is the smallest value that's worth reporting. It panics unless `max_span` and any `max_gap` or `settle` are positive, and any `capacity` is at least `top`. |
| `record(time, value, after_stop: false)` | Adds a reading. It fails with `:before_newest_reading` if `time` is before the newest reading's, and with `:too_far_ahead` if it's more than `max_gap` after it, unless you vouch for it with `after_stop`. Of two with the same time, the one added later is the newer. A value is an i32 and is compared with its sign, so [pass a magnitude](#a-sensor-that-swings-both-ways) if both directions count. One that's below the `floor` isn't kept, which is no error. |
| `largest(span, now)` | Returns up to `top` readings that are less than `span` old at `now`: largest first, and the newer of two equal ones first. With a `settle`, only the peaks of jolts count, and with a `floor`, only those that reach it. It fails if `span` is negative or over `max_span`, or if `now` is before the newest reading. |
| `largest_into(edit out, span, now)` | The same with no allocation. It writes as many of them as fit in `out`, and returns their number. |

## A sensor that swings both ways
**Values are compared with their sign,** so a downward hit of −9000 ranks below a rebound of 600, and a `floor` of 500 passes over it. If both directions count, record each value's magnitude:

```stet
import fleet/jolts { Recorder }

// The most negative i32 has no positive twin, so it becomes the largest positive one.
fn magnitude(value: i32) -> i32 { i32.of(value.abs()) else i32.max_value() }

fn main() {
  var recorder = Recorder.new(24h, settle: 1s, floor: 500)
  start = Moment.from_seconds(1_800_000_000)

  // A hard hit downward, its rebound, some noise, and the most negative value that there is.
  sensor: [(Duration, i32)] = [(0s, -9000), (50ms, 600), (2s, -499), (5s, -2_147_483_648)]
  for (after, value) in sensor { recorder.record(start + after, magnitude(value)) }

  // This prints 2147483647 and then 9000. Without `magnitude`, it would print 600 alone.
  match recorder.largest(1m, now: start + 6s) {
    :complete(hardest) => for jolt in hardest { Console.print("{jolt.time} {jolt.value}") }
    :incomplete(_) => Console.print("the recorder overflowed, so some jolts may be missing")
  }
}
```

An answer then doesn't say which way a hit went. If the sensor doesn't read 0 at rest, as with gravity, subtract that first. The other examples here take their values to be magnitudes already.

## Counting one pothole as one jolt
A pothole rings for a while. By default every reading counts, so one pothole can fill the whole answer. With a `settle`, readings are grouped into jolts, and an answer gives each jolt once, as its peak's value and time:

```stet
import fleet/jolts { Recorder }

fn main() {
  var recorder = Recorder.new(24h, settle: 1s)
  start = Moment.from_seconds(1_800_000_000)

  // One pothole peaks at 3400 and dies away. Five seconds later, there's another.
  recorder.record(start, 900)
  recorder.record(start + 10ms, 3400)
  recorder.record(start + 20ms, 2800)
  recorder.record(start + 500ms, 1500)
  recorder.record(start + 5s, 2100)
  recorder.record(start + 5010ms, 1900)

  // This prints 3400 and then 2100. With no settle, it would print all six.
  match recorder.largest(1m, now: start + 6s) {
    :complete(hardest) => for jolt in hardest { Console.print("{jolt.time} {jolt.value}") }
    :incomplete(_) => Console.print("the recorder overflowed, so some jolts may be missing")
  }
}
```

- The first reading starts a jolt, and is its peak.
- A reading less than `settle` after the latest jolt's peak joins that jolt. If it's at least as large as the peak, it becomes the peak, and `settle` runs from it.
- A reading `settle` or more after that peak starts a new jolt, whatever its size.

A jolt is in a span only if its peak is, so a span that holds only ringing has an empty answer. The latest jolt counts at once, with its peak so far. A query never ends it, so a later answer may show the same jolt with a later peak. Refusals still go by the newest accepted reading, whether or not it's a peak, and a vouched reading is grouped like any other.

### Choosing a settle
Look at the readings from your hardest pothole, and time how long they take to sink from the peak into the road's noise. Choose a little more than that, and less than the time between two bumps that you want listed apart. It depends on the truck and the sensor's mounting, and not on the readings a second. For the simulated road below whose bumps ring for about a second, 1 s is enough. If answers often have a smaller jolt just over `settle` after a large one, it's too short.

The rule goes only by time and size, so it has limits:
- Two bumps closer than `settle` can count as one, with the larger peak. At 90 km/h, 1 s is 25 m of road.
- Ringing that outlasts `settle` counts again, as a smaller jolt.
- A signal that never falls stays one jolt, for as long as its readings are less than `settle` apart. A stuck sensor gives one jolt, dated at its newest reading.
- A quiet road's noise makes small jolts, which fill the places that real bumps leave. A `floor` leaves them out.

## Leaving out the road's noise
By default no reading is too small to be listed, so a quiet road fills an answer with noise. With a `floor`, readings below it are passed over:

```stet
import fleet/jolts { Recorder }

fn main() {
  var recorder = Recorder.new(24h, settle: 1s, floor: 500)
  start = Moment.from_seconds(1_800_000_000)

  // A pothole's ringing dips below the floor and comes back. Then there's noise, and a small bump.
  recorder.record(start, 3400)
  recorder.record(start + 400ms, 200)
  recorder.record(start + 800ms, 900)
  recorder.record(start + 2s, 480)
  recorder.record(start + 4s, 500)

  // This prints 3400 and then 500. With no floor, it would print the 480 too.
  match recorder.largest(1m, now: start + 5s) {
    :complete(hardest) => for jolt in hardest { Console.print("{jolt.time} {jolt.value}") }
    :incomplete(_) => Console.print("the recorder overflowed, so some jolts may be missing")
  }
}
```

- A reading that equals the `floor` counts. Any i32 can be the `floor`, and it's compared with its sign.
- A reading below it is never in an answer, takes up no `capacity`, and never gets an answer marked. A span with nothing else has an empty answer, which is complete. The readings that count can still [overflow](#overflow).
- With a `settle`, a jolt counts if its peak reaches the `floor`. Ringing that dips below it and comes back within `settle` of the peak is still one jolt.

Go on recording everything that the sensor gives. A reading below the `floor` still tells the recorder the time, so a quiet road doesn't run into `max_gap`. For the same reason, it's refused like any other if it's out of order or too far ahead.

### Choosing a floor
**What's below the `floor` can't be had back later.** It's never stored, and a recorder's `floor` can't be changed. You can always cut a list further, so if in doubt, choose a lower one.

Record some idling and smooth road with no `floor`, and look at the largest reading. Choose a little more than that, and no more than the smallest bump that you'd ever want listed. Go by the noise's largest readings and not its average, since the largest are the ones that get listed. If a parked truck still lists jolts, it's too low.

The [simulated road below](#choosing-a-capacity) has noise from 0 to 299. At 1,000 readings a second, with bumps that ring for a second and a `settle` of 1 s, the last minute lists this many jolts on average:

| `floor` | Jolts | Of those, noise |
|-|-|-|
| none, or 250 | 12.2 | 6.6 |
| 300 | 5.6 | none |
| 500 | 5.4 | none |
| 2,000 | 4.4 | none |

A `floor` doesn't replace a `settle`. Without one, each reading of a pothole's ringing that reaches the `floor` is listed, and takes up room.

## Surviving a wrong clock
By default a recorder believes any time that isn't before its newest reading. So one reading that's wrongly dated in the future shuts out readings and queries until that date, and if it's `max_span` ahead, the earlier readings can never be read again. To ride that out, set a `max_gap`.

The gap is measured from the newest reading that was accepted, and a gap of exactly `max_gap` is allowed. **After any longer pause, even a short dropout of the sensor, every reading is refused until you vouch for one** with `after_stop`. So it isn't enough to vouch at ignition, and vouching for whatever is refused would undo the limit.

A reading's time alone can't tell a dropout from a wrong clock. So use a second, steady clock, which is never set, to note how long it has been since the last accepted reading. **Vouch for a reading that's dated no more than that long, plus `max_gap`, after the last accepted one.** If both clocks are right, no dropout then gets a reading refused, however long it lasts:

```stet
import fleet/jolts { Recorder }

const max_gap = 1m

// What both clocks said at a reading that was accepted.
data Accepted { time: Moment, steady: Duration }

type Truck { recorder: Recorder = Recorder.new(24h, max_gap: max_gap), last: Accepted? = none }

// `steady` is what the steady clock said when the reading was taken, such as the time since boot.
fn Truck.record(edit self, time: Moment, value: i32, steady: Duration) {
  is_vouched = @last is some(last) and time - last.time <= steady - last.steady + max_gap
  @recorder.record(time, value, after_stop: is_vouched)

  // A refused reading doesn't get this far, and mustn't be noted.
  @last = Accepted { time, steady }
}

fn main() {
  var truck = Truck {}
  start = Moment.from_seconds(1_800_000_000)
  truck.record(start, 3400, steady: 0s)

  // The clock is wrong for one reading. It's refused, and the next is accepted as usual.
  truck.record(start + 400 * 24h, 7, steady: 1s) catch why { Console.print("skipped: {why}") }
  truck.record(start + 2s, 250, steady: 2s)

  // The sensor drops out for 61 s, and the steady clock agrees.
  truck.record(start + 63s, 2100, steady: 63s)

  // The truck is parked for eight hours, and this program runs all through the stop.
  truck.record(start + 8h, 900, steady: 8h)

  // This prints 3400, 2100, 900 and 250.
  match truck.recorder.largest(24h, now: start + 8h) {
    :complete(hardest) => for jolt in hardest { Console.print("{jolt.time} {jolt.value}") }
    :incomplete(_) => Console.print("the recorder overflowed, so some jolts may be missing")
  }
}
```

**The parked truck keeps its 3400 only because the program never stopped.** A recorder lives only in memory, and "complete" says nothing of the time before it was made. If the device is switched off with the engine, the next trip's recorder starts by saying that the last 24 hours are empty and complete. So note when you made it, and tell the office if a span reaches back before that.

A vouched reading is still refused if it's before the newest, and it doesn't clear the earlier ones. Queries change nothing, so `max_gap` doesn't apply to them.

### The limits of this rule
If the readings' times get more than `max_gap` ahead of the steady clock, counting from the last accepted reading, they're refused for as long as they stay so far ahead. Waiting doesn't cure that, and it can happen to readings whose times are right:
- **The steady clock stands still while the device sleeps.** A sleep of over `max_gap` then looks like a wrong clock, and loses the whole trip after it. `Clock.monotonic()` may be such a clock. Use one that counts sleep, such as `unix.Process.read_clock(:since_boot)`, which gives nanoseconds.
- The readings' clock is put right by more than `max_gap` forward, as when it first gets the date after booting.
- A reading is accepted that's dated over `max_gap` too early. The first can be, and so can one after a dropout. A reading that waited in a queue does the same, unless you read the steady clock when it was taken.
- The two clocks drift apart during one long pause. At 50 parts in a million, a minute takes two weeks.

If you learn of one of these some other way, as when the device wakes, vouch for the next reading too, and note its two times as usual.

The recorder doesn't guess which times are wrong. It still believes these, and one that's wrongly dated in the future does the same harm as with no limit:
- Its first reading, whatever its time.
- A reading that you vouch for. By the rule above, that's at most `max_gap` ahead of the steady clock.
- A jump forward of up to `max_gap`, which shuts out correctly dated readings and queries for that long. Several in a row add up.

Nor does the rule help with a clock that's set back, whose readings are refused until it reaches the newest one's time.

## How it works
A reading can never qualify again once `top` later ones are at least as large. Every 64 readings are sorted and merged into an array of candidates. The merge counts how many newer readings have beaten each one, and squeezes out those that are hopeless or have expired.

With a `settle`, this section and the next hold with jolts in place of readings. Only a jolt's peak is kept, and setting its other readings aside is no loss. A batch of 64 jolts is merged just before the next jolt starts, once its last peak can't rise any more. With a `floor`, they hold for the readings or jolts that count, and the others never enter a batch.

## Overflow
If more than `capacity` candidates remain after a merge, the smallest are lost. An answer that might have held one of them is `:incomplete`. It still has real readings from the span, in order, and is right as far as the first one that was lost. A span that lost nothing stays `:complete`.

An answer that's marked may still be right, since losses are remembered by sixteenths of `max_span`. If a span lost only readings that were too small to matter, a larger loss in the sixteenth before it can still get it marked.

## Choosing a capacity
With no `capacity`, a recorder gets 512 for a `top` of up to 20. Above that it gets `top` × 512 / 20, rounded up: 538 for 21, and 1,280 for 50. That's meant for a sensor that gives 100 readings a second, and bumps that ring for about a second. Use the table below for a faster sensor or longer ringing. A `capacity` that you give is used as it is.

With n independent random readings in `max_span`, there are about `top * (1 + ln(n / top))` candidates. That's 325 for a day at 1,000 readings a second. Real jolts need more, since they die away, and each reading on the way down is a candidate until the next large jolt. A signal that keeps falling is the worst case.

Short spans suffer first when there's too little room. These are the shares of incomplete answers in 30 hours of simulated road, with a `max_span` of a day, and a bump every ten seconds or so that rings as it dies away.

| Readings a second | A bump rings for | `top` | `capacity` | `settle` | Last second | Last minute | Last hour |
|-|-|-|-|-|-|-|-|
| 100 | 1 s | 20 | 512, the default | | none | none | none |
| 100 | 3 s | 20 | 512, the default | | 40% | under 1% | none |
| 100 | 3 s | 20 | 1,024 | | none | none | none |
| 100 | 3 s | 20 | 512, the default | 3 s | none | none | none |
| 100 | 1 s | 50 | 1,280, the default | | none | none | none |
| 100 | 1 s | 50 | 512 | | 95% | 11% | none |
| 200 | 1 s | 20 | 512 | | 5% | none | none |
| 1,000 | 1 s | 20 | 512 | | 93% | 2% | none |
| 1,000 | 1 s | 20 | 1,536 | | none | none | none |
| 1,000 | 1 s | 20 | 512, the default | 1 s | none | none | none |
| 10,000 | 1 s | 20 | 512, the default | 1 s | none | none | none |

The longer a bump rings, the more room it takes. So the defaults don't suit the road that rings for 3 s, and there are two cures. A `capacity` of 1,024 takes 22 KB, and still ranks every reading. A `settle` as long as the ringing takes no more memory, and lists jolts instead. Try your settings on a day of your own road, and count the incomplete answers.

With a `settle`, only jolts take up room, and their peaks are at least `settle` apart however fast the sensor is. So at 1 s a day has at most 86,400 of them, and on this road a fast sensor needs no more than the default. Jolts that keep getting smaller can still overflow it.

## Memory and speed
**A recorder takes at most 20 bytes for each unit of `capacity`, plus 3,000 bytes,** whatever its settings. A candidate is 16 bytes, and the rule leaves room for the allocator's rounding, so most recorders take less. The default one takes 11.6 KB. With no `capacity`, a `top` of 50 takes 26 KB, and 600 takes 251.2 KB.

It's all allocated when the recorder is made. These sizes are for a native program, and leave out the list that `largest` allocates for its answer.

For a day at 1,000 readings a second, on one x86-64 core with AVX-512, a reading of noise takes 9 ns on average, and a query 0.2 µs. Flat, rising and falling signals take 5 to 17 ns a reading, and up to 0.6 µs a query. With a `settle` of 1 s, a reading takes about 2 ns. A merge can take time in proportion to the number of candidates, so a falling signal that fills a `capacity` of 131,072 takes 2 µs a reading. To time the defaults: `stet build bench/main.stet -o tmp/bench && tmp/bench`.

## What's proved, and what's tested
These rules are proved for any readings and any settings, and for both forms of query.

What counts:
- By default, every accepted reading counts. With a `settle`, just the peaks count, grouped by [the rule above](#counting-one-pothole-as-one-jolt). A `floor` then leaves out those that are below it, and no others.
- Every peak is a real reading. Grouping never hides a hard hit behind a softer one: for each accepted reading, some peak is at least as large, and isn't `settle` or more before it.
- Any two jolts in one answer, complete or not, are at least `settle` apart.
- Once a jolt counts, a reading that joins it takes no room and causes no loss. The reading that first brings a jolt up to the `floor` can do both.
- A reading below the `floor` is never in an answer, takes no room, causes no loss and gets no answer marked. Only its time is noted, so [a wrong clock](#surviving-a-wrong-clock) can still do harm.

Answers and room, where a "reading" is a reading or a peak that counts:
- A complete answer is just the first `top` that sorting every reading in the span gives, or as many of those as fit in `out`. The largest comes first, and the newer of two equal ones. So an answer that an overflow has cost a reading is never marked complete.
- An answer is incomplete only if an overflow lost a reading of its span. If the answer is full, a reading larger than its last must also have been lost, from the span or from the sixteenth of `max_span` before it.
- An incomplete answer still has only real readings from the span, in order and none twice, and is right as far as the first one that was lost.
- A reading is dropped only when it has expired, when `top` later ones are at least as large, or when it's lost to an overflow. It's lost only if the array is full of readings that rank above it and could all still qualify.
- A merge follows every 64th reading and no other, and leaves only candidates that could still qualify. With a `settle`, it waits for the next jolt that counts, and leaves that one for the next batch.
- A recorder gets the `capacity` that you give it, or else the default above, which is never less than `top`.

Refusals and safety:
- A reading or a query is refused in just the cases that the table of calls gives, whatever the `settle` or `floor`. A refusal gives the right reason and changes nothing, so it can't affect a later answer.
- With a `max_gap`, no reading after the first moves the recorder's time on by more than that, unless you vouch for it.
- `record` and `largest_into` never allocate, and `largest_into` leaves the rest of `out` as it was.
- `record`, `largest` and `largest_into` always end, and no index or sum in the package can go out of range.

Where the proofs stop:
- "Complete" covers only the readings that this recorder accepted. An answer isn't marked when readings from its span were refused, or came before the recorder was made, so keep track of both yourself.
- The proofs compare the code with a plain model that never forgets a reading, and takes no room in the built program. They take on trust its definitions, such as "jolt", "sorted", "beaten" and "lost", which are in grouping.stet, order.stet and ledger.stet.
- `Recorder.new` panics on a bad `max_span`, `capacity`, `max_gap` or `settle`, as the table says, and on a `top` that isn't from 1 to 2^31. It and `largest` allocate, and running out of memory isn't covered.

Only tested:
- That `max_gap` and vouching don't change which answers are marked: a recorder with a limit answers just as one without does, given the same accepted readings.
- [The rule for vouching](#surviving-a-wrong-clock), as it's shown here, on generated dropouts and wrong times. It's in examples/vouching.stet.
- [Recording magnitudes](#a-sensor-that-swings-both-ways), as it's shown here, on generated values and both ends of the range. It's in examples/magnitudes.stet.
- The sizes in bytes, by the standard library's estimate, `bytes.memory_size`. The rule for memory is tried on every `capacity` up to 5,000, and on generated settings with one of up to 200,001.
- Through 30 hours of simulated road, the answer for each second is complete, with the default `capacity` and a `top` of 20 or 50 at 100 readings a second, and with a `capacity` of 1,536 at 1,000. With a `settle` of 1 s and the default `capacity` at 1,000, so are the answers each second for the last second, minute, hour and day, with no `floor` and with one of 500. On all of those roads, a bump rings for a second.
- Every figure in the table of capacities, on one seed of the road, by test/full_day.sh.

The expected number of candidates, the table of floors and the speeds were worked out or measured by hand. Nothing checks them.
