# Reviews

## 2027-01-08, at 9692c59
**No bug found.**

### What I tried
All of it ran in a separate program that added the package with `stet add`, apart from the demo and the benchmark.
- 30,000 random recorders against a model of my own, which groups, sorts and then cuts at the floor. They had a `top` and spare room on both sides of 64, spans from 1 µs to the longest, a `settle` longer than `max_span`, many ties, wrong clocks, and both ends of the ranges of time, value and `floor`. All 1,172,932 complete answers were right, all 42,962 incomplete ones had only real readings in order, and the right readings were refused. An optimized and a development build both passed.
- Twenty equal potholes planted in a day of noise, asked for just before and just as the first expires. Ten million readings with one time. A copy of a recorder, after the original went on.
- README.md's four examples, the demo, the benchmark, the sizes, and its tables of floors and capacities. They agree with it. The default `capacity` also held on eight seeds of the road, and for a `top` of 1, 21, 30, 50, 100 and 600.
- Time against `top`, for 30 hours of noise at 100 readings a second: 0.1 s for 20, 0.6 s for 600, 4 s for 5,000 and 47 s for 50,000.

### For the owner to decide
Each follows the rules as they're written, but could hurt a user. `max_span` is 24 hours.
1. **A reading below the `floor` can still lose the day.** With a `floor` of 500 and no `max_gap`, record 3400 at T and 7 at T + 400 days. A 2000 at T + 1 s is refused, and so is a query at T + 2 s. At T + 400 days, the answer is empty and complete. Should the 7's time be passed over too? This is the open question in NOTES.md. Even with a `max_gap`, a first or a vouched reading that's dated so far ahead shuts out what follows.
2. **An answer is complete even if its span's readings were all refused.** With a `max_gap` of a minute, record 100 at T, let the sensor drop out for 61 s, and then offer 3400 each second for an hour. All 3,600 are refused, and the last hour is empty and complete. A caller who only logs refusals and vouches only at ignition, as README.md suggests, shows the office a quiet road. Should README.md say how to recover from a dropout?
3. **A long run of equal hits is one jolt.** With a `settle` of 1 s and a `floor` of 500, a sensor that clips at 4000 is hit every 0.9 s for a minute, and reads 100 in between. The 67 hits give one jolt, at 59.4 s, since each tie moves the peak on. README.md names two close bumps and a signal that never falls, but not that close bumps chain without limit.
4. **A span with a hard hit can be empty.** In such a recorder, record 3400 at T and 3300 at T + 0.9 s. The last second at T + 1.5 s is empty and complete, since the 3300 counts as ringing.

### What README.md calls proved
One sentence said more than its claim: "A reading that joins a jolt takes no room, and causes no loss." With a `floor`, that holds only if the jolt already counts. With `top: 2`, `capacity: 2`, a `settle` of 1 s and a `floor` of 500, record 900 down to 837, 2 s apart from T, and 300 at T + 128 s. The last 10 s at T + 129 s are complete: 840, 839. A 600 at T + 128.01 s joins the 300's jolt, and the same query is then incomplete: 600 alone. The program is right, as NOTES.md's last rule says, and it's the sentence that needs correcting.
