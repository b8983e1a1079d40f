# Reviews

## 2027-01-08, at 9692c59
**No bug found.**

### What I tried
All of it ran in a separate program that added the package with `stet add`, apart from the demo and the benchmark.
- 30,000 random recorders against a model of my own, which groups, sorts and then cuts at the floor. They had a `top` and spare room on both sides of 64, spans from 1 µs to the longest, a `settle` longer than `max_span`, many ties, wrong clocks, and both ends of the ranges of time, value and `floor`. All 1,172,932 complete answers were right, all 42,962 incomplete ones had only real readings in order, and the right readings were refused. An optimized and a development build both passed.
- Twenty equal potholes planted in a day of noise, asked for just before and just as the first expires. Ten million readings with one time. A copy of a recorder, after the original went on.
- README.md's four examples, the demo, the benchmark, the sizes, and its tables of floors and capacities. They agree with it. The default `capacity` also held on eight seeds of the road, and for a `top` of 1, 21, 30, 50, 100 and 600.
- Time against `top`, for 30 hours of noise at 100 readings a second: 0.1 s for 20, 0.6 s for 600, 4 s for 5,000 and 47 s for 50,000.

### For the owner to decide
Each follows the rules as they're written, but could hurt a user. `max_span` is 24 hours.
1. **A reading below the `floor` can still lose the day.** With a `floor` of 500 and no `max_gap`, record 3400 at T and 7 at T + 400 days. A 2000 at T + 1 s is refused, and so is a query at T + 2 s. At T + 400 days, the answer is empty and complete. Should the 7's time be passed over too? This is the open question in NOTES.md. Even with a `max_gap`, a first or a vouched reading that's dated so far ahead shuts out what follows.
2. **An answer is complete even if its span's readings were all refused.** With a `max_gap` of a minute, record 100 at T, let the sensor drop out for 61 s, and then offer 3400 each second for an hour. All 3,600 are refused, and the last hour is empty and complete. A caller who only logs refusals and vouches only at ignition, as README.md suggests, shows the office a quiet road. Should README.md say how to recover from a dropout?
3. **A long run of equal hits is one jolt.** With a `settle` of 1 s and a `floor` of 500, a sensor that clips at 4000 is hit every 0.9 s for a minute, and reads 100 in between. The 67 hits give one jolt, at 59.4 s, since each tie moves the peak on. README.md names two close bumps and a signal that never falls, but not that close bumps chain without limit.
4. **A span with a hard hit can be empty.** In such a recorder, record 3400 at T and 3300 at T + 0.9 s. The last second at T + 1.5 s is empty and complete, since the 3300 counts as ringing.

### What README.md calls proved
One sentence said more than its claim: "A reading that joins a jolt takes no room, and causes no loss." With a `floor`, that holds only if the jolt already counts. With `top: 2`, `capacity: 2`, a `settle` of 1 s and a `floor` of 500, record 900 down to 837, 2 s apart from T, and 300 at T + 128 s. The last 10 s at T + 129 s are complete: 840, 839. A 600 at T + 128.01 s joins the 300's jolt, and the same query is then incomplete: 600 alone. The program is right, as NOTES.md's last rule says, and it's the sentence that needs correcting.

## 2027-01-08, a second review, at 9acc328
**No bug found.** One figure in README.md is slightly off (point 10).

### What I tried
I looked where the first review hadn't: which answers get marked, other builds, other roads, real memory, and the other gaps that README.md names.
- 2,500 cramped recorders against a Python model, written from NOTES.md, that also works out what each overflow loses. They had falling signals, spans that begin on a lost reading, a `max_span` that 16 doesn't divide, times on both sides of 1970, and `largest_into` writing to the middle of a list. All 129,819 answers had just the expected readings, including the 9,784 incomplete ones, and each was marked or not as rule 2 requires. All 70,781 refusals were right.
- The same calls in a release, with `--no-avx512`, `--min` and `--dev`, and as JavaScript and Wasm. All printed the same bytes. It builds for 64-bit ARM and RISC-V, but I didn't run those.
- Real memory, from 40,000 full recorders in one process: 10.5 KB each at the default `capacity`.
- Eight kinds of road for 30 hours, with and without a `settle` and a `floor` (point 5).
- Times for a day at 100 readings a second, for five shapes of signal, a `top` of up to 5,000 and a `capacity` of up to 8.7 million. The slowest took 14 s, or 1.6 µs a reading, which agrees with README.md. It was a falling signal, with a `max_span` of 10 minutes and a `capacity` of 131,072.

### For the owner to decide
These go on from the first review's four. `max_span` is 24 hours.

5. **The defaults don't suit every road at 100 readings a second.** README.md opens by saying that they give the last second, with no condition on the road. Take a day of the road in test/full_day.stet, and ask each second for the last second. If its bumps ring three times as long (a `fade` of 60), 35% of the answers are incomplete, and at five times, 79%. A `capacity` of 1,024 leaves none. If instead the bumps shrink steadily to a quarter through the day, it's 13%. Every answer that lacked a reading was marked. Should the opening say that this depends on the road?
6. **One long fade can push out every real pothole.** With a `settle` of 1 s and a `floor` of 500, record twenty 3000s a minute apart, and then 8000 down to 5001, 10 ms apart, as from a sensor that's slow to recover. The last hour is complete: 8000, 7900 and so on to 6100, a second apart, and none of the potholes. README.md says that long ringing counts again, but not that it can fill the list.
7. **A clock that's set back loses hard hits, even with a `max_gap`.** With one of a minute, record 100 at T, and 100 wrongly dated T + 59 s. A 9000 at T + 30 s is refused, vouched for or not. After a 100 at T + 60 s, the last minute, with a `floor` of 500, is empty and complete. Should README.md advise taking times from a clock that never steps back?
8. **The hardest hit is passed over if it's downward.** With a `settle` of 1 s and a `floor` of 500, record −9000 at T and 600 at T + 50 ms. The last minute is 600 alone, and complete. Only a cell in README.md's table of calls says to pass a magnitude, and no example does it.
9. **A restart loses the day, and the answer is complete.** A caller can't save a recorder: a record that holds one and says `is Bytes` doesn't compile. A new recorder then answers for the last 24 hours as if the road had been quiet. README.md's parked truck assumes that the program stays running. Should a recorder be savable, or README.md say that it isn't?
10. **A very small recorder takes a little more than README.md says.** `Recorder.new(24h, capacity: 21)` is 3,392 bytes by `bytes.memory_size`. README.md's rule allows 3,076 at most, even with the array's 64 spare slots rounded up by a quarter too. Of the capacities below 20,000, only 1 and 21 to 36 are over.
