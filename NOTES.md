# Notes

## Open questions
- **Can a span end in the past?** Taken as no: a span reaches back from the present. SPEC.md's rule drops a reading once twenty later ones are as large, and a span that ended before those twenty would still need it. A query that ends before the newest reading is refused.
- **How fast is the sensor?** SPEC.md doesn't say. The default `capacity` of 512 suits twenty jolts at 100 readings a second, and 1,000 a second needs about three times that (README.md has a table). The default doesn't follow `top` either, so a `top` over 512 panics unless `capacity` is given too. The alternatives are a larger default, or none.
- **Which readings go when the array overflows?** SPEC.md doesn't say. The smallest go, and the older of two equal ones first, since the office cares most about the hardest jolts. So while large old readings fill the array, short spans are incomplete. Losing the oldest instead would protect short spans, at the cost of the day's hardest jolts.
- **What if the clock is set back?** A reading or a query dated before the newest reading is refused. So one reading that's wrongly dated in the future shuts out all readings and queries until that date, and if it's `max_span` ahead, the earlier readings can never be read again. The package can't tell that from a long stop, and the caller has to start a new recorder. The alternative is a limit on the gap between readings, which would also refuse a truck that had been parked for longer.
- **May a right answer be marked incomplete?** Taken as yes, within rule 2, since SPEC.md says "could have affected" and a fixed memory can't list every loss. Finer slices than sixteenths would make it rarer, and take more memory.

## Rules that must always hold
1. An answer that's marked complete is just what I'd get by sorting every reading in the span: largest first, and the newer of two equal ones first.
2. If an overflow cost my answer a reading, the answer is marked incomplete. If no overflow lost a reading of my span, it's marked complete. So is a full answer, if nothing larger than its last reading was lost from its span, or from the sixteenth of `max_span` before it.
3. A reading is dropped only when it has expired, when enough later ones are at least as large, or when the array is still too full after all of those have gone.
4. Even an incomplete answer has only real readings from my span, in order, and none of them twice.
5. A recorder never takes more memory than it did when it was made.
6. A reading out of order, or a span that can't be answered, is refused and changes nothing. Nothing else is refused.

## Other rules
- A query that's both too early and out of range is refused as too early.
- Asking a question never changes a later answer.
- Readings are dropped only when a full batch is merged, so a hopeless or expired one may stay in memory until then. It's never in an answer.
