# Notes

## Open questions
- **Can a span end in the past?** Taken as no: a span reaches back from the present. SPEC.md's rule drops a reading once twenty later ones are as large, and a span that ended before those twenty would still need it. A query that ends before the newest reading is refused.
- **Which readings go when the array overflows?** SPEC.md doesn't say. The smallest go, and the older of two equal ones first, since the office cares most about the hardest jolts.
- **What if the clock is set back?** A reading dated before the newest one is refused. So one reading that's wrongly dated far in the future expires the others and shuts out the ones that follow. The package can't tell that from a long stop, and the caller has to start a new recorder.

## Rules that must always hold
1. An answer that's marked complete is just what I'd get by sorting every reading in the span: largest first, and the newer of two equal ones first.
2. If an overflow cost my answer a reading, the answer is marked incomplete. If no overflow lost a reading of my span, it's marked complete.
3. A reading is dropped only when it has expired, when enough later ones are at least as large, or when the array is still too full after all of those have gone.
4. Even an incomplete answer has only real readings from my span, in order, and none of them twice.
5. A recorder never takes more memory than it did when it was made.
6. A reading out of order, or a span that can't be answered, is refused and changes nothing. Nothing else is refused.

## Other rules
- Asking a question never changes a later answer.
- Readings are dropped only when a full batch is merged, so a hopeless or expired one may stay in memory until then. It's never in an answer.
