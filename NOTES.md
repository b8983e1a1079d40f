# Notes

## Open questions
None.

## Rules that must always hold
1. An answer that's marked complete is just what I'd get by sorting every reading in the span: largest first, and the newer of two equal ones first.
2. If an overflow cost my answer a reading, the answer is marked incomplete. If no overflow lost a reading of my span, it's marked complete. So is a full answer, if nothing larger than its last reading was lost from its span, or from the sixteenth of `max_span` before it.
3. A reading is dropped only when it has expired, when enough later ones are at least as large, or when the array is still too full after all of those have gone.
4. Even an incomplete answer has only real readings from my span, in order, and none of them twice.
5. A recorder never takes more memory than it did when it was made.
6. A reading out of order, a reading that's too far ahead, or a span that can't be answered, is refused with the right reason, and changes nothing. Nothing else is refused.
7. With a `max_gap`, a reading dated more than that after the newest accepted one is refused unless I vouch for it, and every later answer is what it would have been had I never offered it. A first reading may have any time, and queries have no such limit.
8. Vouching excuses one reading from `max_gap`, and from nothing else.
9. Answers depend only on `max_span`, `top`, `capacity` and the accepted readings. Neither `max_gap` nor vouching changes them.

## Other rules
- With no `capacity`, a recorder gets 512 for a `top` of up to 20, and `top` × 512 / 20, rounded up, above that.
- Vouching for a reading that doesn't need it does no harm, and isn't saved for a later one. Nor is it saved if the reading is refused.
- A query that's both too early and out of range is refused as too early.
- Asking a question never changes a later answer.
- Readings are dropped only when a full batch is merged, so a hopeless or expired one may stay in memory until then. It's never in an answer.
