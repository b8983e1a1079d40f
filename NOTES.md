# Notes

## Open questions
None.

## Rules that must always hold
With a `settle`, rules 1 to 4 hold with jolts in place of readings, and a jolt has its peak's value and time. With a `floor`, rules 1 to 4 and 13, and the answer in rule 10, cover just the readings or jolts that count.

1. An answer that's marked complete is just what I'd get by sorting every reading in the span: largest first, and the newer of two equal ones first.
2. If an overflow cost my answer a reading, the answer is marked incomplete. If no overflow lost a reading of my span, it's marked complete. So is a full answer, if nothing larger than its last reading was lost from its span, or from the sixteenth of `max_span` before it.
3. A reading is dropped only when it has expired, when enough later ones are at least as large, or when the array is still too full after all of those have gone.
4. Even an incomplete answer has only real readings from my span, in order, and none of them twice.
5. A recorder never takes more memory than it did when it was made, or than README.md says, whatever its `capacity`.
6. A reading out of order, a reading that's too far ahead, or a span that can't be answered, is refused with the right reason, and changes nothing. Nothing else is refused.
7. With a `max_gap`, a reading dated more than that after the newest accepted one is refused unless I vouch for it, and every later answer is what it would have been had I never offered it. A first reading may have any time, and queries have no such limit.
8. Vouching excuses one reading from `max_gap`, and from nothing else.
9. Answers depend only on `max_span`, `top`, `capacity`, `settle`, `floor` and the accepted readings. Neither `max_gap` nor vouching changes them.
10. With a `settle`, each accepted reading belongs to just one jolt. One that's less than `settle` after the latest jolt's peak joins that jolt, and becomes its peak if it's at least as large. Any other starts a new jolt. A complete answer is just what I'd get by grouping every accepted reading that way, and sorting the peaks that are in the span, with the latest jolt's peak so far among them.
11. Any two jolts in one answer, complete or not, are at least `settle` apart.
12. A `settle` never changes which readings or queries are refused, or why. Refusals go by the newest accepted reading, whether or not it's a peak.
13. Only jolts take up `capacity`, and one jolt beats another once at most. Setting aside a reading that isn't a peak is no loss, and never gets an answer marked.
14. With a `floor`, a reading counts if it's at least that large, compared with its sign, and a jolt counts if its peak does. A complete answer is just what I'd get by sorting every reading in the span, or with a `settle` every peak, and leaving out those below the `floor`. No answer has one of those, and a span with nothing else has an empty answer, which is complete.
15. A reading below the `floor` takes up no `capacity`, never crowds out one that counts, and never gets an answer marked.
16. A `floor` never changes which readings or queries are refused, or why. A reading below it is accepted like any other, and becomes the newest, so a quiet road isn't a gap.
17. If I vouch as README.md shows, and both clocks are right, no dropout gets a reading refused, however long it lasts.

## Other rules
- With no `capacity`, a recorder gets 512 for a `top` of up to 20, and `top` × 512 / 20, rounded up, above that.
- Vouching for a reading that doesn't need it does no harm, and isn't saved for a later one. Nor is it saved if the reading is refused.
- A query that's both too early and out of range is refused as too early.
- Asking a question never changes a later answer.
- Readings are dropped only when a full batch is merged, so a hopeless or expired one may stay in memory until then. It's never in an answer.
- With a `settle`, a batch of 64 jolts is merged when the next jolt starts, since its last peak could rise until then. What has expired goes by the time of the reading that starts the new jolt. That jolt belongs to the next batch, so in this merge it takes no room and beats nothing.
- With a `floor`, a batch is 64 readings or jolts that count, and a reading below it never sets off a merge. So with a `settle` too, a full batch waits for the next jolt's first reading that reaches the `floor`, and what has expired goes by that reading's time.
