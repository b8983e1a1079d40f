# Notes

## Open questions
None.

## Rules that must always hold
1. **What counts.** By default, every accepted reading counts. With a `settle`, each belongs to just one jolt, and only a jolt's peak counts, with its own value and time. A reading that's less than `settle` after the latest jolt's peak joins that jolt, and becomes its peak if it's at least as large. Any other starts a new jolt. The latest jolt counts with its peak so far. A `floor` then leaves out whatever is below it, compared with its sign. In rules 2 to 5, a "reading" is one that counts.
2. **A complete answer** is just what I'd get by sorting every reading in the span: largest first, and the newer of two equal ones first. If the span has none, the answer is empty and complete.
3. **Marks.** If an overflow cost my answer a reading, the answer is marked incomplete. If no overflow lost a reading of my span, it's marked complete. So is a full answer, if nothing larger than its last reading was lost from its span, or from the sixteenth of `max_span` before it.
4. **Any answer,** even an incomplete one, has only real readings from my span, in order, and none of them twice. With a `settle`, any two of them are at least that far apart.
5. **Dropping.** A reading is dropped only when it has expired, when enough later ones are at least as large, or when the array is still too full after all of those have gone. One jolt beats another once at most.
6. **Room.** Only what counts takes up `capacity`. Any other reading never crowds out one that counts, and setting it aside is no loss, so it never gets an answer marked.
7. **Memory.** A recorder never takes more memory than it did when it was made, or than README.md says, whatever its `capacity`.
8. **Refusals** go by the newest accepted reading, even if it isn't a peak or is below the `floor`, so a quiet road isn't a gap. Each gives the right reason and changes nothing, so every later answer is what it would have been without it. Just these are refused, whatever the `settle` or `floor`:
   - A reading or a query that's before the newest reading.
   - A span that's negative, or over `max_span`.
   - With a `max_gap`, a reading that's more than that after the newest, unless I vouch for it. Vouching excuses one reading from this, and from nothing else. A first reading may have any time, and queries have no such limit.
9. **Answers depend only on** `max_span`, `top`, `capacity`, `settle`, `floor` and the accepted readings.
10. **Dropouts.** If I vouch as README.md shows, and both clocks are right, no dropout gets a reading refused, however long it lasts.

## Other rules
- Vouching for a reading that doesn't need it does no harm, and isn't saved for a later one. Nor is it saved if the reading is refused.
- A query that's both too early and out of range is refused as too early.
- Readings are dropped only when a full batch is merged, so a hopeless or expired one may stay in memory until then. It's never in an answer.
- With a `settle`, the merge of 64 jolts is set off by the next jolt's first reading that reaches the `floor`, and what has expired goes by that reading's time. The new jolt takes no room in that merge, and beats nothing.
