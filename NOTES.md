# Notes

## Open questions
None.

## Rules that must always hold
1. For any retained span, the smallest hashes are those of a fresh sketch built on that span alone.
2. A span with fewer distinct hashes than the sketch size is counted exactly.
3. Seeing an item again only ever moves its time forward.
4. Merging summaries gives the answers of one summary that saw everything, so nobody is counted twice.
5. Looking further back, or seeing more, never lowers a count.
6. A span that has been partly forgotten is refused, and never undercounted.
7. A summary lists no hash that enough newer, smaller ones outrank. Each batch frees the memory of those, and of forgotten ones.
8. Encoding and decoding a summary changes none of its answers, then or later, however large it is.
9. Every byte of an item and of a secret goes into a hash, and summaries with different secrets don't merge.
10. Hashes and encoded bytes mean the same in every release, so that servers can be upgraded one at a time.
11. A merge with limits either is refused, for the true reason, and changes nothing, or gives just what a merge without limits would.
12. An accepted merge brings in no time after its latest limit.
13. After an accepted merge, each span that could be counted before, and that starts at its earliest limit or later, can still be counted.

## Other rules
- A smaller hash that was seen at the very same moment counts as newer, since every span that has one of the two has both.
- A sighting from before the retained span is accepted, and has no effect.
- An estimate that isn't exact is a whole number, and is never less than the sketch size.
- A summary retains everything until its caller forgets, or merges a summary that has.
- Memory is freed a batch at a time, so an idle summary may keep it.
- Looking back for a count below 1 is the caller's mistake, and panics.
- A merge is refused as too far ahead if the other summary's newest sighting, or the start of its retained span, is after the latest limit. The failure gives the later of the two. The receiver's own times aren't checked.
- A merge is refused as having forgotten too much if the other's retained span starts after both the earliest limit and the start of the receiver's. The failure gives the other's start.
- Of several reasons to refuse a merge, the first of these is given: a different secret, a smaller size, too far ahead, forgotten too much.
- A merge's limits hold for that one call. Each is checked by itself, so the earliest may be after the latest.
