# Notes

## Open questions
- **What is a "retained" span?** SPEC.md doesn't say how long things are kept. Here a summary retains everything until its caller says `forget_before`. A fixed window behind the newest sighting would let one wrong timestamp, far in the future, wipe out the rest.
- **Should a time in the future be refused?** The package has no clock, and a span has no end. So such a sighting counts in every span until its time has passed, and can't be taken back. If one server stamps 5,000 clients a year ahead, then every summary that merges it counts about 5,000 too many for that year, even for the last minute. The alternative is for `add` and `merge` to take the present time, and refuse what's much later.
- **Should a merge be able to wipe out history?** Merging a summary that has forgotten more makes this one forget as much, for good. So one server whose clock runs ahead, and that forgets by it, gets every query refused until that time, even if its summary is empty. The alternative is to refuse that merge, so that the caller has to say `forget_before` first.
- **Is a hash dropped at once?** It's gone at once from all that a caller can see, but its memory is freed a batch at a time, so that adding stays cheap. So a summary that goes idle keeps its memory until its next batch or merge, even if it forgets everything. The alternative is for `forget_before` to go through the whole summary, which would make it too slow to call after each add.
- **Should `look_back_for(0)` have an answer?** It panics, as a caller's mistake, since every moment reaches that count. The alternative is to fail, which each caller would have to handle.

## Rules that must always hold
1. For any retained span, the smallest hashes are those of a fresh sketch built on that span alone.
2. A span with fewer distinct hashes than the sketch size is counted exactly.
3. Seeing an item again only ever moves its time forward.
4. Merging summaries gives the answers of one summary that saw everything, so nobody is counted twice.
5. Looking further back, or seeing more, never lowers a count.
6. A span that has been partly forgotten is refused, and never undercounted.
7. A summary lists no hash that enough newer, smaller ones outrank. Each batch frees the memory of those, and of forgotten ones.
8. Encoding and decoding a summary changes none of its answers, then or later, however large it is.
9. Every byte of an item and of a secret goes into a hash, and summaries with different secrets don't merge.
10. Hashes and encoded bytes mean the same in every release, so that servers can be upgraded one at a time.

## Other rules
- A smaller hash that was seen at the very same moment counts as newer, since every span that has one of the two has both.
- A sighting from before the retained span is accepted, and has no effect.
- An estimate that isn't exact is a whole number, and is never less than the sketch size.
