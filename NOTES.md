# Notes

## Open questions
- **What is a "retained" span?** SPEC.md doesn't say how long things are kept. Here a summary retains everything until its caller says `forget_before`. A fixed window behind the newest sighting would let one wrong timestamp, far in the future, wipe out the rest.
- **Is a hash dropped at once?** It's gone at once from all that a caller can see, but its memory is freed a batch at a time, so that adding stays cheap.

## Rules that must always hold
1. For any retained span, the smallest hashes are those of a fresh sketch built on that span alone.
2. A span with fewer distinct hashes than the sketch size is counted exactly.
3. Seeing an item again only ever moves its time forward.
4. Merging summaries gives the answers of one summary that saw everything, so nobody is counted twice.
5. Looking further back, or seeing more, never lowers a count.
6. A span that has been partly forgotten is refused, and never undercounted.
7. A summary holds no hash that enough newer, smaller ones outrank.
8. Encoding and decoding a summary changes none of its answers, then or later, however large it is.
9. Every byte of an item and of a secret goes into a hash, and summaries with different secrets don't merge.
10. Hashes and encoded bytes mean the same in every release, so that servers can be upgraded one at a time.

## Other rules
- A smaller hash that was seen at the very same moment counts as newer, since every span that has one of the two has both.
- A span has no end. So a sighting whose time is in the future counts in every span until that time has passed, and its hash's time can't be put back.
- Merging a summary that has forgotten more makes this one forget as much, for good. So a server whose clock runs ahead, and that forgets by it, shortens the spans of those that merge it.
- A sighting from before the retained span is accepted, and has no effect.
- An estimate that isn't exact is a whole number, and is never less than the sketch size.
