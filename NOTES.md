# Notes

## Rules that must always hold
1. For any retained span, the smallest hashes are those of a fresh sketch built on that span alone.
2. A span with fewer distinct hashes than the sketch size is counted exactly.
3. Seeing an item again only ever moves its time forward.
4. Merging summaries gives the answers of one summary that saw everything, so nobody is counted twice.
5. At one size, looking further back or seeing more never lowers a span's count.
6. A span that has been partly forgotten is refused, and never undercounted.
7. A summary lists no hash that's outranked by enough smaller ones that are no older. Each batch frees the memory of those, and of forgotten ones.
8. Encoding and decoding a summary changes none of its answers or refusals, then or later, however large it is.
9. Every byte of an item and of a secret goes into a hash, and summaries with different secrets don't merge.
10. Hashes and encoded bytes mean the same in every release, so that servers can be upgraded one at a time.
11. A merge with limits either is refused, for the true reason, and changes nothing, or gives just what a merge without limits would.
12. An accepted merge keeps to its limits. It brings in no time after the latest, and each span that could be counted before, and that starts at the earliest or later, can still be counted.
13. The parts of a comparison are never negative, and add up to each span's count at the smaller of the two sizes. A part that's marked exact is right.
14. A comparison gives what fresh summaries of just its two spans would, whatever was merged, sent, or seen or forgotten before them. It changes neither summary.
15. A comparison is refused just when a reason applies, and gives the first.
16. Swapping the spans of a comparison swaps their own parts, errors included, and changes nothing else.
17. Spans with no hash in common have a shared part of 0, and a span whose hashes are all in the other has an own part of 0.
18. After a change of size, a summary has the size that was asked for. It answers as one that had that size all along, with the same secret, and that saw and forgot the same. So the size that it already has changes no answer.
19. A change of size never gives up a span: whatever could be counted before it can be counted after it. A raise is refused just when some retained span isn't counted exactly, and then changes nothing.

## Other rules
- A sighting from before the retained span is accepted, and has no effect.
- Each of a merge's limits is checked by itself, so the earliest may be after the latest.
