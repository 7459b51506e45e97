# Notes

## Rules that must always hold
1. For any retained span, the smallest hashes are those of a fresh sketch built on that span alone.
2. A span with fewer distinct hashes than the sketch size is counted exactly.
3. Seeing an item again only ever moves its time forward.
4. Merging summaries gives the answers of one summary that saw everything, so nobody is counted twice.
5. Looking further back, or seeing more, never lowers a span's count. It may lower a part of a comparison, and a change of size may move any estimate either way.
6. A span that has been partly forgotten is refused, and never undercounted.
7. A summary lists no hash that enough newer, smaller ones outrank. Each batch frees the memory of those, and of forgotten ones.
8. Encoding and decoding a summary changes none of its answers, then or later, however large it is.
9. Every byte of an item and of a secret goes into a hash, and summaries with different secrets don't merge.
10. Hashes and encoded bytes mean the same in every release, so that servers can be upgraded one at a time.
11. A merge with limits either is refused, for the true reason, and changes nothing, or gives just what a merge without limits would.
12. An accepted merge brings in no time after its latest limit.
13. After an accepted merge, each span that could be counted before, and that starts at its earliest limit or later, can still be counted.
14. The parts of a comparison are never negative, and add up to each span's count at the smaller of the two sizes. A part that's marked exact is right.
15. A comparison gives what fresh summaries of just its two spans would, whatever was merged, sent, or seen or forgotten before them. It changes neither summary.
16. A comparison is refused just when a reason applies, and gives the first.
17. Swapping the spans of a comparison swaps their own parts, errors included, and changes nothing else.
18. Spans with no hash in common have a shared part of 0, and a span whose hashes are all in the other has an own part of 0.
19. Once changed, a summary has the size that was asked for, also after it's encoded and decoded.
20. Giving a summary the size that it already has changes none of its answers.
21. A change of size keeps the secret, and what was forgotten stays forgotten. The summary then answers as one of that size that saw the same.
22. A change of size never gives up a span. Whatever could be counted before it can be counted after it.
23. A raise is refused just when some retained span isn't counted exactly, and then changes nothing. The refusal and its moment are the same after encoding and decoding.

## Other rules
- A smaller hash that was seen at the very same moment counts as newer, since every span that has one of the two has both.
- A sighting from before the retained span is accepted, and has no effect.
- A span's count that isn't exact is a whole number, and is never less than the sketch size. A part of a comparison may be less.
- A summary retains everything until its caller forgets, or merges a summary that retains less.
- A raise is refused for a span with as many hashes as the old size even if none was really dropped, since encoded bytes can't show that (rules 8 and 10).
- A change of size is a batch, and takes no longer than a few merges.
- Memory is freed a batch at a time, so an idle summary may keep it.
- Looking back for a count below 1 is the caller's mistake, and panics.
- A merge is refused as too far ahead if the other summary's newest sighting, or the start of its retained span, is after the latest limit. The failure gives the later of the two. The receiver's own times aren't checked.
- A merge is refused as having forgotten too much if the other's retained span starts after both the earliest limit and the start of the receiver's. The failure gives the other's start.
- Of several reasons to refuse a merge, the first of these is given: a different secret, a smaller size, too far ahead, forgotten too much.
- A merge's limits hold for that one call. Each is checked by itself, so the earliest may be after the latest.
- Of several reasons to refuse a comparison, the first of these is given: a different secret, the first span forgotten, the second span forgotten, too uneven.
- Spans are too uneven if neither is empty, one has at least the size in hashes, and every hash of the other is above the largest of that one's smallest hashes.
- All three parts are exact if each span has fewer hashes than the size. Otherwise only an empty span's two parts are, and the other's own part is then its count, with that count's error.
- A part that isn't exact has an error of at least 1, even if it reads 0. At the default size, the truth is within twice that at least 90% of the time. That doesn't bind the other's own part against an empty span, which keeps its count's error.
