# Reviews

## 2027-01-07, at 01eb713
**No bug found.**

### What was tried
All of it ran in a separate program that added the package with `stet add`.
- 1,500 random histories of three summaries, with adds, forgetting, merges with limits, sending and changes of size. Sizes ran from 3 to the largest Int, and times were tied, out of order and at both ends of their range. All 540,000 spans agreed with a new model that remembers every hash, as did the exact parts of their comparisons. Looking back agreed with the counts.
- Comparisons built from 2,318 known answers at the default size, over 400 to 1,000 secrets each. Every part was within twice its error in at least 92% of the answers. Plain counts at sizes 3 to 1,024 fell no lower than README.md says.
- Five million items, with times that rose, fell or were all tied, and with rising, falling and repeated hashes, at sizes 4, 1,024 and 1,000,000. No call took over 2 s, and a change of size took up to about two merges.
- Three million altered messages with a right checksum, and messages with a field nested five million deep. Nothing panicked or hung.
- An empty secret, and items that were empty, not UTF-8 or 100 MB long.
- README.md's examples, and its way of raising a copy, with three servers and a collector for five hours. No merge was refused, and the last hour could always be counted.

### For the owner to decide
README.md or NOTES.md names each of these gaps, so none is counted as a bug. Each was tried, and could hurt a user. The worst is first.
1. **Raising a size loses nearly all of a busy summary's past, and the call succeeds.** The ticket's two hours of 85,000 clients, raised from 1,024 to just 1,025, kept the last 87 seconds. A collector that merged it without limits lost its own earlier spans too. So a summary saved at the old size can't be merged whole into a raised one. No count is wrong, since those spans are refused. Should the raise be refused unless the caller agrees to the loss? That's the open question in NOTES.md.
2. **Times in the future can make a raise stop all counting.** A summary was given 1,024 clients dated a year ahead, and was raised. It then retained nothing before that date, so it ignored new clients and refused counts of the present. Without a raise, such clients count in every span until then. `add` and `resize` have no `latest` limit, as a merge has.
3. **Lowering a size by mistake can't be undone.** A summary that counted exactly 500 clients went from 1,024 to 256 and straight back. It kept the last 255, and refused the longer spans.
4. **A server with a slow clock is undercounted without warning.** With its clock two hours behind, it passed both limits, and the client that it had just seen left the last hour at "exactly 0".
5. **Encoded bytes are taken on trust.** With its size altered to 4,096 and its checksum redone, a summary of 50,000 clients decoded and counted "exactly 1,024".
6. **Someone who sees the answers can misuse them.** Of a million items that were added while watching the count, the last 1,024 that moved it were sent again a day later, and counted as "about 393,385 ± 12,289". Comparing a summary of 500 clients with one of a single client showed exactly whether that client had come.
