# Reviews

## 2027-01-07, at 01eb713
**No bug found.**

### What was tried
All of it ran in a separate program that added the package with `stet add`.
- 1,500 random histories of three summaries, with adds, forgetting, merges with limits, sending and changes of size. Sizes ran from 3 to the largest Int, and times were tied, out of order and at both ends of their range. All 540,000 spans agreed with a new model that remembers every hash, as did the exact parts of their comparisons. Looking back agreed with the counts.
- Comparisons built from 2,318 known answers at the default size, over 400 to 1,000 secrets each. Every part was within twice its error in at least 92% of the answers. Plain counts at sizes 3 to 1,024 fell no lower than README.md says.
- Five million items, with times that rose, fell or were all tied, and with rising, falling and repeated hashes, at sizes 4, 1,024 and 1,000,000. No call took over 2 s, and a change of size took up to about two merges.
- Three million altered messages with a right checksum, and messages with a field nested five million deep. Nothing panicked or hung.
- An empty secret, and items that were empty, not UTF-8 or 100 MB long.
- README.md's examples, and its way of raising a copy, with three servers and a collector for five hours. No merge was refused, and the last hour could always be counted.

### For the owner to decide
README.md or NOTES.md names each of these gaps, so none is counted as a bug. Each was tried, and could hurt a user. The worst is first.
1. **Raising a size loses nearly all of a busy summary's past, and the call succeeds.** The ticket's two hours of 85,000 clients, raised from 1,024 to just 1,025, kept the last 87 seconds. A collector that merged it without limits lost its own earlier spans too. So a summary saved at the old size can't be merged whole into a raised one. No count is wrong, since those spans are refused. Should the raise be refused unless the caller agrees to the loss? That's the open question in NOTES.md.
2. **Times in the future can make a raise stop all counting.** A summary was given 1,024 clients dated a year ahead, and was raised. It then retained nothing before that date, so it ignored new clients and refused counts of the present. Without a raise, such clients count in every span until then. `add` and `resize` have no `latest` limit, as a merge has.
3. **Lowering a size by mistake can't be undone.** A summary that counted exactly 500 clients went from 1,024 to 256 and straight back. It kept the last 255, and refused the longer spans.
4. **A server with a slow clock is undercounted without warning.** With its clock two hours behind, it passed both limits, and the client that it had just seen left the last hour at "exactly 0".
5. **Encoded bytes are taken on trust.** With its size altered to 4,096 and its checksum redone, a summary of 50,000 clients decoded and counted "exactly 1,024".
6. **Someone who sees the answers can misuse them.** Of a million items that were added while watching the count, the last 1,024 that moved it were sent again a day later, and counted as "about 393,385 ± 12,289". Comparing a summary of 500 clients with one of a single client showed exactly whether that client had come.

## 2027-01-07, at 5433699
**No bug found in the package.** One of README.md's examples doesn't compile in a loop, which is item 5 below.

### What was tried
This review looked where the one above didn't, also from separate programs.
- **Older releases.** 2,000 summaries whose size had changed were sent through the package as it was at da00edd, 4ad1e00 and 5fa04ab, with adds and a merge on the way. All came back with the right bytes. Adding, counting, and sending and merging are as fast as before the last ticket, within about 2%.
- **Other builds.** 300 random histories gave the same bytes, looks back and comparisons in optimized, development, JavaScript and WebAssembly builds. README.md's first example passes `stet release` as a program of its own.
- **Sharing.** Four cores gave one locked summary a million sightings while they lowered and encoded it. It ended with the bytes of one that was built alone. Merging a summary into itself, and raising a copy of it, left it as it was.
- **A search for the least honest errors,** in 4,550 comparisons with known answers, of 1,000 to 30,000 draws each. They had spans of billions, and a grid of nearly equal spans around the size. Those that were refused over 75% of the time weren't ranked. The worst part was within twice its error 94% of the time at sizes 16 to 4,096. At size 3, where nothing is promised, it was 86%. Counts just over sizes 4,096 and 16,384 fell to 88%, as README.md says.
- **Looking back, against the true count,** for 1,023 to 40,000 clients, over 1,000 secrets. The spans that it found averaged within 0.3% of the count that was asked for, and at least 95% were within twice the error.
- **A month of traffic,** forgetting after each add, with a burst and two changes of size each day. Memory didn't creep up.
- **Printing.** A refusal shows its time to the microsecond, also before year 0 and at the last Moment. The largest count prints in full.

### For the owner to decide
Each of these was tried. The package does what its rules say, so none is counted as a bug. The worst is first.
1. **README.md's way of telling new clients from returning ones can be wrong, and still say "exactly".** The copy has to hold all of Monday and none of Tuesday, but times may come in any order, and a collector always lags its servers. A server saw ann and bo ten seconds before midnight, and was merged just after the collector saved its copy. Bo came again on Tuesday. The answer was exactly 0 returning, 1 new and 0 gone, where the truth is 1, 0 and 1. And a copy that's saved a second late calls a client of that second "returning" on their only visit. README.md warns of neither.
2. **A server that restarts without its saved bytes undercounts without warning.** A new summary retains all of the past, though it saw none of it. So after one client it counts the last hour as "exactly 1". Calling `forget_before` with the time that it started would get that refused, but would cost its collector those spans or the merge. README.md doesn't say what to do on a restart.
3. **Raising a copy only saves the span that the servers wait for.** A collector counted about 860,411 clients over a day. Its server followed README.md's example, and switched after an hour. The next merge passed README.md's limits, and left the collector with just that hour. README.md only promises the hour, but doesn't say to wait for the longest span that any collector needs.
4. **Two servers that merge each other have no safe order for changing size.** Once one was raised, it refused the other as smaller. The other took it in, and its own two hours shrank to 102 seconds. README.md's order only covers merges that go one way.
5. **README.md's `live = larger` doesn't compile in the loop that feeds both summaries.** With `live` as a local or an `edit` parameter, the compiler reports `edited-copy`, and suggests `copy larger`. That builds, and so does leaving the loop after the switch.
