# distinctsince
This Stet package estimates how many different items have appeared since any moment. It can count the clients of the last minute, the last hour, or any span that you choose after the fact, without remembering every client. Small counts are exact, and by default larger ones have an error of about 3%. You can also merge the summaries of several servers, and count what two spans share.

## Count your first clients
In the folder that holds distinctsince/, make a program and add the package to it:

```sh
stet new clients tool empty
cd clients
stet add ../distinctsince local/distinctsince
```

Put this in src/main.stet. It records visits on two servers, merges their summaries, and counts the clients.

```stet
import local/distinctsince { Summary }
import settings

fn main() {
  // Use one long, random secret on every server. Whoever knows it can inflate the counts.
  secret = settings.secret("CLIENTS_SECRET") else panic("set CLIENTS_SECRET")
  var here = Summary.new(secret.expose()), there = Summary.new(secret.expose())

  now = Clock.now()
  here.add("ann", now - 40m)
  here.add("bo", now - 5m)
  there.add("bo", now - 10s)

  // Without limits, one server whose clock is wrong could spoil this summary for good.
  // `earliest` has to reach as far back as you'll ever ask, which here is an hour.
  received = Summary.decode(there.encode(), secret.expose())
  here.merge_with_limits(received, earliest: now - 1h, latest: now + 1m) catch reason {
    Log.line("left a server out: {reason}")
  }

  Console.print("{here.count_since(now - 1m)}")                                     // exactly 1
  Console.print("{here.count_since(now - 1h)}")                                     // exactly 2
  if here.look_back_for(2) is some(reach) { Console.print("{now - reach.since}") }  // 2400s
}
```

The package hashes items with a secret, which this program reads from `CLIENTS_SECRET`. Make one, and run the program:

```sh
export CLIENTS_SECRET="$(head -c 32 /dev/urandom | base64)"
stet run
```

It prints the clients of the last minute, those of the last hour, and how far back you have to look to find two:

```text
exactly 1
exactly 2
2400s
```

In real use, make the secret once and keep it, since saved summaries can't be read without it. To see an hour of traffic, where a count reads `about 10,386 ± 308`, run `stet run demo/main.stet` in the package's folder.

## How it works
A *span* is all the time from some moment on. Its *sketch* is the smallest hashes of the items that were seen in it, and is *full* once it has as many as the *size* that you choose. The more items a span has, the closer to 0 those hashes are, so a sketch gives a count.

A *sighting* is a hash with a time when it was seen. A *summary* keeps just the sightings that are *useful*, which means that they're in the sketch of some span that can still be asked about. New sightings wait in a list until the next *batch*, when the summary takes them in and drops those that are no longer useful. A summary *retains* every span, until you have it forget the older ones.

## What's proved and what's only tested
`stet prove` shows that each retained span has the sketch that it would have had alone, that a span with fewer different hashes than the size is counted exactly, and that seeing an item again only ever moves its time forward. The sections below list the other rules that are proved. They all hold at every size, after any calls in any order.

The proofs are about hashes, so two items that share one count as one. They can't show that different items get different hashes, or that different secrets are told apart, which is only very likely. They take times and a sender's bytes on trust, so a wrong clock or a forged message can make even an exact count wrong. They assume that memory doesn't run out, and they rely on the claims of Stet's standard library, for SipHash, SHA-256, CRC-32 and the binary format.

These things are only tested, by `stet test --scripts`:
- Estimates are close to the truth, and their stated errors are honest and of the right size. That goes for both counts and comparisons.
- The default size is 1,024, and counts and failures are worded as they should be.
- Changing any one byte of an item changes its hash, and changing any one byte of a secret gets a merge or a comparison refused.
- Hashes and encoded bytes stay the same from one release to the next.
- Encoded bytes that are cut short or extended are refused, even with a right checksum.
- The number of useful hashes grows only with the logarithm of the number of items, and each batch gives back the memory that's no longer needed.
- The commands above work as shown. The programs in examples/ print what their comments say, and their ways of restarting, finding returning clients and raising a size work with generated visits and reports.

The tests also compare the package with a model that remembers every sighting, and run 20 million items through two servers. The timings below were measured, and nothing checks them.

## Counting
| Call | What it does |
|-|-|
| `Summary.new(secret, size = 1024)` | Makes an empty summary. |
| `add(item, at)` | Records that some text or bytes were seen. Times may come in any order. `hash(item)` and `add_hash(hash, at)` are its two halves. |
| `count_since(moment)` | Returns an `Estimate` of the items seen at that moment or later, with `count`, `standard_error` and `is_exact`. |
| `look_back_for(count)` | Returns how far back that count is reached, as a moment, `since`, and its `estimate`. |
| `forget_before(moment)` | Gives up older sightings for good. The longest span that's left starts at `retained_since`. |
| `smallest_hashes(moment)`, `sightings()` | Show a span's sketch, and all the useful sightings. |

The package uses no ports, so you pass it the time. A Summary is a plain value: to use one from several tasks, keep it in a shared type of your own.

**Check the numbers that an operator types.** A size has to be at least 3, a hash at least 0, and a count for `look_back_for` at least 1. The package checks those at run time, and panics if one is too low.

**Mind who sees the answers.** Someone who can add items and watch the count learns which have small hashes, even without the secret. Sending just those again inflates a later count. Someone who can compare a summary with one of their own choosing may learn whether it saw a certain item.

These rules are proved:
- An item's hash is the top 63 bits of SipHash-2-4 of the whole item. Its *key* is the first half of the SHA-256 of the whole secret.
- A count is marked exact just when its sketch isn't full. Any other count is `(size - 1) / u`, to the nearest item but at least the size, where u is the sketch's largest hash as a fraction of the range of all hashes. Its stated error is finite and at least 1.
- At one size, looking further back or seeing more never lowers a span's count.
- `look_back_for` finds the latest moment whose count is at least the one you gave, and returns none only if no retained span has that many.
- `count_since` and `smallest_hashes` fail with `Forgotten` just when the span starts before `retained_since`, and the failure gives that moment.
- `sightings` lists only useful hashes, each with the latest time that it was seen. So for each one, fewer than `size` of the others are both smaller and no older.
- As long as those three numbers are in range, no call panics or loops forever, whatever bytes or times it's given.

## Choosing a size
A count that isn't exact has a standard error of at most `count / sqrt(size - 2)`, and the truth is within twice that about 95% of the time. For a span that's just a few items over the size, that can fall to 88%, or to 83% at the smallest sizes, though the miss is then only a few items. The chance that any two of 1,024 items share a hash is about 1 in 10^13.

After n different items, about `size * (1 + ln(n / size))` hashes are useful, so a summary stays small even if it never forgets. The exception is hashes that rise with time, which are all useful, so that only `forget_before` bounds them. Each takes 16 bytes, about as many again may be waiting, and spare room can double both. So allow 64 bytes for each, and more while a batch runs. An idle summary may keep its memory until its next batch, merge or change of size, even if it has forgotten everything.

These figures are from bench/main.stet, for 20 million items on one core:

| Size | Error | Useful hashes | Encoded | `add` | `count_since` | `compare_spans` | `look_back_for` |
|-|-|-|-|-|-|-|-|
| 256 | 6.3% | 3,120 | 51 KB | 80 ns | 2 µs | 4 µs | 0.3 ms |
| 1,024 | 3.1% | 11,126 | 183 KB | 90 ns | 6 µs | 15 µs | 1 ms |
| 16,384 | 0.8% | 132,828 | 2.2 MB | 140 ns | 0.2 ms | 0.4 ms | 70 ms |

The time for `add` is an average. Most calls only append, and the one that finds a batch full goes through the whole summary.

It's proved that a summary stores just the sightings that were useful at its last batch, and those that wait for the next. At most as many wait as were useful, or 64 if that's more.

## Saving and sending
`encode()` returns the bytes to save or send, and `Summary.decode(bytes, secret)` reads them. In place of the secret, they carry a 64-bit *fingerprint* of its key. They aren't signed, so only take them from servers that you trust. Damage to several bytes can get past their checksum, about once in 4 billion times.

These rules are proved:
- What `encode` writes, `decode` accepts with the same secret. The result has the same size, retained span and sightings, to the microsecond.
- It gives the same answers as the original, and still does after any later adds, merges, forgetting, changes of size or sending. A merge's limits or a change of size refuse it just when they refuse the original, with the same reason and time.
- `decode` refuses those bytes if any one of them is changed, or if the secret has another fingerprint. It refuses any bytes whose checksum is wrong.
- Whoever wrote the bytes, `decode` only accepts them if they read as a summary with that secret's fingerprint. The result has their size and retained span, and counts just their sightings.

## Merging
To count across servers, have each send its encoded summary as a *report* to a *collector*, which takes it in with `merge(other)`.

A server whose clock is wrong can spoil its collector. A sighting whose time is in the future counts in every span until then, and a span that the server has forgotten is lost to the collector too. Neither can be undone. So call `merge_with_limits(other, earliest = none, latest = none)` with the `earliest` moment that you still need, the `latest` that you believe, or both. Like all the package's failures, each reason for a refusal prints as a sentence:

| Type | Case | Reason |
|-|-|-|
| `MergeError` | `:different_secret` | The secrets have different fingerprints. |
| `MergeError` | `:smaller_size` | The other summary has a smaller size. |
| `LimitError` | `:too_far_ahead(time)` | The other's newest sighting, or the start of its retained span, is after `latest`. `time` is the later of the two. A sighting that it has dropped still counts. |
| `LimitError` | `:forgot_too_much(since)` | The other's retained span starts at `since`, which is after both `earliest` and your own `retained_since`. |

The limits hold for that one call. Have your servers retain a little more than you need, since one that forgot even a microsecond past `earliest` can be refused. The limits don't notice a clock that's slow, or one that's wrong by less than they allow. Nor do they check the times that you add yourself, or that your summary already has.

These rules are proved:
- A merged summary keeps its size, and retains just the spans that both summaries did. For those, it gives the answers of one that saw everything. The order of merges and their repeats make no difference.
- A merge is refused just when a reason in the table applies. It then gives the first, with its time, and changes nothing.
- A merge that its limits accept gives just what one without limits would. So the whole summary is taken, no time is altered, and `earliest` makes nothing be forgotten.
- A merge brings in no sighting after `latest`, and doesn't move `retained_since` past it. It gives up no span that starts at `earliest` or later.

## Restarting a server
[examples/restarting.stet](examples/restarting.stet) shows both ways to restart. When you copy a program from examples/, change its import to `local/distinctsince`.

**With saved bytes,** decode them and carry on. Save them before each report, and when the server stops.

**Without them,** or if they're damaged, make a new summary. It retains all of the past though it saw none of it, so it would undercount a span from before the restart. So note the time, and save it with the bytes from then on. Have the server ask a copy that forgets before that time, which refuses such a span as `Forgotten`. But **send the summary that didn't forget,** so that the collector takes the report and keeps every span. The copy would be refused as `:forgot_too_much`, or with no `earliest` limit would cost the collector its past.

**Visits that were neither saved nor sent are missing, and a count can't show that.** It may even say "exactly". If the saved bytes are older than the last report, the visits in between are missing from the server's own counts in the same way, though its collector has them.

## Comparing two spans
`compare_spans(moment, other, other_moment)` compares this summary's span with the other's, such as to count who uses both of two services. It returns a `Comparison`, which has an `Estimate` for each of three parts: `shared`, and the spans' own parts, `first_only` and `second_only`. The two summaries may be the same one. If their sizes differ, both are taken at the smaller, which is what "the size" means in this section. Unlike a count, a part may fall as more is seen.

A comparison can fail with a `CompareError`:

| Case | Reason |
|-|-|
| `:different_secret` | The secrets have different keys. |
| `:first_forgotten(since)` | The first span starts before its summary's retained span, which starts at `since`. |
| `:second_forgotten(since)` | The same is true of the second span. |
| `:too_uneven` | Neither span is empty, one has a full sketch, and all the other's hashes are above the largest in that sketch. |

These rules are proved:
- A comparison is refused just when a reason in the table applies, and gives the first, with its time.
- No part is negative, and the shared part and a span's own part add up to that span's count.
- A part that's marked exact is right. All three are exact if each span has fewer hashes than the size. Otherwise none is, unless a span is empty. Then its two parts are exactly 0, and the other's own part is its count, with that count's error.
- A part that isn't exact has a finite error of at least 1, even if it reads 0.
- Spans with no hash in common have a shared part of 0, and a span whose hashes are all in the other has an own part of 0.
- Swapping the spans swaps their own parts, errors included, and changes nothing else.
- The answer depends only on the size and on which hashes were seen in each span. So it's what fresh summaries of those spans would give, however the real ones came about.

### What can usefully be compared
A comparison sees a sample of both spans, in which each hash stands for about `larger count / size` items. At the default size, that's a thousandth of the larger span. **A part needs to be about 1% of the larger span** for its error to be a third of it, and below about 0.3% it can't be told from 0. So **a span that's under 1% of the other is hardly worth comparing,** and under 0.3% it's often refused. A larger size lowers those shares in proportion.

These figures are from test/honest_errors.stet, over 400 secrets at the default size, where the larger span has 50,000 clients:

| Smaller span | Truly shared | Average error of the shared part | It reads 0 | Refused as too uneven |
|-|-|-|-|-|
| 50,000 | 20,000 | 982 | 0% | 0% |
| 50,000 | 5,000 | 499 | 0% | 0% |
| 50,000 | 500 | 172 | 0% | 0% |
| 50,000 | 150 | 110 | 4% | 0% |
| 50,000 | 50 | 84 | 35% | 0% |
| 5,000 | 3,000 | 259 | 0% | 0% |
| 500 | 300 | 98 | 0% | 0% |
| 150 | 90 | 64 | 9% | 4% |
| 50 | 30 | 24 | 28% | 35% |
| 20 | 17 | 10 | 10% | 64% |

A small own part is as hard to see as a small overlap: where each span has 50 clients of its own, their errors average 89.

At the default size, a part is within twice its error of the truth at least 90% of the time. That script tests this, and the lowest that it measured is 93%. It also tests that a few of the average errors stay under a limit. The exception is a span's own part against an empty span, which is just a count, and so can fall to 88%.

### New and returning clients
One summary alone can't tell them apart, because it only keeps the time that each client was last seen. A client who came on Monday and again on Tuesday looks just like one who first came on Tuesday. So keep a summary for each day, and **let the time of each visit choose its summary.** A server goes on reporting its earlier days, and the collector merges each into its own summary of that day. It then doesn't matter how late, or in what order, a visit is recorded or reported.

[examples/returning.stet](examples/returning.stet) compares Tuesday with Monday in that way. There "new" means not seen on Monday, so it includes a client who last came on Sunday. Even an exact answer only covers the visits that have been reported so far, and a later report can change it. So don't forget a day, on a server or the collector, until all its visits have been reported.

**A saved copy is only enough if it has every one of Monday's visits, and none of Tuesday's.** That's so on a single server that records its visits in order of time, and saves the copy just before it adds the first one at midnight or later. It can then ask `live.compare_spans(tuesday, saved_copy, monday)`. It isn't so on a collector, which always lags its servers, or when a timer saves the copy. The parts can then be wrong, and still say "exactly".

## Changing a size
`summary.resize(4096)` changes the size in place, up or down, and doesn't need the secret. It may move an estimate either way, and lowering gives back the memory at once. A change takes about as long as one merge, which is 0.5 to 0.7 ms for 20 million items at the default size.

A span whose sketch is full may already have lost hashes that a larger size needs. Encoded bytes can't show whether it has, so such a span gets a raise refused even if nothing was lost. The failure is a `ResizeError`:

| Case | Reason |
|-|-|
| `:would_forget(since)` | Some retained span isn't counted exactly. `since` is the earliest moment whose span is. |
| `:no_span_left` | No span is counted exactly, which takes as many hashes as the size at the very last `Moment` that there is. |

If you accept the loss, call `forget_before(since)` and raise again. Look at `since` first, because nothing brings the rest back. A busy summary of size 1,024 keeps at most its last 1,023 clients, so lowering a size can't simply be undone. And if as many hashes as the size have times in the future, `since` is in the future too, and the summary would count nothing until then. To lose no span that you need, raise a copy, as below.

These rules are proved:
- Lowering never fails. A raise is refused just as the table says, and then changes nothing. After forgetting before `since`, it's accepted, and an accepted raise changes no count.
- Once changed, a summary has the size that was asked for and the same secret. It answers and encodes just like one that had that size all along, and that saw and forgot the same. So the size that it already has changes no answer.
- A change never gives up a span, or brings back a forgotten one. No call but forgetting or merging moves `retained_since`.
- A change is a batch: afterward the summary stores just the sightings that are useful at its new size.

### A collector and its servers
A merge is refused if the other summary is smaller, so a collector must never be larger than any of its servers.

- **To lower the size, change the collector first,** and then the servers.
- **To raise it, change every server first.** Change the collector last, once it has merged all that they sent at the old size.

That order is for merges that go one way. **It doesn't cover two servers that merge each other,** since whichever is larger refuses the other until their sizes match again. The smaller one still takes in the larger, and so loses any span that was forgotten for the raise.

Whatever one server forgets for a raise, its collector would lose too. To avoid that, raise copies, as [examples/raising.stet](examples/raising.stet) does. First find **the longest span that any server or the collector needs.** If the servers only ask about an hour and the collector asks about a day, it's a day for all of them.

1. The collector merges every report with an `earliest` limit that reaches back that far, such as `now - 24h`. It does so before, during and after the raise.
2. Each server copies its summary, and raises the copy, accepting the loss. It gives every visit to both, and goes on asking and sending the old one.
3. Each server switches to its copy once that retains the longest span, and a little more in case its clock is ahead.
4. When every server has had a report accepted at the new size, the collector raises a copy in the same way, and merges each report into both.
5. The collector switches once its copy retains the longest span too.

**That takes about twice the longest span,** once for the servers and once for the collector, plus the waits for their reports. So keeping a day takes about two days. A server or collector that loses its copy in a restart has to make a new one, and wait again.

**The `earliest` limit turns away a server that switched too soon,** as `:forgot_too_much`, and the collector keeps its spans. That server's new visits are then missing from the collector's counts, until it retains the longest span again. With a shorter limit, such as `now - 1h`, or with none, the report would be taken, and the collector would lose the rest of its day for good.
