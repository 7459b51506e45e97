# distinctsince
Estimates how many different items have appeared since any moment: the clients of the last minute, the last hour, or any span that you choose after the fact. It keeps only the hashes that could still be among the smallest for some span, each with the time that it was last seen. Summaries from several servers can be merged, and two spans can be compared to count what they share.

Add it to a program with `stet add DIR local/distinctsince`, where DIR is this folder.

```stet
import local/distinctsince { Summary }
import settings

fn main() {
  // Use one long, random secret on every server. Whoever knows it can inflate the counts.
  secret = settings.secret("CLIENTS_SECRET") else panic("set CLIENTS_SECRET")
  var here = Summary.new(secret.expose()), there = Summary.new(secret.expose())

  now = Clock.now()
  here.add("ann", now - 40m)
  here.add("bo", now - 5m)
  there.add("bo", now - 10s)

  // Without limits, one server whose clock is wrong could spoil this summary for good.
  // `earliest` has to reach as far back as you'll ever ask, which here is an hour.
  received = Summary.decode(there.encode(), secret.expose())
  here.merge_with_limits(received, earliest: now - 1h, latest: now + 1m) catch reason {
    Log.line("left a server out: {reason}")
  }

  Console.print("{here.count_since(now - 1m)}")                                     // exactly 1
  Console.print("{here.count_since(now - 1h)}")                                     // exactly 2
  if here.look_back_for(2) is some(reach) { Console.print("{now - reach.since}") }  // 2400s
}
```

demo/main.stet does the same with an hour of traffic, where a count reads `about 10,386 ± 308`, and a server whose clock is a day ahead is turned away. It also tells new clients from returning ones.

| Call | What it does |
|-|-|
| `Summary.new(secret, size = 1024)` | Makes an empty summary. The size is at least 3. |
| `add(item, at)` | Records that some text or bytes were seen. Times may come in any order. `hash(item)` and `add_hash(hash, at)` are its two halves. |
| `count_since(moment)` | Returns an `Estimate` of the items seen at that moment or later, with `count`, `standard_error` and `is_exact`. |
| `look_back_for(count)` | Returns the latest moment, `since`, whose count is at least this, and its `estimate`. It's none if no retained span has that many. The count has to be at least 1. |
| `compare_spans(moment, other, other_moment)` | Returns a `Comparison` of this summary's span with the other's, which has an `Estimate` for each of `shared`, `first_only` and `second_only`. See below. |
| `forget_before(moment)` | Gives up older sightings. From then on, asking about a span that starts before `retained_since` fails with `Forgotten`. |
| `resize(size)` | Changes the size, up or down, and keeps every span. A raise fails unless every retained span is counted exactly. See below. |
| `merge(other)` | Takes in another summary, and retains the spans that both did. It fails if the other has a different secret or a smaller size. |
| `merge_with_limits(other, earliest = none, latest = none)` | Does the same, but also fails if the other is outside either limit. See below. |
| `encode()`, `Summary.decode(bytes, secret)` | Write and read the bytes to send or save. Decoding fails if they're damaged or the secret is wrong. They aren't signed, so only take them from servers that you trust. |
| `smallest_hashes(moment)`, `sightings()` | Show a span's sketch, and all the hashes that are still useful. |

The package uses no ports, so you pass it the time. A Summary is a plain value: to use one from several tasks, keep it in a shared type of your own.

## New and returning clients
One summary alone can't tell them apart, because it only keeps the time that each client was last seen. A client who came on Monday and again on Tuesday looks just like one who first came on Tuesday. So keep a summary for each day, and **let the time of each visit choose its summary.** A server goes on reporting its earlier days, and the collector merges each into its own summary of that day. It then doesn't matter how late, or in what order, a visit is recorded or reported.

```stet
import local/distinctsince { Comparison, Summary }

const secret = "the same on every server"  // Read a long, random one from your settings.

const monday = Moment.from_seconds(1_799_020_800)  // The start of 4 January 2027.
const tuesday = monday + 24h

// Each server has one of these, and so does the collector.
type Days {
  summaries: Map<Moment, Summary> = Map(),  // By the start of the day, in UTC.
  blank: Summary = Summary.new(secret),     // Stands for a day that has no summary.
}

type Report = List<(Moment, List<u8>)>

fn Days.add(edit self, client: Str, at: Moment) {
  @summaries.get_or_insert(at.round_down(24h), @blank).add(client, at)
}

fn Days.report(self) -> Report { @summaries.map((day, summary) => (day, summary.encode())) }

fn Days.take_report(edit self, report: Report, now: Moment) {
  for (day, encoded) in report {
    edit summary = @summaries.get_or_insert(day, @blank)
    {
      received = Summary.decode(encoded, secret)
      summary.merge_with_limits(received, earliest: day, latest: now + 1m)
    } catch reason {
      Log.line("left a server out of {day}: {reason}")
    }
  }
}

// From then on, comparing an older day is refused, so it can't pass for one with no visits.
fn Days.forget_before(edit self, first_day: Moment) {
  @summaries.retain((day, _) => day >= first_day)
  @blank.forget_before(first_day)
}

fn Days.compare(self, day: Moment, earlier_day: Moment) -> Comparison {
  later = @summaries.get(day) else @blank
  earlier = @summaries.get(earlier_day) else @blank
  later.compare_spans(day, earlier, earlier_day)
}

fn main() {
  var server = Days {}, collector = Days {}
  for client in ["ann", "bo"] { server.add(client, tuesday - 10s) }
  server.add("cy", tuesday)
  collector.take_report(server.report(), tuesday + 30s)
  server.add("bo", tuesday + 9h)
  collector.take_report(server.report(), tuesday + 9h + 1m)
  collector.forget_before(monday)

  clients = collector.compare(tuesday, monday) catch reason {
    Log.line("can't compare the days: {reason}")
    return
  }

  Console.print("returning: {clients.shared}")  // exactly 1
  Console.print("new: {clients.first_only}")    // exactly 1
  Console.print("gone: {clients.second_only}")  // exactly 1
}
```

Here "new" means not seen on Monday, so it includes a client who last came on Sunday. Even an exact answer only covers the visits that have been reported so far, and a later report can change it. So don't forget a day, on a server or the collector, until all its visits have been reported.

**A saved copy is only enough if it has every one of Monday's visits, and none of Tuesday's.** That's so on a single server that records its visits in order of time, and saves the copy just before it adds the first one at midnight or later. It can then ask `live.compare_spans(tuesday, saved_copy, monday)`. It isn't so on a collector, which always lags its servers, or when a timer saves the copy. The parts can then be wrong, and still say "exactly".

To count who uses both of two services, compare their summaries in the same way. The two may also be one summary. If their sizes differ, both are taken at the smaller.

The shared part and a span's own part add up to that span's count. All three parts are exact if each span has fewer hashes than the size. If a span is empty, its two parts are exactly 0, and the other's own part is just its count. Any other part has an error of at least 1, even if it reads 0, and unlike a count it may fall as more is seen.

A comparison fails with the first `CompareError` that applies, and each prints as a sentence:

| Case | Reason |
|-|-|
| `:different_secret` | The secrets differ. |
| `:first_forgotten(since)` | The first span starts before its summary's retained span, which starts at `since`. |
| `:second_forgotten(since)` | The same, for the second span. |
| `:too_uneven` | Neither span is empty, one has at least the size in hashes, and all the other's are above the largest of that one's smallest hashes. |

### What can usefully be compared
A comparison sees a sample of both spans, in which each hash stands for about `larger count / size` items. At the default size, that's a thousandth of the larger span. **A part needs to be about 1% of the larger span** for its error to be a third of it, and below about 0.3% it can't be told from 0. So **a span that's under 1% of the other is hardly worth comparing,** and under 0.3% it's often refused. A larger size lowers those shares in proportion.

These figures are from test/honest_errors.stet, over 400 secrets at the default size, where the larger span has 50,000 clients:

| Smaller span | Truly shared | Average error of the shared part | It reads 0 | Refused as too uneven |
|-|-|-|-|-|
| 50,000 | 20,000 | 982 | 0% | 0% |
| 50,000 | 5,000 | 499 | 0% | 0% |
| 50,000 | 500 | 172 | 0% | 0% |
| 50,000 | 150 | 110 | 4% | 0% |
| 50,000 | 50 | 84 | 35% | 0% |
| 5,000 | 3,000 | 259 | 0% | 0% |
| 500 | 300 | 98 | 0% | 0% |
| 150 | 90 | 64 | 9% | 4% |
| 50 | 30 | 24 | 28% | 35% |
| 20 | 17 | 10 | 10% | 64% |

A small own part is as hard to see as a small overlap: where each span has 50 clients of its own, their errors average 89. In all of these, each part was within twice its error of the truth in at least 93% of the answers. Against an empty span, the other's own part has its count's error, so it can fall to 88%, as "Choosing a size" says.

## Refusing a server whose clock is wrong
A sighting whose time is in the future counts in every span until then, and a merge gives up any span that the other summary has forgotten. Neither can be undone. So give `merge_with_limits` the `earliest` moment that you still need, the `latest` that you believe, or both. It fails with the first of these reasons that applies, and each prints as a sentence:

| Type | Case | The other summary |
|-|-|-|
| `MergeError` | `:different_secret` | Has a different secret. |
| `MergeError` | `:smaller_size` | Has a smaller size. |
| `LimitError` | `:too_far_ahead(time)` | Has its newest sighting, or the start of its retained span, after `latest`. `time` is the later of the two. |
| `LimitError` | `:forgot_too_much(since)` | Has a retained span that starts at `since`, which is after both `earliest` and your own `retained_since`. |

The whole summary is taken or refused, and no time is altered. The limits hold for that one call, and `earliest` makes nothing be forgotten. Have your servers retain a little more than you need, since one that forgot even a microsecond past `earliest` can be refused.

The limits don't notice a clock that's slow, or one that's wrong by less than they allow. Nor do they check the times that you add yourself, or that your summary already has.

## Restarting a server
**With saved bytes,** decode them and carry on. Save them before each report, and when the server stops.

**Without them,** or if they're damaged, make a new summary, and note the time. A new summary retains all of the past though it saw none of it, so it would undercount a span from before the restart. Have the server ask a copy that forgets before that time, which refuses such a span as `Forgotten`. But **send the summary that didn't forget,** so that the collector takes the report and keeps every span. The copy would be refused as `:forgot_too_much`, or with no `earliest` limit would cost the collector its past.

```stet
import local/distinctsince { Summary }

const secret = "the same on every server"  // Read a long, random one from your settings.
const size = 1024                          // At least the collector's.

// `counting_since` is when `live` began empty, so it knows nothing of the time before.
type Server { live: Summary, counting_since: Moment }

// Save the two together, or a second restart would hide what the first one lost.
data Saved { encoded: List<u8>, counting_since: Moment }

fn Server.start(saved: Saved?, now: Moment) -> Server {
  found = saved else return Server { live: Summary.new(secret, size), counting_since: now }
  Server { live: Summary.decode(found.encoded, secret), counting_since: found.counting_since }
}

fn Server.save(self) -> Saved {
  Saved { encoded: @live.encode(), counting_since: @counting_since }
}

fn Server.report(self) -> List<u8> { @live.encode() }

// The server's own counts, looks back and comparisons all ask this copy, which is never sent.
fn Server.own_summary(self) -> Summary {
  var own = copy @live
  own.forget_before(@counting_since)
  own
}

fn main() {
  eleven = Moment.from_seconds(1_799_319_600)  // 11:00 on 7 January 2027.
  var server = Server.start(none, eleven)
  server.live.add("ann", eleven + 10m)
  saved = server.save()
  var collector = Summary.decode(server.report(), secret)

  // With saved bytes.
  server = Server.start(saved, eleven + 50m)
  server.live.add("bo", eleven + 55m)
  Console.print("{server.own_summary().count_since(eleven)}")  // exactly 2

  // Without them.
  server = Server.start(none, eleven + 50m)
  server.live.add("bo", eleven + 55m)
  _ = server.own_summary().count_since(eleven) catch _ { Console.print("refused") }  // refused
  Console.print("{server.own_summary().count_since(eleven + 50m)}")                  // exactly 1

  report = Summary.decode(server.report(), secret)
  collector.merge_with_limits(report, earliest: eleven, latest: eleven + 1h)
  Console.print("{collector.count_since(eleven)}")  // exactly 2
}
```

**Visits that were neither saved nor sent are missing, and a count can't show that.** It may even say "exactly". If the saved bytes are older than the last report, the visits in between are missing from the server's own counts in the same way, though its collector has them.

## What a caller has to check
- **Numbers that an operator types.** A count below 1 for `look_back_for`, or a size below 3 for `new` or `resize`, is a panic.
- **Who sees the counts.** Someone who can add items and watch the count learns which have small hashes, even without the secret. Sending just those again inflates a later count. Someone who can compare a summary with one of their own choosing may learn whether it saw a certain item.

## Choosing a size
A span with fewer distinct hashes than the size is counted exactly. For a larger one, the standard error is at most `count / sqrt(size - 2)`, and the truth is within twice that about 95% of the time. For a span that's just a few items over the size, that can fall to 88%, or to 83% at the smallest sizes, though the miss is then only a few items. Hashes have 63 bits, so the chance that any two of 1,024 items share one is about 1 in 10^13.

After n different items, about `size * (1 + ln(n / size))` hashes are useful, so a summary stays small even if it never forgets. Each takes 16 bytes, about as many again may be waiting for the next batch, and spare room can double both. So allow 64 bytes for each, and more while a batch runs. These figures are from bench/main.stet, for 20 million items on one core:

| Size | Error | Useful hashes | Encoded | `add` | `count_since` | `compare_spans` | `look_back_for` |
|-|-|-|-|-|-|-|-|
| 256 | 6.3% | 3,120 | 51 KB | 80 ns | 2 µs | 4 µs | 0.3 ms |
| 1,024 | 3.1% | 11,126 | 183 KB | 90 ns | 6 µs | 15 µs | 1 ms |
| 16,384 | 0.8% | 132,828 | 2.2 MB | 140 ns | 0.2 ms | 0.4 ms | 70 ms |

The time for `add` is an average. Most calls only append, and the one that finds a batch full goes through the whole summary.

Memory is freed a batch at a time. So an idle summary may keep it until its next batch, merge or change of size, even if it has forgotten everything.

## Changing a size
`summary.resize(4096)` changes the size in place, and doesn't need the secret. It never gives up a span. The summary then answers as one that had that size all along, so an estimate may move either way. What was forgotten stays forgotten, and the size that it already has changes no answer. A change takes about as long as one merge, which is 0.5 to 0.7 ms for 20 million items at the default size.

**Lowering** never fails, and gives back the memory at once.

**Raising is refused unless every retained span is counted exactly,** that is, has fewer hashes than the old size. A longer span may already have lost hashes that the new size needs. A refusal changes nothing, and its `ResizeError` prints as a sentence:

| Case | Reason |
|-|-|
| `:would_forget(since)` | Some retained span isn't counted exactly. `since` is the earliest moment whose span is. |
| `:no_span_left` | No span is counted exactly, which takes as many hashes as the size at the very last `Moment` that there is. |

If you accept the loss, call `forget_before(since)` and raise again. Look at `since` first, because nothing brings the rest back. A busy summary of size 1,024 keeps at most its last 1,023 clients, so lowering a size can't simply be undone. And if as many hashes as the size have times in the future, `since` is in the future too, and the summary would count nothing until then. To lose no span that you need, raise a copy, as below.

### A collector and its servers
A merge is refused if the other summary is smaller, so a collector must never be larger than any of its servers.

- **To lower the size, change the collector first,** and then the servers.
- **To raise it, change every server first.** Change the collector last, once it has merged all that they sent at the old size.

A merge retains only the spans that both summaries did, so whatever one server forgets for a raise, its collector would lose too. To avoid that, raise copies. First find **the longest span that any server or the collector needs.** If the servers only ask about an hour and the collector asks about a day, it's a day for all of them.

1. The collector merges every report with an `earliest` limit that reaches back that far, such as `now - 24h`. It does so before, during and after the raise.
2. Each server copies its summary, and raises the copy, accepting the loss. It gives every visit to both, and goes on asking and sending the old one.
3. Each server switches to its copy once that retains the longest span, and a little more in case its clock is ahead.
4. When every server has had a report accepted at the new size, the collector raises a copy in the same way, and merges each report into both.
5. The collector switches once its copy retains the longest span too.

**That takes about twice the longest span,** once for the servers and once for the collector, plus the waits for their reports. So keeping a day takes about two days. A server or collector that loses its copy in a restart has to make a new one, and wait again.

**The `earliest` limit turns away a server that switched too soon,** as `:forgot_too_much`, and the collector keeps its spans. That server's new visits are then missing from the collector's counts, until it retains the longest span again. With a shorter limit, such as `now - 1h`, or with none, the report would be taken, and the collector would lose the rest of its day for good.

```stet
import local/distinctsince { Summary }

const secret = "the same on every server"  // Read a long, random one from your settings.

const longest_span = 24h  // The longest that any server or collector needs.
const clock_margin = 1m   // How far a server's clock may be ahead of its collector's.

// A server or a collector. It asks and sends `live`, and only has `larger` during a raise.
type Node { live: Summary, larger: Summary? = none }

fn Node.begin_raise(edit self, size: Int) {
  var larger = copy @live
  larger.resize(size) catch :would_forget(since) {
    larger.forget_before(since)
    larger.resize(size)
  }

  @larger = larger
}

fn Node.add(edit self, client: Str, at: Moment) {
  if edit @larger is some(larger) { larger.add(client, at) }
  @live.add(client, at)
}

fn Node.take_report(edit self, report: Summary, now: Moment) {
  earliest = now - longest_span
  latest = now + clock_margin

  // The copy goes first, so that `live` takes in nothing that the switch would lose.
  if edit @larger is some(larger) { larger.merge_with_limits(report, earliest, latest) }
  @live.merge_with_limits(report, earliest, latest)
}

fn Node.switch_if_ready(edit self, now: Moment) {
  if @larger is some(larger) and larger.retained_since <= now - longest_span - clock_margin {
    @live = larger
    @larger = none
  }
}

fn main() {
  start = Clock.now()
  var server = Node { live: Summary.new(secret) }, collector = Node { live: Summary.new(secret) }
  for hour in 1..=72 {
    now = start + hour * 1h
    for n in 0..2000 { server.add("client {hour}.{n}", now - n * 1800ms) }
    if hour == 24 { server.begin_raise(4096) }
    server.switch_if_ready(now)

    report = Summary.decode(server.live.encode(), secret)
    collector.take_report(report, now) catch reason {
      Log.line("left a server out: {reason}")
      continue
    }

    // With several servers, wait until each has had a report accepted at the new size.
    if report.size > collector.live.size and collector.larger is none {
      collector.begin_raise(report.size)
    }

    collector.switch_if_ready(now)
  }

  Console.print("{server.live.size} and {collector.live.size}")  // 4096 and 4096
  Console.print("{collector.live.count_since(start + 48h)}")     // about 48,917 ± 732
}
```

## What's proved
These hold at every size, after any adds, merges, forgetting and changes of size, in any order. laws/ has the laws that compare summaries.

A *sighting* is a hash with a time when it was seen. A summary keeps a *key* that's made from its secret, and its bytes carry only a 64-bit *fingerprint* of that key. A *batch* is when it takes in the sightings that were waiting, and drops those that are no longer useful.

**Counting**
- For any retained span, the smallest hashes are those of a fresh sketch built on that span alone.
- A count is marked exact just when the span has fewer distinct hashes than the size, and it's then the number of those hashes.
- Any other count is `(size - 1) / u`, to the nearest item but at least the size. Here u is the largest of the span's `size` smallest hashes, as a fraction of the range of all hashes. The count's stated error is finite and at least 1.
- Seeing an item again only ever moves its time forward: `sightings` gives each hash the latest time that it was seen.
- At one size, looking further back or seeing more never lowers a span's count.
- `look_back_for` finds the latest moment that reaches the count, and none only if no retained moment does.
- `count_since` and `smallest_hashes` refuse a span just when it starts before `retained_since`, and the failure gives that moment.
- An item's hash is the top 63 bits of SipHash-2-4 of the whole item. The key is the first half of the SHA-256 of the whole secret.

**Comparing**
- No part is negative, and the shared part and a span's own part add up to that span's count at the smaller size.
- A part that's marked exact is right. All three are exact if each span has fewer hashes than the smaller size. Otherwise none is, unless a span is empty, and then its own part and the shared part are.
- Against an empty span, the other's own part is its count, with that count's error. Any part that isn't exact has a finite error of at least 1.
- Spans with no hash in common have a shared part of 0, and a span whose hashes are all in the other has an own part of 0.
- Swapping the spans swaps their own parts, errors included, and changes nothing else.
- The answer depends only on the smaller size and on which hashes were seen in each span. So it's what fresh summaries of those spans would give, however the real ones came about.
- A comparison is refused just when one of its four reasons applies, and gives the first, with its time. Secrets count as different just when their keys are.

**Merging and sending**
- A merged summary keeps its size, and retains just the spans that both summaries did. For those, it gives the answers of one that saw everything. The order of merges and their repeats make no difference, and a refused merge changes nothing.
- A merge without limits is accepted just when the other summary is no smaller, and its secret has the same fingerprint. A refusal blames the secret just when the fingerprints differ.
- A merge with limits is refused just when one of the four reasons in "Refusing a server whose clock is wrong" applies. It then gives the first reason, with its time, and changes nothing. Otherwise it gives just what a merge without limits would. A sighting that the other summary has dropped still counts toward being too far ahead.
- A merge with a `latest` limit brings in no sighting after it, and doesn't move `retained_since` past it.
- A merge with an `earliest` limit gives up no span that starts then or later.
- What `encode` writes, `decode` accepts with the same secret. The result has the same size, retained span and sightings, to the microsecond. It gives the same answers as the original, and still does after any later adds, merges, forgetting, changes of size or sending. Limits refuse it just when they refuse the original, with the same reason and time.
- `decode` refuses those bytes if any one of them is changed, or if the secret has another fingerprint. It refuses any bytes whose checksum is wrong.
- Whoever wrote the bytes, `decode` only accepts them if they read as a summary with that secret's fingerprint. The result has their size and retained span, and counts just their sightings.

**Changing a size**
- Once changed, a summary has the size that was asked for, also after it's encoded and decoded. It has the same secret, and what was forgotten stays forgotten.
- It then answers and encodes just like a summary that had that size all along, saw the same, and has the same secret and `retained_since`.
- Giving it the size that it already has changes none of its answers.
- A change never gives up a span: whatever could be counted before it can be counted after it. No call but forgetting or merging moves `retained_since`.
- Lowering never fails.
- A raise is refused just when some retained span isn't counted exactly, and then changes nothing. The failure gives the earliest moment whose span is counted exactly, or is `:no_span_left` if there's none. A decoded copy gets the same failure, with the same moment.
- After forgetting before that moment, the raise is accepted. An accepted raise changes no count.
- A change is a batch: afterward the summary stores just the sightings that are useful at its new size.

**Memory and crashes**
- Each hash in `sightings` is among the smallest for some retained span. So fewer than `size` of the others are both smaller and no older.
- A summary stores just the sightings that were useful at its last batch, and those that wait for the next. At most as many wait as were useful, or 64 if that's more.
- No call panics or loops forever, whatever bytes or times it's given, as long as a size is at least 3, a hash isn't negative and a count to look back for is at least 1.

The proofs are about hashes, so two items that share one count as one. They can't show that different items get different hashes, or different secrets different fingerprints, which is only very likely. They take times and a sender's bytes on trust, so a wrong clock or a forged message can make even an exact count wrong. They assume that memory doesn't run out, and they rely on the claims of Stet's standard library, for SipHash, SHA-256, CRC-32 and the binary format.

## What's only tested
- How close the estimates are, the size of the stated error, and that it's honest. The same goes for the parts of a comparison that aren't exact: the proofs only bound them, and make them add up.
- That the default size is 1,024.
- That changing any one byte of an item changes its hash, and that changing any one byte of a secret gets a merge or a comparison refused.
- That hashes, fingerprints and encoded bytes stay the same from one release to the next.
- That bytes which are cut short or extended are refused, even with a right checksum. Other damage to several bytes can get past the checksum, about once in 4 billion times.
- That the number of useful hashes grows only with the logarithm of the number of items. It can't be proved, since hashes that rise with time are all useful. Then only `forget_before` bounds it.
- That each batch, including a change of size, gives back the memory that's no longer needed, however large the summary once was. test/memory.stet measures the heap.
- The wording of counts and failures.
- That the examples above build, and print what their comments say. Each is a program in examples/.
- That their ways of finding returning clients, restarting and raising copies work. Tests follow each with generated visits and reports.

The tests also compare the package with a model that remembers every sighting, and test/full_size.stet runs 20 million items through two servers, and changes their summary's size. That `look_back_for` gets a count of at least 1, and that a size or a hash is in its range, is checked at run time. The timings above were measured, and nothing checks them. Of the figures for comparisons, test/honest_errors.stet checks that each part is within twice its error 90% of the time, and that a few of the average errors stay under a limit.
