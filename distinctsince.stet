// Estimates how many different items have appeared since any moment, which can be chosen after
// the fact.
//
// The smallest hashes of a span say how many different items it has, since more items crowd them
// closer to 0. A Summary keeps just the hashes that could still be among the smallest for some
// span, each with the time that it was last seen.

pub module

part failures, lemmas/summary

// Hashes, times and sizes can come from another server, so none of them may crash or hang this one.
must not panic
must terminate

import ./estimates
import ./hashing { Hasher, fingerprint_of, hash_of }
import ./overlaps
import ./ranking { covers, is_ordered, is_sketch, rank, sightings_since }
import ./snapshots { Snapshot }

pub type Comparison = overlaps.Comparison
pub type Estimate = estimates.Estimate
pub type Hash = ranking.Hash
pub type Sighting = ranking.Sighting
pub type SketchSize = ranking.SketchSize

// Gives an error of about 3%.
pub const default_size = 1024

// A batch has a fixed cost, which fewer sightings than this wouldn't repay.
const min_batch_size = 64

const earliest_moment = Moment.epoch() - (1 << 59) * 1us
const latest_moment = Moment.epoch() + (1 << 59) * 1us

pub type Summary {
  pub readonly size: SketchSize,

  // The start of the longest span that can be asked about. At first it's the earliest Moment.
  pub readonly retained_since: Moment = earliest_moment,
  hasher: Hasher,

  // The useful sightings as of the last batch, in order of hash.
  settled: List<Sighting> = [],

  // The sightings since then, as they arrived. Each batch starts a new list, since `clear` would
  // keep the room of the largest one.
  pending: List<Sighting> = [],

  // Every sighting that was ever added or merged in. Only claims use it, and it takes no memory.
  pub readonly history: ProofOnly<List<Sighting>> = proof_only([]),
}
  claim is_ordered(@settled)

  // Memory holds just what was useful at the last batch, and at most as much again, or 64.
  // README.md promises that number, so it's written out here to stop `min_batch_size` from growing.
  claim every each in @settled { rank(@settled, each.hash, each.at) < @size }
  claim @pending.size <= max(@settled.size, 64)

  // Nothing is made up, and nothing that matters is lost.
  claim every each in @settled { @history.has(each) }
  claim every each in @pending { @history.has(each) }
  claim every each in @history {
    each.at < @retained_since or @pending.has(each) or covers(@settled, each, @size)
  }

  // A span is only given up by forgetting it, or by merging a summary that has.
  claim every pub method except [forget_before, merge, merge_with_limits] {
    @retained_since == old @retained_since
  }

// Makes an empty summary. Summaries that will be merged need the same secret, which should be kept
// from whoever chooses the items.
pub fn Summary.new(secret: [u8], size: SketchSize = default_size) -> Summary {
  claim result.size == size and result.has_secret(secret) and result.history.is_empty()
  claim every moment: Moment { result.retained_since <= moment }

  Summary { size, hasher: Hasher.new(secret) }
}

// Records that an item was seen. Times may come in any order.
pub fn Summary.add(edit self, item: [u8], at: Moment) {
  claim @history == old @history + [Sighting { hash: @hash(item), at }]
  claim @has_settings_of(old self)

  @add_hash(@hash(item), at)
}

// Counts the different items that were seen at `since` or later. The count is exact if there are
// fewer than `size` of them.
pub fn Summary.count_since(self, since: Moment) -> Estimate fails Forgotten {
  claim fails == (since < @retained_since)
  claim if fails {
    fails Forgotten(reason) and reason.retained_since == @retained_since
  }

  claim if succeeds {
    identical(result, estimates.estimate(@smallest_hashes(since), @size))
  }

  @check_retained(since)
  @estimate(since)
}

// Where a span has to start to reach a count, and what its count then is.
pub data Reach { since: Moment, estimate: Estimate }

// Finds how far back to look for `count` different items: the latest moment whose `count_since` is
// at least that. Returns none if even the longest retained span has fewer.
pub fn Summary.look_back_for(self, count: Int) -> Reach? {
  require count >= 1
  claim if result is some(reach) {
    reach.since >= @retained_since and reach.estimate.count >= count
  }

  claim if result is some(reach) { identical(reach.estimate, @count_since(reach.since)) }

  // A retained span reaches the count just when it starts no later than the moment that's found.
  claim every since: Moment {
    if @count_since(since) returns found {
      (found.count >= count) == (result is some(reach) and since <= reach.since)
    }
  }

  var enough = @retained_since, too_late = latest_moment
  if @estimate(enough).count < count { return none }
  if @estimate(too_late).count >= count { enough = too_late }

  // A shorter span never has a higher count, so a binary search finds the moment.
  while too_late - enough > 1us {
    invariant every since: Moment {
      if @count_since(since) returns found {
        (since > enough or found.count >= count)
          and (since < too_late or enough == latest_moment or found.count < count)
      }
    }

    decreases (too_late - enough).micros()

    middle = enough + (too_late - enough) / 2
    if @estimate(middle).count >= count { enough = middle } else { too_late = middle }
  }

  Reach { since: enough, estimate: @estimate(enough) }
}

// Gives up the spans that start before a moment, for good. It takes constant time, and the memory
// is freed with the next batch.
pub fn Summary.forget_before(edit self, moment: Moment) {
  claim @retained_since == max(old @retained_since, moment)
  claim @history == old @history and @has_settings_of(old self)

  @retained_since = max(@retained_since, moment)
}

// Takes in all that another summary has seen. From then on, this one retains only the spans that
// both of them did. Merging the same summary again changes nothing, and neither does a failure.
pub fn Summary.merge(edit self, other: Summary) fails MergeError {
  claim succeeds == (other.hasher.fingerprint() == @hasher.fingerprint() and other.size >= @size)
  claim (fails :different_secret) == (other.hasher.fingerprint() != @hasher.fingerprint())
  claim if fails { identical(self, old self) }
  claim if succeeds {
    @history == old @history + other.history and @has_settings_of(old self)
  }

  claim if succeeds {
    @retained_since == max(old @retained_since, other.retained_since)
      and every each in @settled { each.at >= @retained_since }
  }

  @check_compatible(other)

  since = max(@retained_since, other.retained_since)
  merged = ranking.compact(@settled, @pending + other.settled + other.pending, since, @size)

  // What either side had dropped is still outranked.
  proof covers_history(self, merged, since, @size)
  proof covers_history(other, merged, since, @size)

  @retained_since = since
  @settled = merged
  @pending = []
  @history = proof_only(@history + other.history)
}

// Merges as `merge` does, unless that would bring in a time after `latest`, or give up a span that
// starts at `earliest` or later. Then it takes nothing from the other summary. The limits are only
// for this call, and never trim what's taken.
pub fn Summary.merge_with_limits(
  edit self,
  other: Summary,
  earliest: Moment? = none,
  latest: Moment? = none,
) fails MergeError | LimitError {
  spec has_other_secret = other.hasher.fingerprint() != (old @hasher).fingerprint()
  spec is_compatible = not has_other_secret and other.size >= old @size
  spec is_ahead = latest is some(limit) and other.has_time_after(limit)
  spec has_forgotten = earliest is some(limit)
    and other.retained_since > limit
    and other.retained_since > old @retained_since

  // It's refused just when there's a reason, and gives the first one, with its time.
  claim succeeds == (is_compatible and not is_ahead and not has_forgotten)
  claim if has_other_secret {
    fails :different_secret
  } else if not is_compatible {
    fails :smaller_size
  } else if is_ahead {
    fails :too_far_ahead(time) and other.is_latest_time(time)
  } else if has_forgotten {
    fails :forgot_too_much(since) and since == other.retained_since
  }

  claim if fails { identical(self, old self) }
  claim if succeeds {
    @history == old @history + other.history
      and @has_settings_of(old self)
      and @retained_since == max(old @retained_since, other.retained_since)
  }

  // `merge` checks this too, but these reasons come before those of the limits.
  @check_compatible(other)

  if latest is some(limit) {
    time = other.latest_time()
    if time > limit { fail LimitError.too_far_ahead(time) }
  }

  if earliest is some(limit) and other.retained_since > max(limit, @retained_since) {
    fail LimitError.forgot_too_much(other.retained_since)
  }

  @merge(other)
}

// Returns bytes to save, or to send to another server. They hold neither the secret nor any item.
pub fn Summary.encode(self) -> List<u8> {
  claim snapshots.spells(result, Snapshot {
    fingerprint: @hasher.fingerprint(),
    size: @size,
    retained_since: @retained_since,
    sightings: @sightings(),
  })

  snapshots.encode(Snapshot {
    fingerprint: @hasher.fingerprint(),
    size: @size,
    retained_since: @retained_since,
    sightings: @sightings(),
  })
}

// Reads what `encode` wrote, given the secret that the summary was made with.
pub fn Summary.decode(encoded: [u8], secret: [u8]) -> Summary fails DecodeError {
  claim if not snapshots.is_intact(encoded) { fails :damaged }
  claim every sent: Snapshot {
    if snapshots.spells(encoded, sent) {
      if sent.fingerprint == fingerprint_of(secret) {
        succeeds and result.is_restored_from(sent, secret)
      } else {
        fails :different_secret
      }
    }
  }

  // Whoever wrote the bytes, a summary is never made up, or taken from one with another secret.
  claim if succeeds {
    snapshots.decode(encoded) is some(found)
      and found.fingerprint == fingerprint_of(secret)
      and result.is_restored_from(found, secret)
  }

  claim if succeeds {
    every each in result.settled + result.pending { each.at >= result.retained_since }
  }

  snapshot = snapshots.decode(encoded) else fail :damaged
  hasher = Hasher.new(secret)
  if snapshot.fingerprint != hasher.fingerprint() { fail :different_secret }

  // Nothing says that the sender's sightings are in order, so they're compacted like new ones.
  Summary {
    size: snapshot.size,
    retained_since: snapshot.retained_since,
    hasher,
    settled: ranking.compact([], snapshot.sightings, snapshot.retained_since, snapshot.size),
    history: proof_only(snapshot.sightings),
  }
}

// Counts the items that two spans share, and those that only one of them has. The first span is
// this summary's, from `since` on, and the second is the other's, which may be the same summary.
// Both are taken at the smaller of their sizes.
pub fn Summary.compare_spans(self, since: Moment, other: Summary, other_since: Moment) -> Comparison
    fails CompareError {
  // laws/comparing.stet says when spans are too uneven, and what the parts are.
  claim if not @has_secret_of(other) {
    fails :different_secret
  } else if since < @retained_since {
    fails :first_forgotten(start) and start == @retained_since
  } else if other_since < other.retained_since {
    fails :second_forgotten(start) and start == other.retained_since
  } else {
    succeeds or fails :too_uneven
  }

  // A merge compares fingerprints, but working out two would take longer than comparing short
  // spans. The keys give the same answer, unless two of them happen to share a 64-bit fingerprint.
  if not @hasher.has_key_of(other.hasher) { fail :different_secret }
  if since < @retained_since { fail :first_forgotten(@retained_since) }
  if other_since < other.retained_since { fail :second_forgotten(other.retained_since) }

  size = min(@size, other.size)
  overlaps.compare(@sketch(since, size), other.sketch(other_since, size), size)
    else fail :too_uneven
}

// Changes the size, up or down, and keeps every span. A raise can't bring back hashes that were
// dropped, so it's refused unless every retained span is counted exactly. To accept the loss,
// forget before the moment that the failure gives, and raise again. A failure changes nothing.
pub fn Summary.resize(edit self, size: SketchSize) fails ResizeError {
  claim if fails { identical(self, old self) }
  claim if succeeds {
    @size == size and @has_secret_of(old self) and @history == old @history
  }

  // It's a batch, so nothing that's forgotten stays in memory.
  claim if succeeds {
    @pending.is_empty() and every each in @settled { each.at >= @retained_since }
  }

  // Only a raise is refused, and only for a span that's full. laws/resizing.stet says so in terms
  // of counts.
  spec before = (old self).sightings()
  claim fails == (size > old @size and sightings_since(before, old @retained_since) >= old @size)
  claim (fails :no_span_left)
    == (size > old @size and sightings_since(before, latest_moment) >= old @size)
  claim if fails :would_forget(start) {
    every since: Moment {
      (since >= start) == (sightings_since(before, since) < old @size)
    }
  }

  // The waiting batch may show that nothing was dropped yet, but a decoded copy couldn't tell. So
  // only the useful sightings decide whether it's refused.
  useful = @sightings()
  if size > @size and ranking.latest_full_start(useful, @size) is some(start) {
    if start == latest_moment { fail :no_span_left }
    fail :would_forget(start + 1us)
  }

  kept = ranking.compact(useful, [], @retained_since, size)
  proof covers_at_new_size(self, useful, kept, size)

  @settled = kept
  @pending = []
  @size = size
}

// Returns the hash that stands for an item.
pub fn Summary.hash(self, item: [u8]) -> Hash {
  claim every secret: List<u8> {
    if @has_secret(secret) { result == hash_of(secret, item) }
  }

  @hasher.hash(item)
}

// Records a hash that `hash` returned. Numbers from elsewhere give sound estimates only if they're
// spread evenly over all of Hash.
pub fn Summary.add_hash(edit self, hash: Hash, at: Moment) {
  claim @history == old @history + [Sighting { hash, at }]
  claim @has_settings_of(old self)

  // An add either joins the waiting batch, or settles it and so lets go of all that's forgotten.
  claim (@settled == old @settled and @pending.size > old @pending.size)
    or (@pending.size == 1 and every each in @settled { each.at >= @retained_since })

  // Settling goes through all that's held, so it waits for a batch that's as large.
  if @pending.size >= max(@settled.size, min_batch_size) { @settle() }

  @pending.push(Sighting { hash, at })
  @history = proof_only(@history + [Sighting { hash, at }])
}

// Returns the smallest `size` hashes that were seen at `since` or later, in rising order, or all of
// them if there are fewer.
pub fn Summary.smallest_hashes(self, since: Moment) -> List<Hash> fails Forgotten {
  claim fails == (since < @retained_since)
  claim if fails {
    fails Forgotten(reason) and reason.retained_since == @retained_since
  }

  claim if succeeds { is_sketch(result, @history, since, @size) }

  @check_retained(since)
  @sketch(since, @size)
}

// Returns each hash that's still useful, with the time that it was last seen, in order of hash.
pub fn Summary.sightings(self) -> List<Sighting> {
  claim is_ordered(result)
  claim every each in result { @history.has(each) and each.at >= @retained_since }
  claim every each in result { rank(result, each.hash, each.at) < @size }
  claim every each in @history { each.at < @retained_since or covers(result, each, @size) }

  // Each time is the latest for its hash, in whatever order they arrived.
  claim every kept in result {
    every each in @history { each.hash != kept.hash or each.at <= kept.at }
  }

  useful = ranking.compact(@settled, @pending, @retained_since, @size)
  proof covers_history(self, useful, @retained_since, @size)
  useful
}

fn Summary.settle(edit self) {
  claim identical(self, Summary { ..old self, settled: @settled, pending: [] })
  claim every each in @settled { each.at >= @retained_since }

  @settled = @sightings()
  @pending = []
}

fn Summary.sketch(self, since: Moment, size: SketchSize) -> List<Hash> {
  proved require since >= @retained_since, size <= @size
  claim is_sketch(result, @history, since, size)

  hashes = ranking.smallest_since(@settled, @pending, since, size)
  proof sketches_history(self, hashes, since, size)
  hashes
}

fn Summary.estimate(self, since: Moment) -> Estimate {
  proved require since >= @retained_since

  // No longer span has a lower count, and no shorter one has a higher count.
  claim every other: Moment {
    if @count_since(other) returns found {
      (other > since or found.count >= result.count)
        and (other < since or found.count <= result.count)
    }
  }

  hashes = @sketch(since, @size)
  proof longer_spans_count_no_less(self, hashes, since)
  estimates.estimate(hashes, @size)
}

fn Summary.check_retained(self, since: Moment) fails Forgotten {
  if since < @retained_since { fail Forgotten { retained_since: @retained_since } }
}

fn Summary.check_compatible(self, other: Summary) fails MergeError {
  // A merge tells secrets apart as `decode` has to, by the fingerprint that encoded bytes carry.
  if other.hasher.fingerprint() != @hasher.fingerprint() { fail :different_secret }
  if other.size < @size { fail :smaller_size }
}

// Returns the later of the newest sighting and the start of the retained span. A retained sighting
// is only dropped for others that are no older, so it's enough to look at those that are held.
fn Summary.latest_time(self) -> Moment {
  claim @is_latest_time(result)

  var latest = @retained_since
  if @settled.max_by(each => each.at) is some(newest) { latest = max(latest, newest.at) }
  if @pending.max_by(each => each.at) is some(newest) { latest = max(latest, newest.at) }
  latest
}

// The claims are written in terms of these definitions, which are never compiled.

spec fn Summary.is_restored_from(self, snapshot: Snapshot, secret: [u8]) -> Bool {
  @has_secret(secret)
    and @size == snapshot.size
    and @retained_since == snapshot.retained_since
    and @history == snapshot.sightings
}

// It was given a sighting after this moment, or its retained span starts after it.
pub spec fn Summary.has_time_after(self, moment: Moment) -> Bool {
  @retained_since > moment or any each in @history { each.at > moment }
}

pub spec fn Summary.is_latest_time(self, moment: Moment) -> Bool {
  not @has_time_after(moment)
    and (@retained_since == moment or any each in @history { each.at == moment })
}

pub spec fn Summary.has_secret(self, secret: [u8]) -> Bool { @hasher.is_keyed_by(secret) }

pub spec fn Summary.has_secret_of(self, other: Summary) -> Bool { identical(@hasher, other.hasher) }

// Two summaries have the same size and the same secret.
pub spec fn Summary.has_settings_of(self, other: Summary) -> Bool {
  @size == other.size and @has_secret_of(other)
}
