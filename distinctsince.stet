// Estimates how many different items have appeared since any moment, which can be chosen after
// the fact.
//
// The smallest hashes of a span say how many different items it has, since more items crowd them
// closer to 0. A Summary keeps just the hashes that could still be among the smallest for some
// span, each with the time that it was last seen.

pub module

import ./estimates
import ./hashing { Hasher }
import ./ranking { is_ordered }
import ./snapshots { Snapshot }

pub type Estimate = estimates.Estimate
pub type Hash = ranking.Hash
pub type Sighting = ranking.Sighting
pub type SketchSize = ranking.SketchSize

// Gives an error of about 3%.
pub const default_size = 1024

// A batch has a fixed cost, which fewer sightings than this wouldn't repay.
const min_batch_size = 64

const earliest_moment = Moment.epoch() - (1 << 59) * 1us
const latest_moment = Moment.epoch() + (1 << 59) * 1us

pub type Summary {
  pub readonly size: SketchSize,

  // The start of the longest span that can be asked about. At first it's the earliest Moment.
  pub readonly retained_since: Moment = earliest_moment,
  hasher: Hasher,

  // The useful sightings as of the last batch, in order of hash.
  settled: List<Sighting> = [],

  // The sightings since then, as they arrived.
  pending: List<Sighting> = [],
}
  claim is_ordered(@settled)

// Where a span has to start to reach a count, and what its count then is.
pub data Reach { since: Moment, estimate: Estimate }

// Part of the span has been forgotten, so a count of it could be too low.
pub data Forgotten { retained_since: Moment }

pub Forgotten is Shown {
  fn text(self) -> Text {
    "the summary has forgotten what it saw before {@retained_since}"
  }
}

pub type MergeError = different_secret | smaller_size

pub MergeError is Shown {
  fn text(self) -> Text {
    match self {
      :different_secret => "the other summary was made with a different secret"
      :smaller_size => "the other summary's size is smaller, so it may lack hashes that are needed"
    }
  }
}

pub type DecodeError = damaged | different_secret

pub DecodeError is Shown {
  fn text(self) -> Text {
    match self {
      :damaged => "the bytes are damaged, or aren't a summary"
      :different_secret => "the summary was made with a different secret"
    }
  }
}

// Makes an empty summary. Summaries that will be merged need the same secret, which should be kept
// from whoever chooses the items.
pub fn Summary.new(secret: [u8], size: SketchSize = default_size) -> Summary {
  Summary { size, hasher: Hasher.new(secret) }
}

// Records that an item was seen. Times may come in any order.
pub fn Summary.add(edit self, item: [u8], at: Moment) { @add_hash(@hash(item), at) }

// Returns the hash that stands for an item.
pub fn Summary.hash(self, item: [u8]) -> Hash { @hasher.hash(item) }

// Records a hash that `hash` returned. Numbers from elsewhere give sound estimates only if they're
// spread evenly over all of Hash.
pub fn Summary.add_hash(edit self, hash: Hash, at: Moment) {
  @pending.push(Sighting { hash, at })

  // Settling goes through all that's held, so it waits for a batch that's as large.
  if @pending.size >= max(@settled.size, min_batch_size) { @settle() }
}

// Takes in all that another summary has seen. From then on, this one retains only the spans that
// both of them did. Merging the same summary again changes nothing, and neither does a failure.
pub fn Summary.merge(edit self, other: Summary) fails MergeError {
  if other.hasher.fingerprint() != @hasher.fingerprint() { fail :different_secret }
  if other.size < @size { fail :smaller_size }

  @retained_since = max(@retained_since, other.retained_since)
  @pending.extend(other.settled)
  @pending.extend(other.pending)
  @settle()
}

// Gives up the spans that start before a moment, for good. It takes constant time, and the memory
// is freed with the next batch.
pub fn Summary.forget_before(edit self, moment: Moment) {
  @retained_since = max(@retained_since, moment)
}

fn Summary.settle(edit self) {
  @settled = @sightings()
  @pending.clear()
}

// Returns each hash that's still useful, with the time that it was last seen, in order of hash.
pub fn Summary.sightings(self) -> List<Sighting> {
  ranking.prune(ranking.combine(@settled, @pending), @retained_since, @size)
}

// Returns the smallest `size` hashes that were seen at `since` or later, in rising order, or all of
// them if there are fewer.
pub fn Summary.smallest_hashes(self, since: Moment) -> List<Hash> fails Forgotten {
  @check_retained(since)
  ranking.smallest_since(@settled, @pending, since, @size)
}

// Counts the different items that were seen at `since` or later. The count is exact if there are
// fewer than `size` of them.
pub fn Summary.count_since(self, since: Moment) -> Estimate fails Forgotten {
  @check_retained(since)
  @estimate(since)
}

// Finds how far back to look for `count` different items: the latest moment whose `count_since` is
// at least that. Returns none if even the longest retained span has fewer.
pub fn Summary.look_back_for(self, count: Int) -> Reach? {
  require count >= 1

  var enough = @retained_since, too_late = latest_moment
  if @estimate(enough).count < count { return none }
  if @estimate(too_late).count >= count { enough = too_late }

  // A shorter span never has a higher count, so a binary search finds the moment.
  while too_late - enough > 1us {
    middle = enough + (too_late - enough) / 2
    if @estimate(middle).count >= count { enough = middle } else { too_late = middle }
  }

  Reach { since: enough, estimate: @estimate(enough) }
}

fn Summary.check_retained(self, since: Moment) fails Forgotten {
  if since < @retained_since { fail Forgotten { retained_since: @retained_since } }
}

fn Summary.estimate(self, since: Moment) -> Estimate {
  estimates.estimate(ranking.smallest_since(@settled, @pending, since, @size), @size)
}

// Returns bytes to save, or to send to another server. They hold neither the secret nor any item.
pub fn Summary.encode(self) -> List<u8> {
  snapshots.encode(Snapshot {
    fingerprint: @hasher.fingerprint(),
    size: @size,
    retained_since: @retained_since,
    sightings: @sightings(),
  })
}

// Reads what `encode` wrote, given the secret that the summary was made with.
pub fn Summary.decode(encoded: [u8], secret: [u8]) -> Summary fails DecodeError {
  snapshot = snapshots.decode(encoded) else fail :damaged
  hasher = Hasher.new(secret)
  if snapshot.fingerprint != hasher.fingerprint() { fail :different_secret }

  // Nothing says that the sender's sightings are in order, so they're settled like new ones.
  var summary = Summary {
    size: snapshot.size,
    retained_since: snapshot.retained_since,
    hasher,
    pending: snapshot.sightings,
  }

  summary.settle()
  summary
}
