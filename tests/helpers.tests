// What more than one file of tests needs. Every summary here has the secret "secret", unless it's
// given another.
import distinctsince {
  Comparison, Estimate, Forgotten, ResizeError, Sighting, Summary, default_size,
}
import /model

// A sum of times stops at the end of their range.
pub const earliest_moment = Moment.epoch() - Duration.from_seconds(Int.max_value())
pub const latest_moment = Moment.epoch() + Duration.from_seconds(Int.max_value())

pub const midnight = Moment.from_seconds(1_799_280_000)  // The start of 7 January 2027.

pub fn at(hour: Int, minute: Int) -> Moment { midnight + hour * 1h + minute * 1m }

pub fn summary_of(sightings: [Sighting], size: Int = 3) -> Summary {
  var summary = Summary.new("secret", size)
  for sighting in sightings { summary.add_hash(sighting.hash, sighting.at) }
  summary
}

// Clients come one at a time from 11:00, and 50,000 of them take an hour.
pub fn arrival(client: Int) -> Moment { at(11, 0) + client * 72ms }

pub fn see_clients(edit summary: Summary, from: Int, to: Int) {
  for n in from..to { summary.add("client {n}", arrival(n)) }
}

pub fn saw_clients(from: Int, to: Int, size: Int = default_size) -> Summary {
  var summary = Summary.new("secret", size)
  see_clients(edit summary, from, to)
  summary
}

pub fn forgot_before(moment: Moment, secret: Str = "secret") -> Summary {
  var summary = Summary.new(secret)
  summary.forget_before(moment)
  summary
}

// The summary as another server would receive it.
pub fn decoded_copy(summary: Summary) -> Summary { Summary.decode(summary.encode(), "secret") }

// The change of size is refused for this reason and changes nothing, or else is accepted.
pub fn expect_resize(edit summary: Summary, size: Int, refusal: ResizeError?) {
  if refusal is some(reason) {
    before = copy summary
    expect summary.resize(size) fails ResizeError(given) and given == reason
    expect summary.size == before.size and summary.encode() == before.encode()
  } else {
    expect summary.resize(size) succeeds
  }
}

// The summary answers as the model does for these sightings, at each of these moments.
pub fn expect_agreement(summary: Summary, history: [Sighting], moments: [Moment]) {
  expect summary.sightings() == model.useful(history, summary.size)
  for since in moments {
    if since < summary.retained_since {
      expect summary.count_since(since) fails Forgotten { .. }
      continue
    }

    expect summary.smallest_hashes(since) == model.fresh_sketch(history, since, summary.size)

    truth = model.distinct_since(history, since).size
    found = summary.count_since(since)
    expect found.is_exact == (truth < summary.size)
    expect if found.is_exact { found.count == truth } else { found.count >= summary.size }
  }
}

pub fn parts_of(found: Comparison) -> List<Estimate> {
  [found.shared, found.first_only, found.second_only]
}

pub fn exact_counts(found: Comparison) -> List<Int> {
  expect parts_of(found).all(part => part.is_exact and part.standard_error == 0.0)
  parts_of(found).map(part => part.count)
}
