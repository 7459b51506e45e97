part of ranking

spec fn times_since(times: [Moment], since: Moment) -> Int { times.count(at => at >= since) }

spec fn sightings_since(sightings: [Sighting], since: Moment) -> Int {
  sightings.count(each => each.at >= since)
}

// What changes when a sighting is kept whose hash is larger than all those so far.
proof fn effect_of_push(kept: [Sighting], next: Sighting) {
  require every each in kept { each.hash < next.hash }
  claim rank(kept, next.hash, next.at) == sightings_since(kept, next.at)
  claim every hash: Hash, at: Moment {
    if hash <= next.hash { rank(kept + [next], hash, at) == rank(kept, hash, at) }
  }

  claim every since: Moment {
    sightings_since(kept + [next], since) == sightings_since(kept, since) + Int(next.at >= since)
  }
}
