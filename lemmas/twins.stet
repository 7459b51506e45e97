part of proved

// Summaries that cover each other's useful sightings have the same ones.
proof fn same_sightings(a: Summary, b: Summary) {
  require a.size == b.size, can_list(a), can_list(b)
  require every each in a.sightings() { covers(b.sightings(), each, a.size) }
  require every each in b.sightings() { covers(a.sightings(), each, a.size) }
  claim a.sightings() == b.sightings()

  ranking.same_useful(
    a.sightings(),
    b.sightings(),
    max(a.sightings().size, b.sightings().size),
    a.size,
  )
}

// A summary that took in one twin covers all that the other saw.
proof fn inherits(a: Summary, b: Summary, heir: Summary) {
  require are_twins(a, b),
    can_list(heir),
    heir.size <= b.size,
    heir.retained_since >= b.retained_since
  require every each in b.history { heir.history.has(each) }
  claim every each in a.history {
    each.at < heir.retained_since or covers(heir.sightings(), each, heir.size)
  }

  prove every each in a.history {
    if each.at >= heir.retained_since { covers(heir.sightings(), each, heir.size) }
  } by {
    ranking.stays_covered(b.sightings(), heir.sightings(), each, heir.size)
  }
}

// The sketch of one twin accounts for all that the other saw.
proof fn accounts_for_twin(a: Summary, b: Summary, since: Moment, hashes: [Hash]) {
  require are_twins(a, b), since >= a.retained_since, is_sketch(hashes, a.history, since, a.size)
  claim every each in b.history { each.at < since or accounts_for(hashes, each.hash, a.size) }

  prove every each in b.history {
    if each.at >= since { accounts_for(hashes, each.hash, a.size) }
  } by {
    ranking.accounts_for_covered(hashes, a.sightings(), each, a.size)
  }
}

// For each retained sighting of one twin, the other saw one that's no older.
proof fn reaches_as_late(a: Summary, b: Summary) {
  require are_twins(a, b)
  claim every each in a.history {
    each.at < a.retained_since or any other in b.history { other.at >= each.at }
  }
}
