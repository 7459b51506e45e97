part of proved

// Summaries that cover each other's useful sightings have the same ones.
proof fn same_sightings(a: Summary, b: Summary) {
  require a.size == b.size, can_list(a), can_list(b)
  require every each in a.sightings() { covers(b.sightings(), each, a.size) }
  require every each in b.sightings() { covers(a.sightings(), each, a.size) }
  claim a.sightings() == b.sightings()

  ranking.same_useful(
    a.sightings(),
    b.sightings(),
    max(a.sightings().size, b.sightings().size),
    a.size,
  )
}

// A summary that took in one twin covers all that the other saw.
proof fn inherits(a: Summary, b: Summary, heir: Summary) {
  require are_twins(a, b),
    can_list(heir),
    heir.size <= b.size,
    heir.retained_since >= b.retained_since
  require every each in b.history { heir.history.has(each) }
  claim every each in a.history {
    each.at < heir.retained_since or covers(heir.sightings(), each, heir.size)
  }

  prove every each in a.history {
    if each.at >= heir.retained_since { covers(heir.sightings(), each, heir.size) }
  } by {
    ranking.stays_covered(b.sightings(), heir.sightings(), each, heir.size)
  }
}

// Twins that took in twins have the same useful sightings.
proof fn twins_merge_alike(
  a: Summary,
  b: Summary,
  into_a: Summary,
  into_b: Summary,
  merged_a: Summary,
  merged_b: Summary,
) {
  require are_twins(a, b), are_twins(into_a, into_b), can_list(merged_a), can_list(merged_b)
  require merged_a.history == a.history + into_a.history
  require merged_b.history == b.history + into_b.history
  require merged_a.size == a.size, merged_b.size == a.size, a.size <= into_a.size
  require merged_a.retained_since == max(a.retained_since, into_a.retained_since)
  require merged_b.retained_since == merged_a.retained_since
  claim merged_a.sightings() == merged_b.sightings()

  inherits(a, b, merged_b)
  inherits(b, a, merged_a)
  inherits(into_a, into_b, merged_b)
  inherits(into_b, into_a, merged_a)
  same_sightings(merged_a, merged_b)
}

// The sketch of one twin, at its size or a smaller one, accounts for all that the other saw.
proof fn accounts_for_twin(a: Summary, b: Summary, since: Moment, hashes: [Hash], size: Int) {
  require are_twins(a, b), since >= a.retained_since, 3 <= size <= a.size
  require is_sketch(hashes, a.history, since, size)
  claim every each in b.history { each.at < since or accounts_for(hashes, each.hash, size) }

  prove every each in b.history {
    if each.at >= since { accounts_for(hashes, each.hash, size) }
  } by {
    ranking.accounts_for_covered(hashes, a.sightings(), each, size)
  }
}

proof fn twins_sketch_alike(a: Summary, b: Summary, since: Moment, size: Int) {
  require are_twins(a, b), since >= a.retained_since, 3 <= size <= a.size
  claim every of_a: List<Hash>, of_b: List<Hash> {
    if is_sketch(of_a, a.history, since, size) and is_sketch(of_b, b.history, since, size) {
      of_a == of_b
    }
  } by {
    accounts_for_twin(a, b, since, of_a, size)
    accounts_for_twin(b, a, since, of_b, size)
    same_sketch(of_a, of_b, size)
  }
}

// For each retained sighting of one twin, the other saw one that's no older.
proof fn reaches_as_late(a: Summary, b: Summary) {
  require are_twins(a, b)
  claim every each in a.history {
    each.at < a.retained_since or any other in b.history { other.at >= each.at }
  }
}
