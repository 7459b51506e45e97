part of proved

// Two summaries are twins if they have the same settings, retained span and useful sightings. Twins
// give the same answers, a decoded summary is the twin of the one that was sent, and every call
// keeps twins so. Therefore going through bytes, at any point and however often, changes no answer.
spec fn are_twins(a: Summary, b: Summary) -> Bool {
  a.has_settings_of(b)
    and a.retained_since == b.retained_since
    and can_list(a)
    and can_list(b)
    and a.sightings() == b.sightings()
}

pub proof fn arrives_as_a_twin(sent: Summary, secret: [u8]) {
  require sent.has_secret(secret)
  claim if Summary.decode(sent.encode(), secret) returns received and can_list(received) {
    are_twins(received, sent)
  }

  if Summary.decode(sent.encode(), secret) returns received and can_list(received) {
    same_sightings(received, sent)
  }
}

pub proof fn twins_count_alike(a: Summary, b: Summary, since: Moment) {
  require are_twins(a, b), since >= a.retained_since
  claim a.smallest_hashes(since) == b.smallest_hashes(since)
  claim identical(a.count_since(since), b.count_since(since))

  twins_sketch_alike(a, b, since, a.size)
}

pub proof fn twins_encode_alike(a: Summary, b: Summary) {
  require are_twins(a, b)
  claim a.encode() == b.encode()
}

pub proof fn twins_look_back_alike(a: Summary, b: Summary, count: Int) {
  require are_twins(a, b), can_count(a), can_count(b), count >= 1
  claim identical(a.look_back_for(count), b.look_back_for(count))

  if a.look_back_for(count) is some(reach) { twins_count_alike(a, b, reach.since) }
  if b.look_back_for(count) is some(reach) { twins_count_alike(a, b, reach.since) }
}

pub proof fn twins_compare_alike(
  a: Summary,
  twin_of_a: Summary,
  a_since: Moment,
  b: Summary,
  twin_of_b: Summary,
  b_since: Moment,
) {
  require are_twins(a, twin_of_a), are_twins(b, twin_of_b), can_compare(a, a_since, b, b_since)
  claim (a.compare_spans(a_since, b, b_since) succeeds)
    == (twin_of_a.compare_spans(a_since, twin_of_b, b_since) succeeds)
  claim if a.compare_spans(a_since, b, b_since) returns parts
      and twin_of_a.compare_spans(a_since, twin_of_b, b_since) returns of_twins {
    identical(parts, of_twins)
  }

  twins_sketch_alike(a, twin_of_a, a_since, min(a.size, b.size))
  twins_sketch_alike(b, twin_of_b, b_since, min(a.size, b.size))
}

pub fn adding_keeps_twins(edit a: Summary, edit b: Summary, hash: Hash, at: Moment) {
  proved require are_twins(a, b)
  claim if can_list(a) and can_list(b) { are_twins(a, b) }

  a.add_hash(hash, at)
  b.add_hash(hash, at)
  proof if can_list(a) and can_list(b) {
    inherits(old a, old b, b)
    inherits(old b, old a, a)
    same_sightings(a, b)
  }
}

pub fn forgetting_keeps_twins(edit a: Summary, edit b: Summary, moment: Moment) {
  proved require are_twins(a, b)
  claim if can_list(a) and can_list(b) { are_twins(a, b) }

  a.forget_before(moment)
  b.forget_before(moment)
  proof if can_list(a) and can_list(b) {
    inherits(old a, old b, b)
    inherits(old b, old a, a)
    same_sightings(a, b)
  }
}

// Returns whether both changes were refused for the same reason and moment, or neither.
pub fn resizing_keeps_twins(edit a: Summary, edit b: Summary, size: SketchSize) -> Bool {
  proved require are_twins(a, b)
  claim result
  claim if can_list(a) and can_list(b) { are_twins(a, b) }

  of_a = refusal_to_resize(edit a, size)
  of_b = refusal_to_resize(edit b, size)
  of_a == of_b
}

fn refusal_to_resize(edit summary: Summary, size: SketchSize) -> ResizeError? {
  summary.resize(size) catch reason { return reason }
  none
}

pub fn merging_keeps_twins(edit a: Summary, edit b: Summary, into_a: Summary, into_b: Summary)
    fails MergeError {
  proved require are_twins(a, b), are_twins(into_a, into_b)
  claim if can_list(a) and can_list(b) { are_twins(a, b) }

  a.merge(into_a)
  b.merge(into_b)
  proof if can_list(a) and can_list(b) { twins_merge_alike(old a, old b, into_a, into_b, a, b) }
}

// Returns whether the limits refused both merges for the same reason and time, or neither.
pub fn limits_keep_twins(
  edit a: Summary,
  edit b: Summary,
  into_a: Summary,
  into_b: Summary,
  earliest: Moment?,
  latest: Moment?,
) -> Bool fails MergeError {
  proved require are_twins(a, b), are_twins(into_a, into_b)
  claim if succeeds { result }
  claim if can_list(a) and can_list(b) { are_twins(a, b) }

  proof reaches_as_late(into_a, into_b)
  proof reaches_as_late(into_b, into_a)
  of_a = refusal_by_limits(edit a, into_a, earliest, latest)
  of_b = refusal_by_limits(edit b, into_b, earliest, latest)
  proof if of_a is none and can_list(a) and can_list(b) {
    twins_merge_alike(old a, old b, into_a, into_b, a, b)
  }

  of_a == of_b
}

fn refusal_by_limits(
  edit summary: Summary,
  other: Summary,
  earliest: Moment?,
  latest: Moment?,
) -> LimitError? fails MergeError {
  summary.merge_with_limits(other, earliest, latest) catch LimitError(reason) { return reason }
  none
}
