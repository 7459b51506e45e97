part of distinctsince

// Why a call can be refused, and how each reason is worded.

// Part of the span has been forgotten, so a count of it could be too low.
pub data Forgotten { retained_since: Moment }

pub Forgotten is Shown {
  fn text(self) -> Text {
    "the summary has forgotten what it saw before {@retained_since}"
  }
}

pub type MergeError = different_secret | smaller_size

pub MergeError is Shown {
  fn text(self) -> Text {
    match self {
      :different_secret => "the other summary was made with a different secret"
      :smaller_size => "the other summary's size is smaller, so it may lack hashes that are needed"
    }
  }
}

// The other summary is outside a merge's limits. These aren't cases of MergeError, so that a caller
// who gives no limits doesn't have to handle them.
pub type LimitError =
  | too_far_ahead(Moment)    // The later of its newest sighting and the start of its retained span.
  | forgot_too_much(Moment)  // The start of its retained span.

pub LimitError is Shown {
  fn text(self) -> Text {
    match self {
      :too_far_ahead(time) => "the other summary is too far ahead, with a time of {time}"
      :forgot_too_much(since) => "the other summary has forgotten too much, and starts at {since}"
    }
  }
}

// Why two spans can't be compared. A Moment is the start of that summary's retained span.
pub type CompareError =
  | different_secret
  | first_forgotten(Moment)
  | second_forgotten(Moment)
  | too_uneven

pub CompareError is Shown {
  fn text(self) -> Text {
    match self {
      :different_secret => "the two summaries were made with different secrets"
      :first_forgotten(since) => "the first summary has forgotten what it saw before {since}"
      :second_forgotten(since) => "the second summary has forgotten what it saw before {since}"
      :too_uneven => "the spans are too uneven to tell what they share"
    }
  }
}

// A raise is refused, since a span that isn't counted exactly may lack hashes that it would need.
pub type ResizeError =
  | would_forget(Moment)  // The earliest moment whose span is counted exactly.
  | no_span_left          // None is, which takes `size` hashes at the very last Moment.

pub ResizeError is Shown {
  fn text(self) -> Text {
    match self {
      :would_forget(since) => "raising the summary's size would lose what it saw before {since}"
      :no_span_left => "the summary counts no span exactly, so raising its size would leave none"
    }
  }
}

pub type DecodeError = damaged | different_secret

pub DecodeError is Shown {
  fn text(self) -> Text {
    match self {
      :damaged => "the bytes are damaged, or aren't a summary"
      :different_secret => "the summary was made with a different secret"
    }
  }
}
