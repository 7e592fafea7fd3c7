// How a reserve differs from an earlier one. The rounded figures alone can't tell, since rounding
// can hide a change, or pass a remainder to a year that hasn't changed.

// A case's amount is how far the rounded reserve moved.
pub type Difference = unchanged | too_small | rounding_only(Int) | changed(Int)

pub fn Difference.new(rounded: Int, unrounded: i128) -> Difference {
  claim is_true_to(result, rounded, unrounded)

  if unrounded == 0 {
    if rounded == 0 { :unchanged } else { :rounding_only(rounded) }
  } else {
    if rounded == 0 { :too_small } else { :changed(rounded) }
  }
}

// What a member takes each case to mean, given how far the rounded and unrounded reserves moved.
pub spec fn is_true_to(shown: Difference, rounded: Int, unrounded: i128) -> Bool {
  match shown {
    :unchanged => unrounded == 0 and rounded == 0
    :too_small => unrounded != 0 and rounded == 0
    :rounding_only(amount) => unrounded == 0 and rounded != 0 and amount == rounded
    :changed(amount) => unrounded != 0 and rounded != 0 and amount == rounded
  }
}

pub fn Difference.amount(self) -> Int {
  match self {
    :unchanged | :too_small => 0
    :rounding_only(amount) | :changed(amount) => amount
  }
}

pub fn Difference.words(self) -> Str {
  match self {
    :unchanged => "no change"
    :too_small => "too small to show"
    :rounding_only(_) => "rounding only"
    :changed(_) => ""
  }
}
