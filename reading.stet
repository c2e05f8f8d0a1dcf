// What a trail answers when it's asked about a place, and the numbers that it's measured in.

// A whole number of the caller's own units. The limit lets a follower's distance and a reversing
// allowance add up in an Int. It doesn't limit how far a leader travels in all.
pub type Distance = Int where 0 <= it <= max_distance

pub const max_distance = (1 << 62) - 1

// A place on the trail, which is `fraction` of the way from `behind` to `ahead`. Where there's
// nothing to blend, both are the same sample. They're borrowed from the trail, and not copied.
pub data Reading<T> { behind: read T, ahead: read T, fraction: Fraction }

// An exact fraction that's at least 0 and less than 1. It isn't reduced: the denominator is the
// distance between a reading's two samples, and the numerator is how much of that is covered.
pub data Fraction { numerator: Distance, denominator: Distance } where numerator < denominator

// Returns the fraction as a float, for blending floats. That may round it, even up to 1.
pub fn Fraction.to_float(self) -> F64 {
  claim 0.0 <= result <= 1.0
  claim (result == 0.0) == (@numerator == 0)

  // Scaling it back up gives the distance that's covered, to within a few roundings of an F64.
  claim (result * F64(@denominator) - F64(@numerator)).abs() <= 1e-15 * F64(@numerator)

  F64(@numerator) / F64(@denominator)
}

// Returns the whole number that's this fraction of the way from `start` to `end`, rounded down. It
// can't overflow, whatever the two are.
pub fn Fraction.between(self, start: Int, end: Int) -> Int {
  spec exact = start * @denominator + (end - start) * @numerator

  claim result * @denominator <= exact < (result + 1) * @denominator
  claim min(start, end) <= result <= max(start, end)

  Int(start + ((i128(end) - start) * @numerator).floor_div(@denominator))
}

// Whether a place is exactly on one sample, with nothing to blend.
pub spec fn is_on<T: Owned>(place: Reading<T>?, sample: T) -> Bool {
  is_between(place, sample, sample, 0, 1)
}

// Whether a place is `covered` of the way along a stretch of `span` between two samples.
pub spec fn is_between<T: Owned>(
  place: Reading<T>?,
  behind: T,
  ahead: T,
  covered: Int,
  span: Int,
) -> Bool {
  place is some(found)
    and identical(found.behind, behind)
    and identical(found.ahead, ahead)
    and found.fraction.numerator == covered
    and found.fraction.denominator == span
}

// Whether a sample is one of a place's two.
pub spec fn shows<T: Owned>(place: Reading<T>?, sample: T) -> Bool {
  place is some(found) and (identical(found.behind, sample) or identical(found.ahead, sample))
}
