import ./reading { Reading }

// Writes a reading as "a-b 3/10", or as just "a" if it has nothing to blend.
pub fn shown<T: Shown + Equal>(place: Reading<T>?) -> Text {
  Reading { behind, ahead, fraction } = place else return "none"
  if behind == ahead and fraction.denominator == 1 { return "{behind}" }
  "{behind}-{ahead} {fraction.numerator}/{fraction.denominator}"
}
