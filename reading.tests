import ./helpers { largest }

const quarter = Fraction { numerator: 1, denominator: 4 }

expect quarter.to_float() == 0.25

fn float_of(numerator: Distance, denominator: Distance) -> F64 {
  Fraction { numerator, denominator }.to_float()
}

test "a fraction's float has an F64's precision" {
  expect float_of(0, 1) == 0.0 and float_of(0, 7) == 0.0
  expect float_of(3, 4) == 0.75 and float_of(50, 200) == 0.25
  expect float_of(1, 10) == 0.1 and float_of(2, 3) == 0.6666666666666666
  expect float_of(999_999_999, 1_000_000_000) == 0.999999999
}

test "on the longest stretch, a float can round up to 1, but not down to 0" {
  expect float_of(1, largest) == 2.168404344971009e-19
  expect float_of(largest - 1, largest) == 1.0
}

test "a float never goes back along a stretch" (a: Distance, b: Distance) {
  (covered, span) = (min(a, b), max(a, b))
  if 0 < covered < span {
    expect float_of(covered - 1, span) <= float_of(covered, span)
  }
}

test "blending whole numbers rounds down, in either direction" {
  expect quarter.between(100, 200) == 125
  expect quarter.between(0, 10) == 2
  expect quarter.between(10, 0) == 7
  expect quarter.between(0, -10) == -3
}

test "blending the most distant Ints doesn't overflow" {
  almost_all = Fraction { numerator: largest - 1, denominator: largest }
  expect almost_all.between(Int.min_value(), Int.max_value()) == Int.max_value() - 5
  expect almost_all.between(Int.max_value(), Int.min_value()) == Int.min_value() + 4
}
