const quarter = Fraction { numerator: 1, denominator: 4 }

expect quarter.to_float() == 0.25

test "blending whole numbers rounds down, in either direction" {
  expect quarter.between(100, 200) == 125
  expect quarter.between(0, 10) == 2
  expect quarter.between(10, 0) == 7
  expect quarter.between(0, -10) == -3
}

test "blending the most distant Ints doesn't overflow" {
  almost_all = Fraction { numerator: (1 << 62) - 2, denominator: (1 << 62) - 1 }
  expect almost_all.between(Int.min_value(), Int.max_value()) == Int.max_value() - 5
  expect almost_all.between(Int.max_value(), Int.min_value()) == Int.min_value() + 4
}
