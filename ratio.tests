test "thirds and sixths add up exactly" {
  expect Ratio(1, 3).add(Ratio(1, 6)) == Ratio(1, 2)
  expect Ratio(1, 3).sub(Ratio(1, 2)) == Ratio(-1, 6)
  expect Ratio(2, 3).mul(Ratio(9, 4)) == Ratio(3, 2)
  expect Ratio(2, 3).div(Ratio(-4, 9)) == Ratio(3, -2)
}

test "floor rounds down, and says when an Int can't hold the answer" {
  expect Ratio(7, 2).floor() == 3 and Ratio(-7, 2).floor() == -4
  expect Ratio(Int.min_value()).floor() == Int.min_value()
  expect Ratio(Int.max_value()).add(Ratio(1, 2)).floor() == Int.max_value()
  expect Ratio(Int.max_value()).add(Ratio(1)).floor() is none
}

type NonZero = Int where it != 0

test "a value has one form, however it was reached" (a: Int, b: NonZero, c: NonZero, d: NonZero) {
  x = Ratio(a, b)
  y = Ratio(c, d).mul(Ratio(each(1, Int.max_value(), Int.min_value())))
  expect x.add(y).sub(y) == x
  expect x.mul(y).div(y) == x
  expect x.add(y).mul(y) == x.mul(y).add(y.mul(y))
  expect y.numerator().magnitude.gcd(y.denominator().magnitude).to_u64() == 1
}

test "comparing agrees with subtracting" (a: Int, b: NonZero, c: Int, d: NonZero) {
  x = Ratio(a, b)
  y = Ratio(c, d).mul(Ratio(each(1, Int.max_value())))
  expect x.compare(y) == x.sub(y).sign()
  expect x.min(y).compare(x.max(y)) <= 0 and x.min(y).add(x.max(y)) == x.add(y)
}
