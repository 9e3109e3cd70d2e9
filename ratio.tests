import system

test "thirds and sixths add up exactly" {
  expect Ratio(1, 3).add(Ratio(1, 6)) == Ratio(1, 2)
  expect Ratio(1, 3).sub(Ratio(1, 2)) == Ratio(-1, 6)
  expect Ratio(2, 3).mul(Ratio(9, 4)) == Ratio(3, 2)
  expect Ratio(2, 3).div(Ratio(-4, 9)) == Ratio(3, -2)
}

test "floor rounds down, and says when an Int can't hold the answer" {
  expect Ratio(7, 2).floor() == 3 and Ratio(-7, 2).floor() == -4
  expect Ratio(Int.min_value()).floor() == Int.min_value()
  expect Ratio(Int.max_value()).add(Ratio(1, 2)).floor() == Int.max_value()
  expect Ratio(Int.max_value()).add(Ratio(1)).floor() is none
}

type NonZero = Int where it != 0

test "a value has one form, however it was reached" (a: Int, b: NonZero, c: NonZero, d: NonZero) {
  x = Ratio(a, b)
  y = Ratio(c, d).mul(Ratio(each(1, Int.max_value(), Int.min_value())))
  expect x.add(y).sub(y) == x
  expect x.mul(y).div(y) == x
  expect x.add(y).mul(y) == x.mul(y).add(y.mul(y))
  expect y.numerator().magnitude.gcd(y.denominator().magnitude).to_u64() == 1
}

test "comparing agrees with subtracting" (a: Int, b: NonZero, c: Int, d: NonZero) {
  x = Ratio(a, b)
  y = Ratio(c, d).mul(Ratio(each(1, Int.max_value())))
  expect x.compare(y) == x.sub(y).sign()
  expect x.min(y).compare(x.max(y)) <= 0 and x.min(y).add(x.max(y)) == x.add(y)
}

test "whole numbers, fractions and decimals are read exactly" {
  expect Ratio.parse("+3") == Ratio(3)
  expect Ratio.parse("-14/4") == Ratio(-7, 2)
  expect Ratio.parse("-0.125") == Ratio(-1, 8)
  expect Ratio.parse(".5") == Ratio(1, 2)
}

test "other text is refused" {
  text =
    each("", "-", ".", "1/0", "1/-2", "--1", "-+1", "++1", "1/2/3", "1.5/2", "1.2.3", " 1", "1e3")
  expect Ratio.parse(text) is none
}

test "a literal is a Ratio" {
  tenth: Ratio = "0.1"
  expect tenth.add("0.2") == Ratio(3, 10)
  expect "{tenth} {tenth.mul("-20")}" == "1/10 -2"
  expect tenth.to_float() == 0.1
}

test "a float is rounded once, however long the fraction is" {
  var huge = Ratio(10)
  for _ in 0..9 { huge = huge.mul(huge) }

  expect huge.add("1").div(huge.mul("3")).to_float() == 1.0 / 3.0
  expect Ratio(1).div(huge).to_float() == 0.0
  expect huge.to_float() is none and huge.neg().to_float() is none
}

test "what's printed reads back" (a: Int, b: NonZero) {
  square = Ratio(a, b).mul(Ratio(a, b))
  expect Ratio.parse("{square}") == square and Ratio.parse("{square.neg()}") == square.neg()
}

test "by default a number may have 5,000 digits, and no more" {
  longest = "7".repeat(5000)
  expect Ratio.parse("{longest}/{longest}") == Ratio(1)
  expect Ratio.parse(each("7{longest}", "1/7{longest}", "7.{longest}")) is none
}

test "a caller can choose the limit on digits" {
  text = each("123", "-123", "+123", "123/7", "7/123", "1.23")
  expect Ratio.parse(text, max_digits: 3) is not none and Ratio.parse(text, max_digits: 2) is none
}

test "with no limit, a time of any size reads back" {
  var time = Ratio(each(2, -2), 3)
  for _ in 0..14 { time = time.mul(time.max(time.neg())) }

  expect Ratio.parse("{time}") is none
  expect Ratio.parse("{time}", system.no_limit) == time
}

// `==` compares forms, so it's only right if each number has just one.
test "a result is in lowest terms, and small if it fits" (a: Int, b: NonZero, c: NonZero) {
  large = Ratio(c).mul(Ratio(Int.max_value())).mul(Ratio(Int.min_value()))
  (x, y) = (Ratio(a, b).mul(each(Ratio(1), large)), Ratio(b, c).div(each(Ratio(1), large)))
  for number in [x.add(y), x.sub(y), x.mul(y), x.div(y), x.neg()] {
    (top, bottom) = (number.numerator(), number.denominator())
    expect top.magnitude.gcd(bottom.magnitude).to_u64() == 1 and bottom.sign() > 0
    fits = top.abs().to_int() is not none and bottom.to_int() is not none
    expect (number.form is :small(_)) == fits
  }
}
