// Exact fractions of any size, for times, speeds and weights.
//
// A few dozen tempo changes are enough to take a common denominator past 64 bits, so a fraction
// that outgrows an Int moves to big integers, and moves back when it fits again.

import big { Integer, Nat }
import type_parts { Nothing }

import ./rational { Rational }

// A fraction in lowest terms. Each value has only one form, so `==` compares values.
pub type Ratio { form: Form }

Ratio is Equal

// A literal is a constant, and a constant can't hold a Frozen.
type Form = small(Small) | large(Box<Large>)

// The least Int is left to Large, because it can't be negated.
data Small { top: Int, bottom: Int } where top > Int.min_value() and bottom > 0

type Large { top: Integer, bottom: Integer }
  claim @bottom.value() > 0

Large is Equal

// The numerator and the denominator, as claims see them.
pub spec fn Ratio.top(self) -> Int {
  match @form {
    :small(small) => small.top
    :large(large) => large.top.value()
  }
}

pub spec fn Ratio.bottom(self) -> Int {
  claim result > 0

  match @form {
    :small(small) => small.bottom
    :large(large) => large.bottom.value()
  }
}

// The number that this stands for.
internal spec fn Ratio.value(self) -> Rational {
  opaque

  claim (result.top < 0) == (@top() < 0) and (result.top > 0) == (@top() > 0)

  Rational(@top(), @bottom())
}

// Whether this has the value of top / bottom, which needn't be in lowest terms.
pub spec fn Ratio.is_exactly(self, top: Int, bottom: Int) -> Bool {
  @top() * bottom == top * @bottom()
}

pub spec fn Ratio.is_below(self, other: Ratio) -> Bool {
  opaque

  @top() * other.bottom() < other.top() * @bottom()
}

pub spec fn Ratio.is_sum_of(self, a: Ratio, b: Ratio) -> Bool {
  @is_exactly(a.top() * b.bottom() + b.top() * a.bottom(), a.bottom() * b.bottom())
}

// `Ratio(3, 2)` is three halves, and `Ratio(3)` is three.
pub fn Ratio.new(numerator: Int, denominator: Int = 1) -> Ratio {
  require denominator != 0
  claim result.is_exactly(numerator, denominator)
  claim if denominator > 0 { result.value() == Rational(numerator, denominator) } by {
    has_value(result, numerator, denominator)
  }

  if denominator > 0 {
    reduce(numerator, denominator)
  } else {
    reduce(-i128(numerator), -i128(denominator))
  }
}

pub fn Ratio.numerator(self) -> Integer {
  claim result.value() == @top()

  match @form {
    :small(small) => Integer.from_int(small.top)
    :large(large) => large.top
  }
}

// This is always positive.
pub fn Ratio.denominator(self) -> Integer {
  claim result.value() == @bottom()

  match @form {
    :small(small) => Integer.from_int(small.bottom)
    :large(large) => large.bottom
  }
}

// Returns -1, 0 or 1, as this is negative, zero or positive.
pub fn Ratio.sign(self) -> Int {
  claim result == sign_of(@top())

  match @form {
    :small(small) => small.top.sign()
    :large(large) => large.top.sign()
  }
}

// Returns -1, 0 or 1, as this is less than, equal to or greater than `other`.
pub fn Ratio.compare(self, other: Ratio) -> Int {
  claim result == sign_of(@top() * other.bottom() - other.top() * @bottom())
  claim (result < 0) == @is_below(other) and (result > 0) == other.is_below(self)

  if @form is :small(a) and other.form is :small(b) {
    return Int((i128(a.top) * b.bottom - i128(b.top) * a.bottom).sign())
  }

  @numerator().mul(other.denominator()).compare(other.numerator().mul(@denominator()))
}

pub fn Ratio.min(self, other: Ratio) -> Ratio {
  if @compare(other) <= 0 { self } else { other }
}

pub fn Ratio.max(self, other: Ratio) -> Ratio {
  if @compare(other) >= 0 { self } else { other }
}

pub fn Ratio.neg(self) -> Ratio {
  claim result.top() == -@top() and result.bottom() == @bottom()
  claim result.value() == @value().negated() by { rational.negating_a_fraction(@top(), @bottom()) }

  match @form {
    :small(small) => Ratio { form: :small(Small { ..small, top: -small.top }) }
    :large(large) => from_lowest_terms(large.top.neg(), @denominator())
  }
}

pub fn Ratio.add(self, other: Ratio) -> Ratio {
  claim result.is_sum_of(self, other)
  claim result.is_below(self) == (other.top() < 0) by { sum_has_value(result, self, other) }
  claim result.value() == @value().plus(other.value())

  if @form is :small(a) and other.form is :small(b) {
    return reduce(i128(a.top) * b.bottom + i128(b.top) * a.bottom, i128(a.bottom) * b.bottom)
  }

  top = @numerator().mul(other.denominator()).add(other.numerator().mul(@denominator()))
  reduce_large(top, @denominator().mul(other.denominator()))
}

pub fn Ratio.sub(self, other: Ratio) -> Ratio {
  claim result.is_exactly(
    @top() * other.bottom() - other.top() * @bottom(),
    @bottom() * other.bottom(),
  )
  claim result.value() == @value().minus(other.value())

  @add(other.neg())
}

pub fn Ratio.mul(self, other: Ratio) -> Ratio {
  claim result.is_exactly(@top() * other.top(), @bottom() * other.bottom())
  claim result.value() == @value().times(other.value()) by {
    product_has_value(result, self, other)
  }

  if @form is :small(a) and other.form is :small(b) {
    return reduce(i128(a.top) * b.top, i128(a.bottom) * b.bottom)
  }

  reduce_large(@numerator().mul(other.numerator()), @denominator().mul(other.denominator()))
}

pub fn Ratio.div(self, divisor: Ratio) -> Ratio {
  require divisor.sign() != 0
  claim result.is_exactly(@top() * divisor.bottom(), @bottom() * divisor.top())
  claim result.value() == @value().over(divisor.value())

  @mul(divisor.reciprocal())
}

fn Ratio.reciprocal(self) -> Ratio {
  require @sign() != 0
  claim result.top() == sign_of(@top()) * @bottom() and result.bottom() == sign_of(@top()) * @top()
  claim result.value() == @value().inverse() by { rational.inverting_a_fraction(@top(), @bottom()) }

  match @form {
    :small(Small { top, bottom }) => Ratio {
      form: :small(Small { top: top.sign() * bottom, bottom: top.abs() }),
    }
    :large(large) => from_lowest_terms(large.bottom.mul_int(@sign()), large.top.abs())
  }
}

// Rounds down to a whole number. Returns none if that doesn't fit in an Int.
pub fn Ratio.floor(self) -> Int? {
  claim if result is some(whole) { whole * @bottom() <= @top() < (whole + 1) * @bottom() }
  claim (result is not none)
    == (Int.min_value() * @bottom() <= @top() < (Int.max_value() + 1) * @bottom())

  match @form {
    :small(small) => small.top.floor_div(small.bottom)
    :large(large) => {
      division = large.top.div_rem_floor(large.bottom) else panic("a denominator is never 0")
      division.quotient.to_int()
    }
  }
}

// Returns the nearest float, or none if that would be infinite.
pub fn Ratio.to_float(self) -> F64? { @numerator().divide_to_float(@denominator()) }

// Reads a whole number, a fraction or a decimal, such as "3", "-7/2" or "0.125". Returns none for
// anything else, or if a numerator, a denominator or a decimal has more than `max_digits` digits,
// since that's slow to read. For text that you trust, pass `system.no_limit`.
pub fn Ratio.parse(text: Str, max_digits: Size = big.max_decimal_digits) -> Ratio? {
  if text.strip_prefix("-") is some(rest) { return (try parse_unsigned(rest, max_digits)).neg() }
  parse_unsigned(text.trim_prefix("+"), max_digits)
}

fn parse_unsigned(text: Str, max_digits: Size) -> Ratio? {
  if text.cut('/') is (top, some(bottom)) {
    divisor = try parse_digits(bottom, max_digits)
    if divisor.is_zero() { return none }
    return reduce_large(try parse_digits(top, max_digits), divisor)
  }

  (whole, after_point) = text.cut('.')
  places = after_point else ""
  reduce_large(try parse_digits(whole + places, max_digits), Integer.from_int(10).pow(places.size))
}

fn parse_digits(digits: Str, max_digits: Size) -> Integer? {
  (try Nat.parse_decimal(digits, max_digits)).to_integer()
}

pub Ratio is Shown {
  fn text(self) -> Text {
    if @denominator().to_int() == 1 { "{@numerator()}" } else { "{@numerator()}/{@denominator()}" }
  }
}

// Where a Ratio is expected, a literal such as "3/2" is one. It's read when the program is built.
pub Ratio is FromLiteral<()> {
  fn plan(pieces: [Str], _known: [Nothing?]) -> Ratio fails Refused {
    Ratio.parse(pieces[0]) else fail Refused { message: `a Ratio looks like "3", "7/2" or "0.125"` }
  }

  fn fill(plan: Ratio, .._holes: ()) -> Ratio { plan }
}

fn reduce(top: i128, bottom: i128) -> Ratio {
  require bottom > 0
  claim result.is_exactly(top, bottom)

  if not (Int.min_value() < top <= Int.max_value() and bottom <= Int.max_value()) {
    return reduce_large(Integer.from_i128(top), Integer.from_i128(bottom))
  }

  if bottom == 1 {
    return Ratio { form: :small(Small { top: Int(top), bottom: 1 }) }
  }

  common = Int(top).gcd(Int(bottom))
  Ratio { form: :small(Small { top: Int(top) / common, bottom: Int(bottom) / common }) }
}

fn reduce_large(top: Integer, bottom: Integer) -> Ratio {
  require bottom.sign() > 0
  claim result.is_exactly(top.value(), bottom.value())

  common = top.magnitude.gcd(bottom.magnitude).to_integer()
  from_lowest_terms(divide_exactly(top, common), divide_exactly(bottom, common))
}

// The big package's gcd isn't proved, so this checks that it really is a factor.
fn divide_exactly(number: Integer, factor: Integer) -> Integer {
  claim result.value() * factor.value() == number.value()

  if number.div_rem_floor(factor) is some(division) and division.remainder.is_zero() {
    return division.quotient
  }

  panic("a common factor leaves no remainder")
}

fn from_lowest_terms(take top: Integer, take bottom: Integer) -> Ratio {
  require bottom.sign() > 0
  claim result.top() == top.value() and result.bottom() == bottom.value()

  if top.to_int() is some(small_top)
      and small_top > Int.min_value()
      and bottom.to_int() is some(small_bottom) {
    return Ratio { form: :small(Small { top: small_top, bottom: small_bottom }) }
  }

  Ratio { form: :large(Box.of(Large { top, bottom })) }
}

pub spec fn sign_of(number: Int) -> Int {
  if number < 0 { -1 } else if number == 0 { 0 } else { 1 }
}

pub proof fn order_is_one_way(a: Ratio, b: Ratio) {
  about a.is_below(b)
  claim not (a.is_below(b) and b.is_below(a))
}

// A fraction compares with a whole number in the same way, whether or not it's in lowest terms.
pub proof fn reducing_keeps_order(reduced: Ratio, top: Int, bottom: Int, whole: Int) {
  require bottom > 0, reduced.is_exactly(top, bottom)
  claim sign_of(reduced.top() - whole * reduced.bottom()) == sign_of(top - whole * bottom)
}

pub proof fn order_is_by_value(a: Ratio, b: Ratio) {
  about a.is_below(b)
  claim a.is_below(b) == a.value().is_below(b.value())

  rational.comparing_fractions(a.top(), a.bottom(), b.top(), b.bottom())
}

proof fn has_value(number: Ratio, top: Int, bottom: Int) {
  require bottom > 0, number.is_exactly(top, bottom)
  claim number.value() == Rational(top, bottom)

  rational.equal_fractions(number.top(), number.bottom(), top, bottom)
}

proof fn sum_has_value(sum: Ratio, a: Ratio, b: Ratio) {
  require sum.is_sum_of(a, b)
  claim sum.value() == a.value().plus(b.value())
  claim sum.is_below(a) == (b.top() < 0)

  // Taking `a` from the sum leaves `b`.
  rational.plus_commutes(a.value(), b.value())
  rational.minus_undoes_plus(b.value(), a.value())  // (b + a) - a is b.
  has_value(sum, a.top() * b.bottom() + b.top() * a.bottom(), a.bottom() * b.bottom())
  rational.adding_fractions(a.top(), a.bottom(), b.top(), b.bottom())
}

proof fn product_has_value(product: Ratio, a: Ratio, b: Ratio) {
  require product.is_exactly(a.top() * b.top(), a.bottom() * b.bottom())
  claim product.value() == a.value().times(b.value())

  has_value(product, a.top() * b.top(), a.bottom() * b.bottom())
  rational.multiplying_fractions(a.top(), a.bottom(), b.top(), b.bottom())
}
