// The rational numbers and their laws, for claims. None of this is ever run.
//
// A Ratio isn't proved to be in lowest terms, and its arithmetic can run out of memory, so claims
// about a whole tree speak of its `value()`, which is one of these. Equal numbers are identical, so
// they can stand in for each other anywhere.

// Its sign is that of `top`.
pub spec type Rational { pub readonly top: Int, pub readonly bottom: Int }
  claim @bottom > 0 and is_in_lowest_terms(@top, @bottom)

pub spec fn Rational.new(top: Int, bottom: Int) -> Rational {
  opaque

  require bottom > 0
  claim (result.top < 0) == (top < 0) and (result.top > 0) == (top > 0)

  (least_top, least_bottom) = lowest_terms(top, bottom)
  reducing_keeps_the_value(top, bottom)
  lowest_terms_are_unique(top, bottom, least_top, least_bottom)
  Rational { top: least_top, bottom: least_bottom }
}

pub spec fn integer(number: Int) -> Rational { Rational(number, 1) }

pub spec fn Rational.plus(self, other: Rational) -> Rational {
  opaque

  claim if @top >= 0 and other.top >= 0 { result.top >= 0 }

  Rational(@top * other.bottom + other.top * @bottom, @bottom * other.bottom)
}

pub spec fn Rational.negated(self) -> Rational {
  opaque

  claim (result.top < 0) == (@top > 0) and (result.top > 0) == (@top < 0)

  Rational(-@top, @bottom)
}

pub inline spec fn Rational.minus(self, other: Rational) -> Rational { @plus(other.negated()) }

pub spec fn Rational.times(self, other: Rational) -> Rational {
  opaque

  claim if @top >= 0 and other.top >= 0 { result.top >= 0 }
  claim (result.top == 0) == (@top == 0 or other.top == 0)

  Rational(@top * other.top, @bottom * other.bottom)
}

// 0 is given itself as an inverse, so that every number has one.
pub spec fn Rational.inverse(self) -> Rational {
  opaque

  claim (result.top < 0) == (@top < 0) and (result.top > 0) == (@top > 0)

  if @top > 0 {
    Rational(@bottom, @top)
  } else if @top < 0 {
    Rational(-@bottom, -@top)
  } else {
    self
  }
}

pub inline spec fn Rational.over(self, other: Rational) -> Rational { @times(other.inverse()) }

pub spec fn Rational.is_below(self, other: Rational) -> Bool {
  opaque

  @top * other.bottom < other.top * @bottom
}

pub inline spec fn Rational.is_at_most(self, other: Rational) -> Bool { not other.is_below(self) }

pub spec fn total(numbers: [Rational]) -> Rational {
  last = numbers.last() else return integer(0)
  total(numbers[..numbers.size - 1]).plus(last)
}

spec fn is_in_lowest_terms(top: Int, bottom: Int) -> Bool {
  opaque

  bottom > 0 and lowest_terms(top, bottom) == (top, bottom)
}

// This is Euclid's algorithm, read as a continued fraction.
spec fn lowest_terms(top: Int, bottom: Int) -> (Int, Int) {
  opaque

  require bottom > 0
  decreases bottom

  floor = floor_of(top, bottom)
  rest = top - floor * bottom
  if rest == 0 { return (floor, 1) }

  inverse = lowest_terms(bottom, rest)
  (floor * inverse.0 + inverse.1, inverse.0)
}

spec fn floor_of(top: Int, bottom: Int) -> Int {
  opaque

  require bottom > 0
  claim result * bottom <= top < result * bottom + bottom

  if top % bottom < 0 { top / bottom - 1 } else { top / bottom }
}

proof fn reducing_keeps_the_value(top: Int, bottom: Int) {
  spec least = lowest_terms(top, bottom)

  require bottom > 0
  decreases bottom

  claim least.1 > 0 and least.0 * bottom == top * least.1

  rest = top - floor_of(top, bottom) * bottom
  if rest != 0 { reducing_keeps_the_value(bottom, rest) }
}

proof fn lowest_terms_are_unique(a: Int, b: Int, c: Int, d: Int) {
  require b > 0, d > 0, a * d == c * b
  decreases b
  claim lowest_terms(a, b) == lowest_terms(c, d)

  floor = floor_of(a, b)
  if a != floor * b { lowest_terms_are_unique(b, a - floor * b, d, c - floor * d) }
}

// Fractions follow the usual rules, whether or not they're in lowest terms.

proof fn has_the_value(top: Int, bottom: Int) {
  require bottom > 0
  claim Rational(top, bottom).top * bottom == top * Rational(top, bottom).bottom

  reducing_keeps_the_value(top, bottom)
}

pub proof fn is_a_fraction(a: Rational) { claim a == Rational(a.top, a.bottom) }

pub proof fn equal_fractions(a: Int, b: Int, c: Int, d: Int) {
  require b > 0, d > 0, a * d == c * b
  claim Rational(a, b) == Rational(c, d)

  lowest_terms_are_unique(a, b, c, d)
}

pub proof fn adding_fractions(a: Int, b: Int, c: Int, d: Int) {
  require b > 0, d > 0
  claim Rational(a, b).plus(Rational(c, d)) == Rational(a * d + c * b, b * d)

  (x, y) = (Rational(a, b), Rational(c, d))
  equal_fractions(x.top * y.bottom + y.top * x.bottom, x.bottom * y.bottom, a * d + c * b, b * d)
}

pub proof fn multiplying_fractions(a: Int, b: Int, c: Int, d: Int) {
  require b > 0, d > 0
  claim Rational(a, b).times(Rational(c, d)) == Rational(a * c, b * d)

  (x, y) = (Rational(a, b), Rational(c, d))
  equal_fractions(x.top * y.top, x.bottom * y.bottom, a * c, b * d)
}

pub proof fn negating_a_fraction(a: Int, b: Int) {
  require b > 0
  claim Rational(a, b).negated() == Rational(-a, b)

  equal_fractions(-Rational(a, b).top, Rational(a, b).bottom, -a, b)
}

pub proof fn inverting_a_fraction(a: Int, b: Int) {
  require b > 0, a != 0
  claim Rational(a, b).inverse() == if a > 0 { Rational(b, a) } else { Rational(-b, -a) }

  x = Rational(a, b)
  if a > 0 {
    equal_fractions(x.bottom, x.top, b, a)
  } else {
    equal_fractions(-x.bottom, -x.top, -b, -a)
  }
}

pub proof fn comparing_fractions(a: Int, b: Int, c: Int, d: Int) {
  require b > 0, d > 0
  claim Rational(a, b).is_below(Rational(c, d)) == (a * d < c * b)

  has_the_value(a, b)
}

// The laws of arithmetic.

pub proof fn order_is_total(a: Rational, b: Rational) {
  about a.is_below(b)
  claim not (a.is_below(b) and b.is_below(a))
  claim a.is_below(b) or b.is_below(a) or a == b

  if a.top * b.bottom == b.top * a.bottom { equal_fractions(a.top, a.bottom, b.top, b.bottom) }
}

pub proof fn order_is_transitive(a: Rational, b: Rational, c: Rational) {
  claim if a.is_below(c) { a.is_below(b) or b.is_below(c) }
}

pub proof fn zero_is_neutral(a: Rational, zero: Rational) {
  require zero.top == 0
  claim zero == integer(0) and a.plus(zero) == a and zero.plus(a) == a
  claim a.is_below(zero) == (a.top < 0) and zero.is_below(a) == (a.top > 0)

  equal_fractions(a.top * zero.bottom, a.bottom * zero.bottom, a.top, a.bottom)
}

// A part's speed is usually 1, so this is tried on every product.
proof fn one_changes_no_product(a: Rational, b: Rational) {
  about a.times(b)
  claim if b == integer(1) { a.times(b) == a }
}

pub proof fn plus_commutes(a: Rational, b: Rational) { claim a.plus(b) == b.plus(a) }
pub proof fn times_commutes(a: Rational, b: Rational) { claim a.times(b) == b.times(a) }

pub proof fn plus_associates(a: Rational, b: Rational, c: Rational) {
  claim a.plus(b).plus(c) == a.plus(b.plus(c))

  is_a_fraction(a)
  adding_fractions(a.top * b.bottom + b.top * a.bottom, a.bottom * b.bottom, c.top, c.bottom)
  adding_fractions(a.top, a.bottom, b.top * c.bottom + c.top * b.bottom, b.bottom * c.bottom)
}

pub proof fn times_associates(a: Rational, b: Rational, c: Rational) {
  claim a.times(b).times(c) == a.times(b.times(c))

  is_a_fraction(a)
  multiplying_fractions(a.top * b.top, a.bottom * b.bottom, c.top, c.bottom)
  multiplying_fractions(a.top, a.bottom, b.top * c.top, b.bottom * c.bottom)
}

pub proof fn times_distributes(a: Rational, b: Rational, c: Rational) {
  claim a.plus(b).times(c) == a.times(c).plus(b.times(c))

  (top, bottom) = (a.top * b.bottom + b.top * a.bottom, a.bottom * b.bottom)
  is_a_fraction(c)
  multiplying_fractions(top, bottom, c.top, c.bottom)
  adding_fractions(a.top * c.top, a.bottom * c.bottom, b.top * c.top, b.bottom * c.bottom)
  equal_fractions(
    top * c.top,
    bottom * c.bottom,
    top * c.top * c.bottom,
    bottom * c.bottom * c.bottom,
  )
}

pub proof fn minus_undoes_plus(a: Rational, b: Rational) {
  claim a.plus(b).minus(b) == a and a.minus(b).plus(b) == a

  zero_is_neutral(a, b.minus(b))
  plus_commutes(b, b.negated())
  plus_associates(a, b, b.negated())
}

pub proof fn over_undoes_times(a: Rational, b: Rational) {
  require b.top > 0
  claim a.times(b).over(b) == a and a.over(b).times(b) == a

  is_a_fraction(b)
  multiplying_fractions(b.top, b.bottom, b.bottom, b.top)
  equal_fractions(b.top * b.bottom, b.bottom * b.top, 1, 1)
  times_commutes(b, b.inverse())
  times_associates(a, b, b.inverse())
}

pub proof fn plus_keeps_order(a: Rational, b: Rational, c: Rational) {
  claim a.plus(c).is_below(b.plus(c)) == a.is_below(b)

  comparing_fractions(
    a.top * c.bottom + c.top * a.bottom,
    a.bottom * c.bottom,
    b.top * c.bottom + c.top * b.bottom,
    b.bottom * c.bottom,
  )
}

pub proof fn times_keeps_order(a: Rational, b: Rational, c: Rational) {
  require c.top > 0
  claim a.times(c).is_below(b.times(c)) == a.is_below(b)

  comparing_fractions(a.top * c.top, a.bottom * c.bottom, b.top * c.top, b.bottom * c.bottom)
}

pub proof fn totals_join(a: [Rational], b: [Rational]) {
  claim total(a + b) == total(a).plus(total(b))

  if b.last() is some(last) {
    totals_join(a, b[..b.size - 1])
    plus_associates(total(a), total(b[..b.size - 1]), last)
  } else {
    zero_is_neutral(total(a), integer(0))
  }
}

pub proof fn reversing_keeps_the_total(numbers: [Rational]) {
  claim total(numbers.reversed()) == total(numbers)

  if numbers.last() is some(last) {
    earlier = numbers[..numbers.size - 1]
    reversing_keeps_the_total(earlier)
    totals_join([last], earlier.reversed())
    zero_is_neutral(last, integer(0))
    plus_commutes(last, total(earlier))
  }
}

pub proof fn factors_swap(a: Rational, b: Rational, c: Rational) {
  claim a.times(b).times(c) == a.times(c).times(b)

  times_associates(a, b, c)
  times_associates(a, c, b)
}

pub proof fn terms_swap(a: Rational, b: Rational, c: Rational) {
  claim a.plus(b).plus(c) == a.plus(c).plus(b)

  plus_associates(a, b, c)
  plus_associates(a, c, b)
}

pub proof fn difference_has_sign(a: Rational, b: Rational) {
  claim (a.minus(b).top < 0) == a.is_below(b)
}

pub proof fn adding_never_lowers(a: Rational, b: Rational) {
  require b.top >= 0
  claim a.is_at_most(a.plus(b))

  plus_keeps_order(b, integer(0), a)
}

pub proof fn speeds_cancel(a: Rational, speed: Rational, factor: Rational) {
  require factor.top > 0
  claim a.over(factor).times(speed.times(factor)) == a.times(speed)

  times_associates(a.over(factor), factor, speed)
  over_undoes_times(a, factor)
}

pub proof fn negating_twice(a: Rational) {
  claim a.negated().negated() == a

  negating_a_fraction(-a.top, a.bottom)
}

pub proof fn times_distributes_over_minus(a: Rational, b: Rational, c: Rational) {
  claim a.minus(b).times(c) == a.times(c).minus(b.times(c))

  minus_undoes_plus(a, b)
  times_distributes(a.minus(b), b, c)
  minus_undoes_plus(a.minus(b).times(c), b.times(c))
}

pub proof fn one_more_time(a: Rational, count: Int) {
  claim a.times(integer(count)).plus(a) == a.times(integer(count + 1))

  times_distributes(integer(count), integer(1), a)
  times_commutes(a, integer(1))
}

pub proof fn subtracting_a_sum(a: Rational, b: Rational, c: Rational) {
  claim a.minus(b.plus(c)) == a.minus(b).minus(c)

  rest = a.minus(b).minus(c)
  minus_undoes_plus(a.minus(b), c)
  minus_undoes_plus(a, b)
  plus_associates(rest, c, b)
  minus_undoes_plus(rest, b.plus(c))
}
