// The model's own fractions, so that it shares no arithmetic with the package.

import big { Integer }

pub data Fraction { top: Integer, bottom: Integer }

pub Fraction is Shown {
  fn text(self) -> Text {
    if @bottom.to_int() == 1 { "{@top}" } else { "{@top}/{@bottom}" }
  }
}

pub fn Fraction.new(top: Int, bottom: Int = 1) -> Fraction {
  reduced(Integer.from_int(top), Integer.from_int(bottom))
}

fn reduced(top: Integer, bottom: Integer) -> Fraction {
  require bottom.sign() > 0

  common = top.magnitude.gcd(bottom.magnitude).to_integer()
  Fraction {
    top: top.div_rem_floor(common)?.quotient else panic("the gcd is positive"),
    bottom: bottom.div_rem_floor(common)?.quotient else panic("the gcd is positive"),
  }
}

pub fn Fraction.plus(self, other: Fraction) -> Fraction {
  reduced(@top.mul(other.bottom).add(other.top.mul(@bottom)), @bottom.mul(other.bottom))
}

pub fn Fraction.minus(self, other: Fraction) -> Fraction {
  @plus(Fraction { ..other, top: other.top.neg() })
}

pub fn Fraction.times(self, other: Fraction) -> Fraction {
  reduced(@top.mul(other.top), @bottom.mul(other.bottom))
}

pub fn Fraction.over(self, other: Fraction) -> Fraction {
  reduced(@top.mul(other.bottom), @bottom.mul(other.top))
}

pub fn Fraction.is_below(self, other: Fraction) -> Bool {
  @top.mul(other.bottom).compare(other.top.mul(@bottom)) < 0
}

pub fn later(a: Fraction, b: Fraction) -> Fraction {
  if a.is_below(b) { b } else { a }
}

pub fn earlier(a: Fraction, b: Fraction) -> Fraction {
  if a.is_below(b) { a } else { b }
}

pub fn total(fractions: [Fraction]) -> Fraction {
  if fractions.is_empty() { Fraction(0) } else { fractions[0].plus(total(fractions[1..])) }
}

pub fn greatest(fractions: [Fraction]) -> Fraction {
  if fractions.is_empty() { Fraction(0) } else { later(fractions[0], greatest(fractions[1..])) }
}
