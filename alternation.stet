// The times of a repeat with a break. Its turns alternate, so the even ones are passes and the odd
// ones are breaks. It starts and ends with a pass, so the times are the same in reverse.

import ./ratio { Ratio }
import ./rational { Rational, integer }
import ./span { Position, Positions, Span }

// `count` is how many passes there are, and `period` is the length of one pass and one break.
pub data Alternation { count: Int, pass_length: Ratio, period: Ratio }

// What `count` passes and the breaks between them add up to, in length or in weight.
pub spec fn total_of(count: Int, pass: Rational, between: Rational) -> Rational {
  pass.times(integer(count)).plus(between.times(integer(max(count - 1, 0))))
}

pub spec fn Alternation.turn_count(self) -> Int { max(2 * @count - 1, 0) }

pub spec fn Alternation.offset_of_turn(self, turn: Int) -> Rational {
  pass_start = @period.value().times(integer(turn / 2))
  if turn % 2 == 0 { pass_start } else { pass_start.plus(@pass_length.value()) }
}

// Returns how long after the repeat a turn starts.
pub fn Alternation.start_of(self, turn: Position) -> Ratio {
  claim result.value() == @offset_of_turn(turn)

  pass_start = @period.mul(Ratio(Int(turn / 2)))
  if turn % 2 == 0 { pass_start } else { pass_start.add(@pass_length) }
}

// Finds the turns that `span` touches, and perhaps one more on each side. It has to lie within the
// repeat.
pub fn Alternation.turns_near(self, span: Span) -> Positions {
  periods = span.passes_touched(@period, @count)
  Positions { start: 2 * periods.start, stop: min(2 * periods.stop, max(2 * i128(@count) - 1, 0)) }
}
