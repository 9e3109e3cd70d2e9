// The times of a repeat with a break. Its turns alternate, so the even ones are passes and the odd
// ones are breaks. It starts and ends with a pass, so the times are the same in reverse.

import ./ratio { Ratio }
import ./rational { Rational, integer }
import ./span { Position, Positions, Span }
import ./span_value { PointValue, SpanValue }

// `count` is how many passes there are, and `period` is the length of one pass and one break.
pub data Alternation { count: Int, pass_length: Ratio, period: Ratio }

// What `count` passes and the breaks between them add up to, in length or in weight.
pub spec fn total_of(count: Int, pass: Rational, between: Rational) -> Rational {
  pass.times(integer(count)).plus(between.times(integer(max(count - 1, 0))))
}

// Whether these are the times of a pass and a break of these lengths, and take `length` in all.
pub spec fn Alternation.is_made_of(
  self,
  pass: Rational,
  between: Rational,
  length: Rational,
) -> Bool {
  @count >= 0
    and @pass_length.value() == pass
    and @period.value() == pass.plus(between)
    and total_of(@count, pass, between) == length
}

// Whether a pass fits in a period.
pub spec fn Alternation.has_room(self) -> Bool {
  @pass_length.top() >= 0 and @pass_length.value().is_at_most(@period.value())
}

pub spec fn Alternation.turn_count(self) -> Int { max(2 * @count - 1, 0) }

pub spec fn Alternation.offset_of_turn(self, turn: Int) -> Rational {
  opaque

  pass_start = @period.value().times(integer(turn / 2))
  if turn % 2 == 0 { pass_start } else { pass_start.plus(@pass_length.value()) }
}

// Returns how long after the repeat a turn starts.
pub fn Alternation.start_of(self, turn: Position) -> Ratio {
  claim result.value() == @offset_of_turn(turn)

  pass_start = @period.mul(Ratio(Int(turn / 2)))
  if turn % 2 == 0 { pass_start } else { pass_start.add(@pass_length) }
}

// Finds the turns that `span` touches, and perhaps one more on each side. It has to lie within the
// repeat.
pub fn Alternation.turns_near(self, span: Span) -> Positions {
  claim result.stop <= @turn_count()
  claim if span.first.time.top() >= 0 and span.last.time.top() >= 0 {
    0 <= result.start and 0 <= result.stop
  }

  claim every turn in 0..@turn_count() {
    if @has_room() and span.value().touches(@offset_of_turn(turn), @offset_of_turn(turn + 1)) {
      result.has(turn)
    }
  } by {
    touching_a_turn(self, span.value(), turn)
  }

  periods = span.passes_touched(@period, @count)
  Positions { start: 2 * periods.start, stop: min(2 * periods.stop, max(2 * i128(@count) - 1, 0)) }
}

// Each turn ends just as the next one starts.
pub proof fn turns_meet(turns: Alternation, between: Rational, turn: Int) {
  spec pass = turns.pass_length.value()

  require turns.period.value() == pass.plus(between), turn >= 0

  claim turns.offset_of_turn(turn).plus(if turn % 2 == 0 { pass } else { between })
    == turns.offset_of_turn(turn + 1)

  rational.plus_associates(turns.period.value().times(integer(turn / 2)), pass, between)
  rational.one_more_time(turns.period.value(), turn / 2)
}

// Whatever touches a turn touches the period that it's in.
proof fn touching_a_turn(turns: Alternation, span: SpanValue, turn: Int) {
  spec period = turns.period.value()
  spec (start, end) = (period.times(integer(turn / 2)), period.times(integer(turn / 2 + 1)))
  spec (from, to) = (turns.offset_of_turn(turn), turns.offset_of_turn(turn + 1))

  require turn >= 0

  claim if turns.has_room() and span.touches(from, to) { span.touches(start, end) }

  if turns.has_room() {
    pass = turns.pass_length.value()
    rational.one_more_time(period, turn / 2)
    rational.adding_never_lowers(start, pass)
    rational.plus_keeps_order(period, pass, start)

    // The turn lies within its period.
    prove start.is_at_most(from) and to.is_at_most(end)
    span_value.order_is_transitive(span.last, PointValue.on(from), PointValue.on(start))
  }
}

// The first turn starts at 0, and the last one ends when all the passes and breaks have been
// played.
pub proof fn turns_fill(turns: Alternation, between: Rational, length: Rational) {
  spec pass = turns.pass_length.value()

  require turns.is_made_of(pass, between, length), turns.count > 0

  claim turns.offset_of_turn(0) == integer(0)
  claim turns.offset_of_turn(turns.turn_count()) == length

  breaks = integer(turns.count - 1)
  rational.zero_is_neutral(pass, turns.period.value().times(integer(0)))
  rational.times_distributes(pass, between, breaks)
  rational.terms_swap(pass.times(breaks), between.times(breaks), pass)
  rational.one_more_time(pass, turns.count - 1)
}

// A later turn never starts before an earlier one.
pub proof fn turns_rise(turns: Alternation, between: Rational, early: Int, late: Int) {
  spec pass = turns.pass_length.value()

  require turns.period.value() == pass.plus(between), pass.top >= 0, between.top >= 0
  require 0 <= early <= late
  decreases late

  claim turns.offset_of_turn(early).is_at_most(turns.offset_of_turn(late))

  if early < late {
    previous = turns.offset_of_turn(late - 1)
    turns_rise(turns, between, early, late - 1)
    turns_meet(turns, between, late - 1)
    rational.adding_never_lowers(previous, if (late - 1) % 2 == 0 { pass } else { between })
  }
}
