// Spans of time that know which of their edges they include. Windows and instants both go by
// `catches`, so they can't disagree about a boundary. Other code makes decisions of its own:
// `Part.trimmed` chooses the edges that a trim keeps, and pruning.stet and cut_index.stet compare
// plain times.

import ./ratio { Ratio }
import ./rational { Rational, integer }
import ./span_value { PointValue, SpanValue }

// `before` and `after` are closer to their time than any other time is.
pub type Side = before | on | after

table opposite(side: Side) -> Side {
  :before => :after
  :on     => :on
  :after  => :before
}

pub data Point { time: Ratio, side: Side }

pub spec fn Point.value(self) -> PointValue { PointValue { time: @time.value(), side: @side } }

pub fn Point.is_before(self, other: Point) -> Bool {
  claim result == @value().precedes(other.value())

  order = @time.compare(other.time)
  order < 0 or (order == 0 and Int(@side) < Int(other.side))
}

// All the points from `first` to `last`, including both.
pub data Span { first: Point, last: Point }

pub spec fn Span.value(self) -> SpanValue {
  SpanValue { first: @first.value(), last: @last.value() }
}

pub spec fn Span.length(self) -> Rational { @last.time.value().minus(@first.time.value()) }

// Whether this is within the time from 0 to `length`, and doesn't reach past its own two times.
pub spec fn Span.lies_within(self, length: Rational) -> Bool {
  @first.time.top() >= 0
    and @last.time.value().is_at_most(length)
    and @first.side is not :before
    and @last.side is not :after
}

fn between(from: Ratio, from_side: Side, to: Ratio, to_side: Side) -> Span {
  Span { first: Point { time: from, side: from_side }, last: Point { time: to, side: to_side } }
}

pub fn Span.closed(from: Ratio, to: Ratio) -> Span { between(from, :on, to, :on) }
pub fn Span.open(from: Ratio, to: Ratio) -> Span { between(from, :after, to, :before) }

// Includes `from`, but not `to`.
pub fn Span.half_open(from: Ratio, to: Ratio) -> Span {
  claim result.value() == SpanValue.half_open(from.value(), to.value())

  between(from, :on, to, :before)
}

// An instant belongs to whatever plays just after it, which on a boundary is the later part.
pub fn Span.instant(time: Ratio) -> Span {
  claim result.value() == SpanValue.instant(time.value())

  between(time, :after, time, :after)
}

pub fn Span.is_empty(self) -> Bool { @last.is_before(@first) }

pub fn Span.intersection(self, other: Span) -> Span {
  claim result.value() == @value().intersection(other.value())

  Span {
    first: if @first.is_before(other.first) { other.first } else { @first },
    last: if other.last.is_before(@last) { other.last } else { @last },
  }
}

// Returns the least span that covers both.
pub fn Span.hull(self, other: Span) -> Span {
  claim result.value().covers(@value()) and result.value().covers(other.value())
  claim result.value().first == @value().first or result.value().first == other.value().first
  claim result.value().last == @value().last or result.value().last == other.value().last

  Span {
    first: if other.first.is_before(@first) { other.first } else { @first },
    last: if @last.is_before(other.last) { other.last } else { @last },
  }
}

pub fn Span.meets(self, other: Span) -> Bool {
  claim result == @value().meets(other.value())

  not @intersection(other).is_empty()
}

pub fn Span.covers(self, other: Span) -> Bool {
  claim result == @value().covers(other.value())

  not other.first.is_before(@first) and not @last.is_before(other.last)
}

pub fn Span.shifted(self, offset: Ratio) -> Span {
  claim result.value() == @value().shifted(offset.value())

  between(@first.time.add(offset), @first.side, @last.time.add(offset), @last.side)
}

// Returns where this is when the time from 0 to `length` is played backward.
pub fn Span.mirrored(self, length: Ratio) -> Span {
  claim result.length() == @length()
  claim if @lies_within(length.value()) { result.lies_within(length.value()) }

  proof mirroring_keeps_the_length(self, length.value())
  between(
    length.sub(@last.time),
    opposite(@last.side),
    length.sub(@first.time),
    opposite(@first.side),
  )
}

pub fn Span.at_speed(self, speed: Ratio) -> Span {
  require speed.sign() > 0
  claim result.length() == @length().over(speed.value())
  claim every length: Rational {
    if @lies_within(length) { result.lies_within(length.over(speed.value())) }
  } by {
    rational.times_keeps_order(length, @last.time.value(), speed.value().inverse())
  }

  proof rational.times_distributes_over_minus(
    @last.time.value(),
    @first.time.value(),
    speed.value().inverse(),
  )
  between(@first.time.div(speed), @first.side, @last.time.div(speed), @last.side)
}

// The time that an event takes up. It includes its edges only if it's a marker.
pub fn Span.of_event(start: Ratio, end: Ratio) -> Span {
  claim result.value() == SpanValue.of_event(start.value(), end.value())

  if start.compare(end) == 0 { Span.closed(start, end) } else { Span.open(start, end) }
}

// Whether this has any of an event. Touching its edge isn't enough, unless the event is a marker.
pub fn Span.catches(self, start: Ratio, end: Ratio) -> Bool {
  claim result == @value().catches(start.value(), end.value())

  @meets(Span.of_event(start, end))
}

// A repeat can have as many passes as an Int can count, and with breaks it has twice as many turns.
pub type Position = i128

// The positions from `start` up to `stop`, which isn't included.
pub data Positions { start: Position, stop: Position }

pub spec fn Positions.has(self, position: Int) -> Bool { @start <= position < @stop }

pub spec fn is_rising(times: [Ratio]) -> Bool {
  every i in 1..times.size { not times[i].is_below(times[i - 1]) }
}

// Finds the parts of a sequence that this touches, where part i runs from boundary i to the next.
// A part's edges count, since it may have a marker on either.
pub fn Span.parts_touched(self, boundaries: [Ratio]) -> Positions {
  require not boundaries.is_empty()
  claim 0 <= result.start and 0 <= result.stop < boundaries.size
  claim if is_rising(boundaries) {
    every i in 0..boundaries.size - 1 {
      result.has(i) == @value().touches(boundaries[i].value(), boundaries[i + 1].value())
    }
  }

  Positions {
    start: count_until(boundaries[1..], @first.time, includes_limit: @first.side is :after),
    stop: count_until(
      boundaries[..boundaries.size - 1],
      @last.time,
      includes_limit: @last.side is not :before,
    ),
  }
}

spec fn is_until(time: Ratio, limit: Ratio, includes_limit: Bool) -> Bool {
  if includes_limit { not limit.is_below(time) } else { time.is_below(limit) }
}

fn count_until(times: [Ratio], limit: Ratio, includes_limit: Bool) -> Int {
  claim 0 <= result <= times.size
  claim if is_rising(times) {
    every i in 0..times.size { (i < result) == is_until(times[i], limit, includes_limit) }
  }

  // It bisects.
  claim 1 << Ratio.compare.calls.size <= max(2 * times.size, 1)

  // With partition_point, the proof would have to show that comparing big integers always returns.
  var low = 0, high = times.size
  while low < high {
    invariant (high - low) << Ratio.compare.calls.size <= times.size

    // The split is somewhere from `low` to `high`.
    invariant low == 0 or is_until(times[low - 1], limit, includes_limit)

    // And nothing from `high` on is before it.
    invariant high == times.size or not is_until(times[high], limit, includes_limit)

    middle = (low + high) / 2
    order = times[middle].compare(limit)
    if order < 0 or (order == 0 and includes_limit) { low = middle + 1 } else { high = middle }
  }

  proof if is_rising(times) { neighbors_decide(times, limit, includes_limit, low) }
  low
}

// Is -1, 0 or 1, as this is before, on or after the start of a repeat's `pass`.
spec fn Point.versus_pass(self, period: Ratio, pass: Int) -> Int {
  distance = @time.top() * period.bottom() - pass * (period.top() * @time.bottom())
  if distance == 0 { Int(@side) - Int(Side.on) } else { ratio.sign_of(distance) }
}

// Finds the passes of a repeat that this touches, by division. There are `count` of them, which
// each last `period`, and this has to lie within them.
pub fn Span.passes_touched(self, period: Ratio, count: Int) -> Positions {
  require count >= 0, period.sign() >= 0
  claim if period.top() > 0 {
    every pass in 0..count {
      result.has(pass)
        == (@first.versus_pass(period, pass + 1) <= 0 and @last.versus_pass(period, pass) >= 0)
    }
  }

  claim if @first.time.top() >= 0 and @last.time.top() >= 0 {
    0 <= result.start and 0 <= result.stop
  }

  claim if @last.time.value().is_at_most(period.value().times(integer(count))) {
    result.stop <= count
  } by {
    pass_edges_by_value(@last, period, count)
  }

  claim every pass in 0..count {
    if @value()
        .touches(period.value().times(integer(pass)), period.value().times(integer(pass + 1))) {
      result.has(pass)
    }
  }

  if period.sign() == 0 { return Positions { start: 0, stop: count } }
  (first, is_first_on_edge) = divide(@first.time, period)
  (last, is_last_on_edge) = divide(@last.time, period)
  touches_earlier_pass = first > 0 and is_first_on_edge and @first.side is not :after
  misses_last_pass = last == count or (is_last_on_edge and @last.side is :before)
  Positions {
    start: if touches_earlier_pass { first - 1 } else { first },
    stop: if misses_last_pass { last } else { last + 1 },
  }
}

// Returns how many whole periods fit in `time`, and whether they fill it.
fn divide(time: Ratio, period: Ratio) -> (Int, Bool) {
  // These are the time and the period over a common denominator.
  spec ticks = time.top() * period.bottom()
  spec ticks_per_period = period.top() * time.bottom()

  require period.sign() > 0
  claim result.0 * ticks_per_period <= ticks < (result.0 + 1) * ticks_per_period
  claim result.1 == (result.0 * ticks_per_period == ticks)

  periods = time.div(period)
  whole = periods.floor() else panic("the time is within a repeat, whose count is an Int")
  proof ratio.reducing_keeps_order(periods, ticks, ticks_per_period, whole)
  proof ratio.reducing_keeps_order(periods, ticks, ticks_per_period, whole + 1)
  (whole, periods.compare(Ratio(whole)) == 0)
}

// In a rising list, the two times beside a split speak for all the others.
proof fn neighbors_decide(times: [Ratio], limit: Ratio, includes_limit: Bool, split: Int) {
  require is_rising(times), 0 <= split <= times.size
  require split == 0 or is_until(times[split - 1], limit, includes_limit)
  require split == times.size or not is_until(times[split], limit, includes_limit)
  claim every i in 0..times.size { (i < split) == is_until(times[i], limit, includes_limit) } by {
    if i < split { later_is_not_below(times, i, split - 1) }
  }
}

proof fn later_is_not_below(times: [Ratio], i: Int, j: Int) {
  require is_rising(times), 0 <= i <= j < times.size
  claim not times[j].is_below(times[i])

  if i < j { later_is_not_below(times, i, j - 1) }
}

proof fn mirroring_keeps_the_length(span: Span, length: Rational) {
  spec (first, last) = (span.first.time.value(), span.last.time.value())

  claim length.minus(first).minus(length.minus(last)) == span.length()
  claim if span.lies_within(length) {
    length.minus(last).top >= 0 and length.minus(first).is_at_most(length)
  }

  rational.difference_has_sign(length, last)
  rational.minus_undoes_plus(length, first)
  if first.top >= 0 { rational.adding_never_lowers(length.minus(first), first) }
  rational.minus_undoes_plus(length, last)
  rational.plus_associates(length.minus(last), last, first.negated())
  rational.minus_undoes_plus(last.minus(first), length.minus(last))
}

pub proof fn pass_edges_by_value(point: Point, period: Ratio, pass: Int) {
  spec edge = PointValue.on(period.value().times(integer(pass)))

  about point.versus_pass(period, pass)
  claim (point.versus_pass(period, pass) < 0) == point.value().precedes(edge)
  claim (point.versus_pass(period, pass) > 0) == edge.precedes(point.value())
  claim edge.time.is_below(point.time.value())
    == (point.time.top() * period.bottom() > pass * (period.top() * point.time.bottom()))

  rational.multiplying_fractions(period.top(), period.bottom(), pass, 1)
  rational.comparing_fractions(
    point.time.top(),
    point.time.bottom(),
    period.top() * pass,
    period.bottom(),
  )
}
