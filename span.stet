// Stretches of time that know which of their edges they include. Every decision about a boundary is
// made here, so windows and instants can't disagree about one.

import ./ratio { Ratio }

// `before` and `after` are closer to their time than any other time is.
pub type Side = before | on | after

table opposite(side: Side) -> Side {
  :before => :after
  :on     => :on
  :after  => :before
}

pub data Point { time: Ratio, side: Side }

pub fn Point.is_before(self, other: Point) -> Bool {
  order = @time.compare(other.time)
  order < 0 or (order == 0 and Int(@side) < Int(other.side))
}

// All the points from `first` to `last`, including both.
pub data Span { first: Point, last: Point }

fn between(from: Ratio, from_side: Side, to: Ratio, to_side: Side) -> Span {
  Span { first: Point { time: from, side: from_side }, last: Point { time: to, side: to_side } }
}

pub fn Span.closed(from: Ratio, to: Ratio) -> Span { between(from, :on, to, :on) }
pub fn Span.open(from: Ratio, to: Ratio) -> Span { between(from, :after, to, :before) }

// Includes `from`, but not `to`.
pub fn Span.half_open(from: Ratio, to: Ratio) -> Span { between(from, :on, to, :before) }

// An instant belongs to whatever plays just after it, which on a boundary is the later part.
pub fn Span.instant(time: Ratio) -> Span { between(time, :after, time, :after) }

pub fn Span.is_empty(self) -> Bool { @last.is_before(@first) }

pub fn Span.intersection(self, other: Span) -> Span {
  Span {
    first: if @first.is_before(other.first) { other.first } else { @first },
    last: if other.last.is_before(@last) { other.last } else { @last },
  }
}

pub fn Span.meets(self, other: Span) -> Bool { not @intersection(other).is_empty() }

pub fn Span.covers(self, other: Span) -> Bool {
  not other.first.is_before(@first) and not @last.is_before(other.last)
}

pub fn Span.shifted(self, offset: Ratio) -> Span {
  between(@first.time.add(offset), @first.side, @last.time.add(offset), @last.side)
}

// Returns where this is when the time from 0 to `length` is played backward.
pub fn Span.mirrored(self, length: Ratio) -> Span {
  between(
    length.sub(@last.time),
    opposite(@last.side),
    length.sub(@first.time),
    opposite(@first.side),
  )
}

pub fn Span.at_speed(self, speed: Ratio) -> Span {
  require speed.sign() > 0

  between(@first.time.div(speed), @first.side, @last.time.div(speed), @last.side)
}

// Whether this has any of an event. Touching its edge isn't enough, unless the event is a marker.
pub fn Span.catches(self, start: Ratio, end: Ratio) -> Bool {
  @meets(if start.compare(end) == 0 { Span.closed(start, end) } else { Span.open(start, end) })
}

// The positions from `start` up to `stop`, which isn't included.
pub data Positions { start: Int, stop: Int }

// Finds the parts of a sequence that this touches, where part i runs from boundary i to the next.
// A part's edges count, since it may have a marker on either.
pub fn Span.parts_touched(self, boundaries: [Ratio]) -> Positions {
  require not boundaries.is_empty()

  starts = boundaries[..boundaries.size - 1]
  ends = boundaries[1..]
  Positions {
    start: ends.partition_point(time => Point { time, side: :on }.is_before(@first)),
    stop: starts.partition_point(time => not @last.is_before(Point { time, side: :on })),
  }
}

// Does the same by division, for `count` passes that each last `period`.
pub fn Span.passes_touched(self, period: Ratio, count: Int) -> Positions {
  require count >= 0, period.sign() >= 0
  require not @is_empty(), Span.closed(Ratio(0), period.mul(Ratio(count))).covers(self)

  if period.sign() == 0 { return Positions { start: 0, stop: count } }
  (first, is_first_on_edge) = divide(@first.time, period)
  (last, is_last_on_edge) = divide(@last.time, period)
  Positions {
    start: if first > 0 and is_first_on_edge and @first.side is not :after {
      first - 1
    } else {
      first
    },
    stop: if last == count or (is_last_on_edge and @last.side is :before) {
      last
    } else {
      last + 1
    },
  }
}

// Returns how many whole periods fit in `time`, and whether they fill it.
fn divide(time: Ratio, period: Ratio) -> (Int, Bool) {
  periods = time.div(period)
  whole = periods.floor() else panic("the time is within a repeat, whose count is an Int")
  (whole, periods.compare(Ratio(whole)) == 0)
}
