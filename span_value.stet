// Points and spans whose times are Rationals, and their laws. This file is only here for claims.

import ./rational { Rational }
import ./span { Side }

pub spec data PointValue { time: Rational, side: Side }
pub spec data SpanValue { first: PointValue, last: PointValue }

pub spec fn PointValue.on(time: Rational) -> PointValue { PointValue { time, side: :on } }

pub spec fn PointValue.precedes(self, other: PointValue) -> Bool {
  opaque

  @time.is_below(other.time) or (@time == other.time and Int(@side) < Int(other.side))
}

pub spec fn PointValue.shifted(self, offset: Rational) -> PointValue {
  PointValue { time: @time.plus(offset), side: @side }
}

pub spec fn SpanValue.closed(from: Rational, to: Rational) -> SpanValue {
  SpanValue { first: PointValue.on(from), last: PointValue.on(to) }
}

pub spec fn SpanValue.half_open(from: Rational, to: Rational) -> SpanValue {
  SpanValue { first: PointValue.on(from), last: PointValue { time: to, side: :before } }
}

pub spec fn SpanValue.instant(time: Rational) -> SpanValue {
  SpanValue { first: PointValue { time, side: :after }, last: PointValue { time, side: :after } }
}

// The time that an event takes up. It includes its edges only if it's a marker.
pub spec fn SpanValue.of_event(start: Rational, end: Rational) -> SpanValue {
  if start == end { return SpanValue.closed(start, end) }
  SpanValue {
    first: PointValue { time: start, side: :after },
    last: PointValue { time: end, side: :before },
  }
}

pub spec fn SpanValue.is_empty(self) -> Bool { @last.precedes(@first) }

pub spec fn SpanValue.has(self, point: PointValue) -> Bool {
  not point.precedes(@first) and not @last.precedes(point)
}

pub spec fn SpanValue.intersection(self, other: SpanValue) -> SpanValue {
  opaque

  SpanValue {
    first: if @first.precedes(other.first) { other.first } else { @first },
    last: if other.last.precedes(@last) { other.last } else { @last },
  }
}

pub spec fn SpanValue.meets(self, other: SpanValue) -> Bool { not @intersection(other).is_empty() }

pub spec fn SpanValue.covers(self, other: SpanValue) -> Bool {
  not other.first.precedes(@first) and not @last.precedes(other.last)
}

pub spec fn SpanValue.shifted(self, offset: Rational) -> SpanValue {
  SpanValue { first: @first.shifted(offset), last: @last.shifted(offset) }
}

pub spec fn SpanValue.catches(self, start: Rational, end: Rational) -> Bool {
  @meets(SpanValue.of_event(start, end))
}

pub spec fn SpanValue.touches(self, start: Rational, end: Rational) -> Bool {
  not PointValue.on(end).precedes(@first) and not @last.precedes(PointValue.on(start))
}

pub proof fn order_is_total(a: PointValue, b: PointValue) {
  about a.precedes(b)
  claim not (a.precedes(b) and b.precedes(a))
  claim a.precedes(b) or b.precedes(a) or a == b
}

pub proof fn order_is_transitive(a: PointValue, b: PointValue, c: PointValue) {
  claim if a.precedes(c) { a.precedes(b) or b.precedes(c) }

  rational.order_is_transitive(a.time, b.time, c.time)
}

pub proof fn shifting_keeps_order(a: PointValue, b: PointValue, offset: Rational) {
  claim a.shifted(offset).precedes(b.shifted(offset)) == a.precedes(b)

  rational.plus_keeps_order(a.time, b.time, offset)
}

pub proof fn intersection_is_covered(a: SpanValue, b: SpanValue) {
  about a.intersection(b)
  claim a.covers(a.intersection(b)) and b.covers(a.intersection(b))
}

pub proof fn covering_is_transitive(a: SpanValue, b: SpanValue, c: SpanValue) {
  require a.covers(b), b.covers(c)
  claim a.covers(c)
}

pub proof fn cover_is_not_empty(outer: SpanValue, inner: SpanValue) {
  require outer.covers(inner), not inner.is_empty()
  claim not outer.is_empty()
}

// Wider spans have a wider intersection.
pub proof fn intersection_grows(
  a: SpanValue,
  b: SpanValue,
  small_a: SpanValue,
  small_b: SpanValue,
) {
  require a.covers(small_a), b.covers(small_b)
  claim a.intersection(b).covers(small_a.intersection(small_b))
  claim if small_a.meets(small_b) { a.meets(b) }

  small = small_a.intersection(small_b)
  if not small.is_empty() { cover_is_not_empty(a.intersection(b), small) }
}

pub proof fn shifting_keeps_spans_alike(a: SpanValue, b: SpanValue, offset: Rational) {
  claim a.shifted(offset).covers(b.shifted(offset)) == a.covers(b)
  claim a.shifted(offset).intersection(b.shifted(offset)) == a.intersection(b).shifted(offset)
  claim a.shifted(offset).is_empty() == a.is_empty()

  shifting_keeps_order(b.first, a.first, offset)
}

pub proof fn shifts_add_up(span: SpanValue, a: Rational, b: Rational) {
  claim span.shifted(a).shifted(b) == span.shifted(a.plus(b))

  rational.plus_associates(span.first.time, a, b)
}

// Two spans touch if they have some point in common.
pub proof fn sharing_is_touching(span: SpanValue, from: Rational, to: Rational, common: SpanValue) {
  require span.covers(common), SpanValue.closed(from, to).covers(common), not common.is_empty()
  claim span.touches(from, to)

  cover_is_not_empty(SpanValue { first: span.first, last: PointValue.on(to) }, common)
  cover_is_not_empty(SpanValue { first: PointValue.on(from), last: span.last }, common)
}

pub proof fn what_an_instant_catches(time: Rational, start: Rational, end: Rational) {
  claim SpanValue.instant(time).catches(start, end)
    == (start.is_at_most(time) and time.is_below(end))
}

pub proof fn what_a_window_catches(from: Rational, to: Rational, start: Rational, end: Rational) {
  claim SpanValue.half_open(from, to).catches(start, end)
    == if start == end {
      from.is_at_most(start) and start.is_below(to)
    } else {
      start.is_below(end) and from.is_below(to) and start.is_below(to) and from.is_below(end)
    }

  taken = SpanValue.of_event(start, end)
  if SpanValue.half_open(from, to).meets(taken) {
    cover_is_not_empty(taken, SpanValue.half_open(from, to).intersection(taken))
    rational.order_is_transitive(start, from, end)
  }
}

pub proof fn markers_in_a_closed_span(from: Rational, to: Rational, time: Rational) {
  claim SpanValue.closed(from, to).catches(time, time)
    == (from.is_at_most(time) and time.is_at_most(to))
}

pub proof fn having_a_point(a: SpanValue, b: SpanValue, point: PointValue) {
  claim a.intersection(b).has(point) == (a.has(point) and b.has(point))
  claim if a.covers(b) and b.has(point) { a.has(point) }
  claim if a.has(point) { not a.is_empty() }
  claim if a.has(point) and b.has(point) { a.meets(b) }

  order_is_transitive(point, a.first, b.first)
}

pub proof fn shifting_moves_points(span: SpanValue, point: PointValue, offset: Rational) {
  claim span.shifted(offset).has(point.shifted(offset)) == span.has(point)
  claim span.shifted(offset).has(point) == span.has(point.shifted(offset.negated()))

  back = point.shifted(offset.negated())
  rational.minus_undoes_plus(point.time, offset)
  shifting_keeps_order(back, span.first, offset)
}

// What's visible of a leaf takes up no more than the leaf does.
pub proof fn event_within_its_leaf(start: Rational, end: Rational, visible: SpanValue) {
  spec taken = SpanValue.of_event(visible.first.time, visible.last.time)

  require SpanValue.closed(start, end).covers(visible), not visible.is_empty()
  require start == end or visible.first.time != visible.last.time

  claim visible.covers(taken) and SpanValue.of_event(start, end).covers(taken)
}

// A span that has some of an earlier span and some of a later one has all of any between them.
pub proof fn covering_what_lies_between(
  outer: SpanValue,
  first: SpanValue,
  early: SpanValue,
  middle: SpanValue,
  late: SpanValue,
  last: SpanValue,
) {
  require outer.covers(first), early.covers(first), not first.is_empty()
  require outer.covers(last), late.covers(last), not last.is_empty()
  require not middle.first.precedes(early.last), not late.first.precedes(middle.last)
  claim outer.covers(middle)

  cover_is_not_empty(SpanValue { first: outer.first, last: early.last }, first)
  order_is_transitive(middle.first, early.last, outer.first)
  cover_is_not_empty(SpanValue { first: late.first, last: outer.last }, last)
  order_is_transitive(outer.last, late.first, middle.last)
}
