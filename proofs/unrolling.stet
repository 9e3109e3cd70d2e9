// Which turns a search may skip, and how one window's events relate to another's.

part of unrolling

// A window has just those events of the full list that it catches.
pub proof fn a_window_filters<T: Owned + Copy>(
  nodes: [Node<T>],
  window: SpanValue,
  wide: SpanValue,
  visit: VisitValue,
  turn: Int,
) {
  require is_laid_out(nodes), visit.is_in(nodes), turn >= 0, wide.covers(visit.visible)
  decreases (nodes.size - visit.id, max(nodes[visit.id].turn_count() - turn, 0))
  claim identical(
    caught(nodes, window, visit, turn),
    caught(nodes, wide, visit, turn).filter(event => window.catches(event.start, event.end)),
  )

  if nodes[visit.id].kind is :leaf(leaf) {
    if is_played(leaf, visit.visible) { event_is_visible(nodes, wide, visit, leaf) }
  } else {
    if turn < nodes[visit.id].turn_count() {
      inner = visit.inner(nodes, turn)
      span_value.covering_is_transitive(wide, visit.visible, inner.visible)
      a_window_filters(nodes, window, wide, inner, 0)
      a_window_filters(nodes, window, wide, visit, turn + 1)
    }
  }
}

// A window that covers a leaf's visible time catches its event, and one that misses it doesn't.
proof fn event_is_visible<T: Owned + Copy>(
  nodes: [Node<T>],
  window: SpanValue,
  visit: VisitValue,
  leaf: Leaf<T>,
) {
  spec (start, end) = (visit.visible.first.time, visit.visible.last.time)

  require is_laid_out(nodes), visit.is_in(nodes), is_played(leaf, visit.visible)
  require nodes[visit.id].kind is :leaf(own) and identical(own, leaf)

  claim if window.covers(visit.visible) { window.catches(start, end) }
  claim if window.catches(start, end) { visit.visible.meets(window) }

  (taken, length) = (SpanValue.of_event(start, end), nodes[visit.id].length.value())
  if start == end { rational.zero_is_neutral(visit.start, length) }
}

// There's nothing to find in a node that the window misses.
pub proof fn missed_is_silent<T: Owned + Copy>(
  nodes: [Node<T>],
  window: SpanValue,
  visit: VisitValue,
  turn: Int,
) {
  require is_laid_out(nodes), visit.is_in(nodes), turn >= 0, not visit.visible.meets(window)
  decreases (nodes.size - visit.id, max(nodes[visit.id].turn_count() - turn, 0))
  claim caught(nodes, window, visit, turn).size == 0

  if nodes[visit.id].kind is :leaf(leaf) {
    if is_played(leaf, visit.visible) { event_is_visible(nodes, window, visit, leaf) }
  } else {
    if turn < nodes[visit.id].turn_count() {
      inner = visit.inner(nodes, turn)
      span_value.intersection_grows(visit.visible, window, inner.visible, window)
      missed_is_silent(nodes, window, inner, 0)
      missed_is_silent(nodes, window, visit, turn + 1)
    }
  }
}

// Whether the part of the window that's visible touches a turn.
pub spec fn VisitValue.wants<T: Owned + Copy>(
  self,
  nodes: [Node<T>],
  window: SpanValue,
  turn: Int,
) -> Bool {
  opaque

  require is_laid_out(nodes), 0 <= @id < nodes.size, 0 <= turn < nodes[@id].turn_count()

  layout.turns_fit(nodes, @id, turn)
  child = nodes[nodes[@id].child_of_turn(turn)]
  offset = nodes[@id].offset_of_turn(child, turn)
  @visible.intersection(window)
    .shifted(@start.negated())
    .touches(offset, offset.plus(child.length.value()))
}

// A visit's visible time, counting from `origin`, is between its start and its end.
pub proof fn stays_in_its_time<T: Owned + Copy>(
  nodes: [Node<T>],
  visit: VisitValue,
  seen: SpanValue,
  origin: Rational,
) {
  spec from = visit.start.minus(origin)

  require is_laid_out(nodes), visit.is_in(nodes), visit.visible.covers(seen)

  claim SpanValue.closed(from, from.plus(nodes[visit.id].length.value()))
    .covers(seen.shifted(origin.negated()))

  node = nodes[visit.id]
  own = SpanValue.closed(visit.start, visit.start.plus(node.length.value()))
  layout.extent_is_within(nodes, visit.id, visit.start)
  span_value.covering_is_transitive(own, node.extent_at(visit.start), visit.visible)
  span_value.shifting_keeps_spans_alike(own, seen, origin.negated())
  rational.terms_swap(visit.start, node.length.value(), origin.negated())
}

// There's nothing to find in turns that aren't wanted.
pub proof fn unwanted_turns_are_silent<T: Owned + Copy>(
  nodes: [Node<T>],
  window: SpanValue,
  visit: VisitValue,
  from: Int,
  to: Int,
) {
  require is_laid_out(nodes), visit.is_in(nodes), 0 <= from <= to
  require every turn in from..min(to, nodes[visit.id].turn_count()) {
    not visit.wants(nodes, window, turn)
  }

  decreases to - from
  claim identical(caught(nodes, window, visit, from), caught(nodes, window, visit, to))

  if from < to {
    unwanted_turns_are_silent(nodes, window, visit, from + 1, to)
    if from < nodes[visit.id].turn_count() {
      unwanted_turn_is_missed(nodes, window, visit, from)
      missed_is_silent(nodes, window, visit.inner(nodes, from), 0)
    }
  }
}

proof fn unwanted_turn_is_missed<T: Owned + Copy>(
  nodes: [Node<T>],
  window: SpanValue,
  visit: VisitValue,
  turn: Int,
) {
  require is_laid_out(nodes), visit.is_in(nodes), 0 <= turn < nodes[visit.id].turn_count()
  claim if visit.inner(nodes, turn).visible.meets(window) { visit.wants(nodes, window, turn) }

  layout.turns_fit(nodes, visit.id, turn)
  inner = visit.inner(nodes, turn)
  offset = nodes[visit.id].offset_of_turn(nodes[inner.id], turn)
  (wanted, common, back) =
    (visit.visible.intersection(window), inner.visible.intersection(window), visit.start.negated())
  span_value.intersection_grows(visit.visible, window, inner.visible, window)
  span_value.shifting_keeps_spans_alike(wanted, common, back)
  stays_in_its_time(nodes, inner, common, visit.start)
  rational.minus_undoes_plus(offset, visit.start)
  if not common.is_empty() {
    span_value.sharing_is_touching(
      wanted.shifted(back),
      offset,
      offset.plus(nodes[inner.id].length.value()),
      common.shifted(back),
    )
  }
}

// If a visit is all within the window and has no events, then no window has any of another
// visit to the same node, `delay` later, of which no more is visible.
pub proof fn silence_repeats<T: Owned + Copy>(
  nodes: [Node<T>],
  window: SpanValue,
  seen: VisitValue,
  other_window: SpanValue,
  other: VisitValue,
  delay: Rational,
  turn: Int,
) {
  require is_laid_out(nodes), seen.is_in(nodes), turn >= 0, window.covers(seen.visible)
  require other.id == seen.id, other.start == seen.start.plus(delay)
  require seen.visible.shifted(delay).covers(other.visible)
  require caught(nodes, window, seen, turn).size == 0
  decreases (nodes.size - seen.id, max(nodes[seen.id].turn_count() - turn, 0))
  claim caught(nodes, other_window, other, turn).size == 0

  if nodes[seen.id].kind is :leaf(leaf) {
    if is_played(leaf, other.visible) {
      span_value.cover_is_not_empty(seen.visible.shifted(delay), other.visible)
      span_value.shifting_keeps_spans_alike(seen.visible, seen.visible, delay)
      event_is_visible(nodes, window, seen, leaf)
    }
  } else {
    if turn < nodes[seen.id].turn_count() {
      inner = seen.inner(nodes, turn)
      inner_is_delayed(nodes, seen, other, delay, turn)
      silence_repeats(nodes, window, inner, other_window, other.inner(nodes, turn), delay, 0)
      silence_repeats(nodes, window, seen, other_window, other, delay, turn + 1)
    }
  }
}

proof fn inner_is_delayed<T: Owned + Copy>(
  nodes: [Node<T>],
  seen: VisitValue,
  other: VisitValue,
  delay: Rational,
  turn: Int,
) {
  spec (inner, other_inner) = (seen.inner(nodes, turn), other.inner(nodes, turn))

  require is_laid_out(nodes), seen.is_in(nodes), 0 <= turn < nodes[seen.id].turn_count()
  require other.id == seen.id, other.start == seen.start.plus(delay)
  require seen.visible.shifted(delay).covers(other.visible)

  claim other_inner.id == inner.id and other_inner.start == inner.start.plus(delay)
  claim inner.visible.shifted(delay).covers(other_inner.visible)

  layout.turns_fit(nodes, seen.id, turn)
  child = nodes[inner.id]
  extent = child.extent_at(inner.start)
  rational.terms_swap(seen.start, nodes[seen.id].offset_of_turn(child, turn), delay)
  layout.extent_moves(child, inner.start, delay)
  span_value.intersection_grows(
    seen.visible.shifted(delay),
    extent.shifted(delay),
    other.visible,
    extent.shifted(delay),
  )
}

// Whether a turn is neither trimmed nor cut by the window.
pub spec fn VisitValue.shows_all_of<T: Owned + Copy>(
  self,
  nodes: [Node<T>],
  window: SpanValue,
  turn: Int,
) -> Bool {
  require is_laid_out(nodes), 0 <= @id < nodes.size, 0 <= turn < nodes[@id].turn_count()

  inner = @inner(nodes, turn)
  time = SpanValue.closed(inner.start, inner.start.plus(nodes[inner.id].length.value()))
  @visible.covers(time) and window.covers(time)
}

// Whether a turn is a whole pass or break of a repeat, and has no events.
pub spec fn VisitValue.is_silent_in<T: Owned + Copy>(
  self,
  nodes: [Node<T>],
  window: SpanValue,
  turn: Int,
) -> Bool {
  opaque

  require is_laid_out(nodes), 0 <= @id < nodes.size
  claim if result { nodes[@id].kind is :repeat(_) | :alternation(_) }

  nodes[@id].kind is :repeat(_) | :alternation(_)
    and 0 <= turn < nodes[@id].turn_count()
    and @shows_all_of(nodes, window, turn)
    and caught(nodes, window, @inner(nodes, turn), 0).size == 0
}

// If a whole pass of a repeat has no events, and nor has a whole break beside it if there are
// breaks, then nor have any of its turns.
pub proof fn silent_turns_speak_for_all<T: Owned + Copy>(
  nodes: [Node<T>],
  window: SpanValue,
  repeat: VisitValue,
  silent: Int,
  turn: Int,
) {
  require is_laid_out(nodes), repeat.is_in(nodes), turn >= 0
  require repeat.is_silent_in(nodes, window, silent)
  require nodes[repeat.id].kind is :repeat(_) or repeat.is_silent_in(nodes, window, silent - 1)
  decreases max(nodes[repeat.id].turn_count() - turn, 0)
  claim caught(nodes, window, repeat, turn).size == 0

  node = nodes[repeat.id]
  if turn < node.turn_count() {
    silent_turns_speak_for_all(nodes, window, repeat, silent, turn + 1)
    alike = if node.child_of_turn(silent) == node.child_of_turn(turn) { silent } else { silent - 1 }
    a_silent_turn_speaks_for_its_child(nodes, window, repeat, alike, turn)
  }
}

proof fn a_silent_turn_speaks_for_its_child<T: Owned + Copy>(
  nodes: [Node<T>],
  window: SpanValue,
  repeat: VisitValue,
  silent: Int,
  turn: Int,
) {
  require is_laid_out(nodes), repeat.is_in(nodes), repeat.is_silent_in(nodes, window, silent)
  require 0 <= turn < nodes[repeat.id].turn_count()
  require nodes[repeat.id].child_of_turn(turn) == nodes[repeat.id].child_of_turn(silent)
  claim caught(nodes, window, repeat.inner(nodes, turn), 0).size == 0

  (seen, other) = (repeat.inner(nodes, silent), repeat.inner(nodes, turn))
  child = nodes[seen.id]
  (extent, delay) = (child.extent_at(seen.start), other.start.minus(seen.start))
  time = SpanValue.closed(seen.start, seen.start.plus(child.length.value()))
  layout.extent_is_within(nodes, seen.id, seen.start)
  span_value.covering_is_transitive(repeat.visible, time, extent)
  span_value.covering_is_transitive(window, time, extent)
  prove seen.visible == extent
  rational.plus_commutes(seen.start, delay)
  rational.minus_undoes_plus(other.start, seen.start)
  layout.extent_moves(child, seen.start, delay)
  silence_repeats(nodes, window, seen, window, other, delay, 0)
}

// If there's nothing from one turn on, there's nothing from a later one on.
pub proof fn silence_lasts<T: Owned + Copy>(
  nodes: [Node<T>],
  window: SpanValue,
  visit: VisitValue,
  from: Int,
  later: Int,
) {
  require is_laid_out(nodes), visit.is_in(nodes), 0 <= from <= later
  require caught(nodes, window, visit, from).size == 0
  decreases later - from
  claim caught(nodes, window, visit, later).size == 0

  if from < later { silence_lasts(nodes, window, visit, from + 1, later) }
}

// There's nothing to find in a visit that doesn't sound anywhere in the window.
proof fn soundless_is_silent<T: Owned + Copy>(
  nodes: [Node<T>],
  window: SpanValue,
  visit: VisitValue,
  turn: Int,
) {
  require is_laid_out(nodes), visit.is_in(nodes), turn >= 0, visit.is_soundless(nodes, window)
  decreases (nodes.size - visit.id, max(nodes[visit.id].turn_count() - turn, 0))
  claim caught(nodes, window, visit, turn).size == 0

  if nodes[visit.id].kind is :leaf(leaf) {
    if leaf_events(leaf, window, visit).size > 0 { caught_leaf_sounds(nodes, window, visit, leaf) }
  } else {
    if turn < nodes[visit.id].turn_count() {
      inner = visit.inner(nodes, turn)
      prove every point: PointValue { not inner.is_heard_at(nodes, window, point) } by {
        hearing_a_turn(nodes, window, visit, turn, point)
      }

      soundless_is_silent(nodes, window, inner, 0)
      soundless_is_silent(nodes, window, visit, turn + 1)
    }
  }
}

spec fn VisitValue.is_heard_at<T: Owned + Copy>(
  self,
  nodes: [Node<T>],
  window: SpanValue,
  point: PointValue,
) -> Bool {
  opaque

  @visible.has(point) and window.has(point) and sounds(nodes, @id, point.shifted(@start.negated()))
}

spec fn VisitValue.is_soundless<T: Owned + Copy>(
  self,
  nodes: [Node<T>],
  window: SpanValue,
) -> Bool {
  every point: PointValue { not @is_heard_at(nodes, window, point) }
}

// What's visible of a visit is in its node's extent, counting from its start.
proof fn visible_from_its_start<T: Owned + Copy>(
  nodes: [Node<T>],
  visit: VisitValue,
  point: PointValue,
) {
  require visit.is_in(nodes), visit.visible.has(point)
  claim nodes[visit.id].extent_at(integer(0)).has(point.shifted(visit.start.negated()))

  node = nodes[visit.id]
  span_value.having_a_point(node.extent_at(visit.start), visit.visible, point)
  rational.zero_is_neutral(visit.start, integer(0))
  layout.extent_moves(node, integer(0), visit.start)
  span_value.shifting_moves_points(node.extent_at(integer(0)), point, visit.start)
}

proof fn caught_leaf_sounds<T: Owned + Copy>(
  nodes: [Node<T>],
  window: SpanValue,
  visit: VisitValue,
  leaf: Leaf<T>,
) {
  spec taken = SpanValue.of_event(visit.visible.first.time, visit.visible.last.time)

  require is_laid_out(nodes), visit.is_in(nodes), is_played(leaf, visit.visible)
  require nodes[visit.id].kind is :leaf(own) and identical(own, leaf), window.meets(taken)

  claim visit.is_heard_at(nodes, window, window.intersection(taken).first)

  (point, length) = (window.intersection(taken).first, nodes[visit.id].length.value())
  (start, end) = (visit.start, visit.start.plus(length))
  layout.node_fits(nodes, visit.id)
  span_value.having_a_point(window, taken, point)
  rational.zero_is_neutral(start, integer(0))
  rational.zero_is_neutral(length, integer(0))
  rational.plus_commutes(start, length)
  span_value.event_within_its_leaf(start, end, visit.visible)
  span_value.having_a_point(SpanValue.of_event(start, end), taken, point)
  span_value.shifting_moves_points(SpanValue.of_event(integer(0), length), point, start)
  visible_from_its_start(nodes, visit, point)
}

// What's heard in a turn is heard in the visit around it.
proof fn hearing_a_turn<T: Owned + Copy>(
  nodes: [Node<T>],
  window: SpanValue,
  visit: VisitValue,
  turn: Int,
  point: PointValue,
) {
  spec own = point.shifted(visit.start.negated())

  require is_laid_out(nodes), visit.is_in(nodes), 0 <= turn < nodes[visit.id].turn_count()

  claim if visit.inner(nodes, turn).is_heard_at(nodes, window, point) {
    visit.is_heard_at(nodes, window, point)
      and turn_sounds(nodes, visit.id, turn, own)
      and visit.visible.intersection(window).shifted(visit.start.negated()).has(own)
  }

  layout.turns_fit(nodes, visit.id, turn)
  inner = visit.inner(nodes, turn)
  if inner.is_heard_at(nodes, window, point) {
    offset = nodes[visit.id].offset_of_turn(nodes[inner.id], turn)
    rational.subtracting_a_sum(point.time, visit.start, offset)
    prove turn_sounds(nodes, visit.id, turn, own)

    span_value.having_a_point(visit.visible, inner.visible, point)
    span_value.shifting_moves_points(
      visit.visible.intersection(window),
      point,
      visit.start.negated(),
    )
    visible_from_its_start(nodes, visit, point)
  }
}

// There's nothing to find in a turn that doesn't sound in what's wanted of its node.
pub proof fn soundless_turn_is_silent<T: Owned + Copy>(
  nodes: [Node<T>],
  window: SpanValue,
  visit: VisitValue,
  turn: Int,
) {
  spec wanted = visit.visible.intersection(window).shifted(visit.start.negated())

  require is_laid_out(nodes), visit.is_in(nodes), 0 <= turn < nodes[visit.id].turn_count()
  require every point: PointValue {
    not (turn_sounds(nodes, visit.id, turn, point) and wanted.has(point))
  }

  claim caught(nodes, window, visit.inner(nodes, turn), 0).size == 0

  inner = visit.inner(nodes, turn)
  prove every point: PointValue { not inner.is_heard_at(nodes, window, point) } by {
    hearing_a_turn(nodes, window, visit, turn, point)
  }

  soundless_is_silent(nodes, window, inner, 0)
}
