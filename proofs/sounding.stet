// Why a node's span has every point at which it sounds.

part of sounding

spec fn has(span: Span?, point: PointValue) -> Bool {
  span is some(known) and known.value().has(point)
}

// Whether a span, if there is one, has some time and no more than `outer` does.
spec fn is_inside(span: Span?, outer: SpanValue) -> Bool {
  known = span else return true
  outer.covers(known.value()) and not known.value().is_empty()
}

spec fn is_covered(span: Span?, wider: Span?) -> Bool {
  small = span else return true
  wider is some(large) and large.value().covers(small.value())
}

spec fn time_of<T: Owned + Copy>(nodes: [Node<T>], id: Int) -> SpanValue {
  require 0 <= id < nodes.size

  SpanValue.closed(integer(0), nodes[id].length.value())
}

spec fn start_of_turn<T: Owned + Copy>(nodes: [Node<T>], id: Int, turn: Int) -> Rational {
  require is_laid_out(nodes), 0 <= id < nodes.size, 0 <= turn < nodes[id].turn_count()

  layout.turns_fit(nodes, id, turn)
  nodes[id].offset_of_turn(nodes[nodes[id].child_of_turn(turn)], turn)
}

spec fn time_of_turn<T: Owned + Copy>(nodes: [Node<T>], id: Int, turn: Int) -> SpanValue {
  require is_laid_out(nodes), 0 <= id < nodes.size, 0 <= turn < nodes[id].turn_count()

  layout.turns_fit(nodes, id, turn)
  start = start_of_turn(nodes, id, turn)
  SpanValue.closed(start, start.plus(nodes[nodes[id].child_of_turn(turn)].length.value()))
}

spec fn touches_turn<T: Owned + Copy>(
  nodes: [Node<T>],
  id: Int,
  turn: Int,
  clip: SpanValue,
) -> Bool {
  opaque

  require is_laid_out(nodes), 0 <= id < nodes.size, 0 <= turn < nodes[id].turn_count()

  time = time_of_turn(nodes, id, turn)
  clip.touches(time.first.time, time.last.time)
}

spec fn is_span_of<T: Owned + Copy>(nodes: [Node<T>], id: Int, span: Span?) -> Bool {
  opaque

  require 0 <= id < nodes.size

  is_inside(span, time_of(nodes, id)) and every point: PointValue {
    if sounds(nodes, id, point) { has(span, point) }
  }
}

spec fn Sounding.is_right_from(self, first: Int) -> Bool {
  is_laid_out(@nodes)
    and @spans.size == @nodes.size
    and every id in max(first, 0)..@nodes.size { is_span_of(@nodes, id, @spans[id]) }
}

spec fn has_turn<T: Owned + Copy>(nodes: [Node<T>], id: Int, turn: Int, span: Span?) -> Bool {
  require 0 <= id < nodes.size

  every point: PointValue {
    if turn_sounds(nodes, id, turn, point) { has(span, point) }
  }
}

spec fn has_turn_within<T: Owned + Copy>(
  nodes: [Node<T>],
  id: Int,
  turn: Int,
  clip: SpanValue,
  span: Span?,
) -> Bool {
  opaque

  require 0 <= id < nodes.size

  every point: PointValue {
    if turn_sounds(nodes, id, turn, point) and clip.has(point) { has(span, point) }
  }
}

spec fn has_node_within<T: Owned + Copy>(
  nodes: [Node<T>],
  id: Int,
  clip: SpanValue,
  span: Span?,
) -> Bool {
  opaque

  every point: PointValue {
    if sounds(nodes, id, point) and clip.has(point) { has(span, point) }
  }
}

proof fn within_its_length<T: Owned + Copy>(nodes: [Node<T>], id: Int) {
  spec extent = nodes[id].extent_at(integer(0))

  require is_laid_out(nodes), 0 <= id < nodes.size

  claim time_of(nodes, id).covers(extent) and not time_of(nodes, id).is_empty()
  claim every point: PointValue {
    if sounds(nodes, id, point) { extent.has(point) and time_of(nodes, id).has(point) }
  } by {
    span_value.having_a_point(time_of(nodes, id), extent, point)
  }

  layout.extent_is_within(nodes, id, integer(0))
}

proof fn extent_is_enough<T: Owned + Copy>(nodes: [Node<T>], id: Int, span: Span?) {
  spec extent = nodes[id].extent_at(integer(0))

  require is_laid_out(nodes), 0 <= id < nodes.size
  require has_node_within(nodes, id, extent, span), is_inside(span, extent)

  claim is_span_of(nodes, id, span)

  within_its_length(nodes, id)
}

proof fn touching_turns<T: Owned + Copy>(nodes: [Node<T>], id: Int, clip: SpanValue) {
  spec node = nodes[id]

  require is_laid_out(nodes), 0 <= id < nodes.size

  claim every turn in 0..node.turn_count() {
    if node.kind is :sequence(times) and turn + 1 < times.size {
      touches_turn(nodes, id, turn, clip)
        == clip.touches(times[turn].value(), times[turn + 1].value())
    }
  } by {
    layout.turns_fit(nodes, id, turn)
  }

  claim every turn in 0..node.turn_count() {
    if node.kind is :repeat(_) and nodes.get(node.first_child) is some(pass) {
      touches_turn(nodes, id, turn, clip) == clip.touches(
        pass.length.value().times(integer(turn)),
        pass.length.value().times(integer(turn + 1)),
      )
    }
  } by {
    layout.turns_fit(nodes, id, turn)
  }

  claim every turn in 0..node.turn_count() {
    if node.kind is :alternation(turns) {
      touches_turn(nodes, id, turn, clip)
        == clip.touches(turns.offset_of_turn(turn), turns.offset_of_turn(turn + 1))
    }
  } by {
    layout.turns_fit(nodes, id, turn)
  }
}

// A turn's time is its child's, moved to where it starts.
proof fn turn_is_shifted<T: Owned + Copy>(nodes: [Node<T>], id: Int, turn: Int) {
  spec child = nodes[id].child_of_turn(turn)

  require is_laid_out(nodes), 0 <= id < nodes.size, 0 <= turn < nodes[id].turn_count()

  claim id < child < nodes.size
  claim time_of_turn(nodes, id, turn)
    == time_of(nodes, child).shifted(start_of_turn(nodes, id, turn))
  claim every point: PointValue {
    turn_sounds(nodes, id, turn, point)
      == sounds(nodes, child, point.shifted(start_of_turn(nodes, id, turn).negated()))
  }
}

proof fn moving_to_the_parent<T: Owned + Copy>(nodes: [Node<T>], id: Int, turn: Int, span: Span?) {
  spec child = nodes[id].child_of_turn(turn)

  require is_laid_out(nodes), 0 <= id < nodes.size, 0 <= turn < nodes[id].turn_count()
  require 0 <= child < nodes.size, is_span_of(nodes, child, span)

  claim every point: PointValue {
    if turn_sounds(nodes, id, turn, point) {
      span is some(known) and known.value().shifted(start_of_turn(nodes, id, turn)).has(point)
    }
  } by {
    if span is some(known) {
      span_value.shifting_moves_points(known.value(), point, start_of_turn(nodes, id, turn))
    }
  }

  claim if span is some(known) {
    time_of_turn(nodes, id, turn).covers(known.value().shifted(start_of_turn(nodes, id, turn)))
      and not known.value().shifted(start_of_turn(nodes, id, turn)).is_empty()
  }

  turn_is_shifted(nodes, id, turn)
  unfold is_span_of(nodes, child, span)
}

proof fn cutting_a_turn<T: Owned + Copy>(
  nodes: [Node<T>],
  id: Int,
  turn: Int,
  whole: Span,
  clip: SpanValue,
) {
  spec kept = whole.value().intersection(clip)

  require is_laid_out(nodes), 0 <= id < nodes.size, 0 <= turn < nodes[id].turn_count()
  require has_turn(nodes, id, turn, whole), is_inside(whole, time_of_turn(nodes, id, turn))

  claim time_of_turn(nodes, id, turn).covers(kept) and clip.covers(kept)
  claim every point: PointValue {
    if turn_sounds(nodes, id, turn, point) and clip.has(point) {
      kept.has(point) and not kept.is_empty()
    }
  } by {
    span_value.having_a_point(whole.value(), clip, point)
  }

  span_value.covering_is_transitive(time_of_turn(nodes, id, turn), whole.value(), kept)
}

proof fn moving_to_the_child<T: Owned + Copy>(
  nodes: [Node<T>],
  id: Int,
  turn: Int,
  kept: SpanValue,
) {
  spec child = nodes[id].child_of_turn(turn)

  require is_laid_out(nodes), 0 <= id < nodes.size, 0 <= turn < nodes[id].turn_count()
  require time_of_turn(nodes, id, turn).covers(kept)

  claim id < child < nodes.size
  claim time_of(nodes, child).covers(kept.shifted(start_of_turn(nodes, id, turn).negated()))

  start = start_of_turn(nodes, id, turn)
  turn_is_shifted(nodes, id, turn)
  rational.minus_undoes_plus(kept.first.time, start)
  rational.minus_undoes_plus(kept.last.time, start)
  span_value.shifting_keeps_spans_alike(time_of(nodes, child), kept.shifted(start.negated()), start)
}

proof fn moving_back<T: Owned + Copy>(
  nodes: [Node<T>],
  id: Int,
  turn: Int,
  kept: SpanValue,
  inner: Span?,
) {
  spec start = start_of_turn(nodes, id, turn)
  spec (child, clip) = (nodes[id].child_of_turn(turn), kept.shifted(start.negated()))

  require is_laid_out(nodes), 0 <= id < nodes.size, 0 <= turn < nodes[id].turn_count()
  require has_node_within(nodes, child, clip, inner), is_inside(inner, clip)

  claim every point: PointValue {
    if turn_sounds(nodes, id, turn, point) and kept.has(point) {
      inner is some(known) and known.value().shifted(start).has(point)
    }
  } by {
    if inner is some(known) {
      span_value.shifting_moves_points(known.value(), point, start)
    }
  }

  claim if inner is some(known) {
    kept.covers(known.value().shifted(start)) and not known.value().shifted(start).is_empty()
  }

  if inner is some(known) {
    rational.minus_undoes_plus(kept.first.time, start)
    rational.minus_undoes_plus(kept.last.time, start)
  }
}

// What a node sounds in a clip, where that takes no looking at its turns.
proof fn simple_nodes<T: Owned + Copy>(nodes: [Node<T>], id: Int, clip: SpanValue) {
  spec kept = SpanValue.of_event(integer(0), nodes[id].length.value()).intersection(clip)

  require is_laid_out(nodes), 0 <= id < nodes.size, time_of(nodes, id).covers(clip)

  claim every point: PointValue {
    if sounds(nodes, id, point) and clip.has(point) {
      not clip.is_empty()
        and nodes[id].kind is not :gap
        and (nodes[id].kind is not :leaf(_) or (kept.has(point) and not kept.is_empty()))
    }
  } by {
    span_value.having_a_point(clip, clip, point)
  }

  claim if not clip.is_empty() {
    clip.first.time.top >= 0
      and clip.last.time.top >= 0
      and clip.last.time.is_at_most(nodes[id].length.value())
  }
}

// A node that isn't a leaf only sounds in its turns.
proof fn turns_decide<T: Owned + Copy>(nodes: [Node<T>], id: Int, clip: SpanValue, span: Span?) {
  require 0 <= id < nodes.size, nodes[id].kind is not :leaf(_)
  require every turn in 0..nodes[id].turn_count() { has_turn_within(nodes, id, turn, clip, span) }
  claim has_node_within(nodes, id, clip, span)

  prove every point: PointValue {
    if sounds(nodes, id, point) and clip.has(point) { has(span, point) }
  }
}

proof fn silent_passes<T: Owned + Copy>(nodes: [Node<T>], id: Int, clip: SpanValue) {
  require is_laid_out(nodes), 0 <= id < nodes.size, nodes[id].kind is :repeat(_)
  require 0 <= nodes[id].first_child < nodes.size, is_span_of(nodes, nodes[id].first_child, none)
  claim has_node_within(nodes, id, clip, none)
}

proof fn silent_passes_and_breaks<T: Owned + Copy>(nodes: [Node<T>], id: Int, clip: SpanValue) {
  spec first = nodes[id].first_child

  require is_laid_out(nodes), 0 <= id < nodes.size, nodes[id].kind is :alternation(_)
  require 0 <= first < nodes.size - 1,
    is_span_of(nodes, first, none),
    is_span_of(nodes, first + 1, none)

  claim has_node_within(nodes, id, clip, none)
}

proof fn widening<T: Owned + Copy>(
  nodes: [Node<T>],
  id: Int,
  turn: Int,
  clip: SpanValue,
  span: Span?,
  wider: Span?,
) {
  require 0 <= id < nodes.size, has_turn_within(nodes, id, turn, clip, span)
  require is_covered(span, wider)
  claim has_turn_within(nodes, id, turn, clip, wider)

  if span is some(small) and wider is some(large) {
    prove every point: PointValue {
      if small.value().has(point) { large.value().has(point) }
    } by {
      span_value.having_a_point(large.value(), small.value(), point)
    }
  }
}

proof fn adding_a_turn<T: Owned + Copy>(
  nodes: [Node<T>],
  id: Int,
  turn: Int,
  clip: SpanValue,
  earlier: Span?,
  added: Span?,
  all: Span?,
) {
  require 0 <= id < nodes.size,
    every done in 0..turn { has_turn_within(nodes, id, done, clip, earlier) }
  require has_turn_within(nodes, id, turn, clip, added),
    is_covered(earlier, all),
    is_covered(added, all)
  claim every done in 0..turn + 1 { has_turn_within(nodes, id, done, clip, all) } by {
    widening(nodes, id, done, clip, if done == turn { added } else { earlier }, all)
  }

  claim if added is some(one) and not one.value().is_empty() {
    all is some(known) and not known.value().is_empty()
  }
}

proof fn turn_sounds_in_its_time<T: Owned + Copy>(
  nodes: [Node<T>],
  id: Int,
  turn: Int,
  point: PointValue,
) {
  require is_laid_out(nodes), 0 <= id < nodes.size, 0 <= turn < nodes[id].turn_count()
  claim if turn_sounds(nodes, id, turn, point) { time_of_turn(nodes, id, turn).has(point) }

  child = nodes[id].child_of_turn(turn)
  turn_is_shifted(nodes, id, turn)
  within_its_length(nodes, child)
  span_value.shifting_moves_points(time_of(nodes, child), point, start_of_turn(nodes, id, turn))
}

proof fn untouched_turn_is_silent<T: Owned + Copy>(
  nodes: [Node<T>],
  id: Int,
  turn: Int,
  clip: SpanValue,
) {
  require is_laid_out(nodes), 0 <= id < nodes.size, 0 <= turn < nodes[id].turn_count()
  claim touches_turn(nodes, id, turn, clip) or has_turn_within(nodes, id, turn, clip, none)

  prove every point: PointValue {
    if turn_sounds(nodes, id, turn, point) and clip.has(point) {
      touches_turn(nodes, id, turn, clip)
    }
  } by {
    turn_sounds_in_its_time(nodes, id, turn, point)
  }
}

// In a sequence or a repeat, a later turn starts no sooner than an earlier one ends.
proof fn turns_follow<T: Owned + Copy>(nodes: [Node<T>], id: Int, early: Int, late: Int) {
  require is_laid_out(nodes),
    0 <= id < nodes.size,
    nodes[id].kind is :sequence(_) | :repeat(_) | :alternation(_)
  require 0 <= early < late < nodes[id].turn_count()
  decreases late
  claim not time_of_turn(nodes, id, late).first.precedes(time_of_turn(nodes, id, early).last)

  layout.turns_fit(nodes, id, late - 1)
  between = time_of_turn(nodes, id, late - 1)
  if early < late - 1 {
    turns_follow(nodes, id, early, late - 1)
    child = nodes[id].child_of_turn(late - 1)
    rational.adding_never_lowers(between.first.time, nodes[child].length.value())
    span_value.order_is_transitive(between.last, between.first, time_of_turn(nodes, id, early).last)
  }
}

// A span that reaches from the first turn that sounds to the last has all those between them.
proof fn ends_decide<T: Owned + Copy>(
  nodes: [Node<T>],
  id: Int,
  clip: SpanValue,
  early: Int,
  first: Span,
  late: Int,
  last: Span,
  both: Span,
) {
  require is_laid_out(nodes),
    0 <= id < nodes.size,
    nodes[id].kind is :sequence(_) | :repeat(_) | :alternation(_)
  require 0 <= early <= late < nodes[id].turn_count()
  require has_turn_within(nodes, id, early, clip, first),
    is_inside(first, time_of_turn(nodes, id, early))
  require has_turn_within(nodes, id, late, clip, last),
    is_inside(last, time_of_turn(nodes, id, late))
  require both.value().covers(first.value()), both.value().covers(last.value())
  require every turn in 0..nodes[id].turn_count() {
    early <= turn <= late or has_turn_within(nodes, id, turn, clip, none)
  }

  claim has_node_within(nodes, id, clip, both) and not both.value().is_empty()

  span_value.cover_is_not_empty(both.value(), first.value())
  prove every turn in 0..nodes[id].turn_count() {
    has_turn_within(nodes, id, turn, clip, both)
  } by {
    if turn == early {
      // The hull covers the first turn's own span.
      widening(nodes, id, turn, clip, first, both)
    } else if turn == late {
      // The last turn is covered just as the first is.
      widening(nodes, id, turn, clip, last, both)
    } else if early < turn < late {
      time = time_of_turn(nodes, id, turn)
      turns_follow(nodes, id, early, turn)
      span_value.covering_what_lies_between(
        both.value(),
        first.value(),
        time_of_turn(nodes, id, early),
        time,
        time_of_turn(nodes, id, late),
        last.value(),
      )
      prove every point: PointValue {
        if turn_sounds(nodes, id, turn, point) { both.value().has(point) }
      } by {
        turn_sounds_in_its_time(nodes, id, turn, point)
        span_value.having_a_point(both.value(), time, point)
      }
    }
  }

  turns_decide(nodes, id, clip, both)
}

// The turns that an index doesn't find have no events in the window.
pub proof fn unfound_turns_are_silent<T: Owned + Copy>(
  nodes: [Node<T>],
  window: SpanValue,
  visit: VisitValue,
  index: SpanIndex,
  found: [Int],
) {
  spec wanted = visit.visible.intersection(window).shifted(visit.start.negated())
  spec count = nodes[visit.id].turn_count()

  require is_laid_out(nodes), visit.is_in(nodes), is_index_of(nodes, visit.id, index)
  require every turn in found {
    any entry in index.entries { entry.position == turn }
  }

  require every entry in index.entries {
    found.has(entry.position) == entry.span.value().meets(wanted)
  }

  claim every turn in found { 0 <= turn < count }
  claim every turn in 0..count {
    found.has(turn) or caught(nodes, window, visit.inner(nodes, turn), 0).size == 0
  } by {
    if not found.has(turn) {
      prove every point: PointValue {
        not (turn_sounds(nodes, visit.id, turn, point) and wanted.has(point))
      } by {
        prove every entry in index.entries {
          if entry.span.value().has(point) and wanted.has(point) { found.has(entry.position) }
        } by {
          span_value.having_a_point(entry.span.value(), wanted, point)
        }
      }

      unrolling.soundless_turn_is_silent(nodes, window, visit, turn)
    }
  }
}
