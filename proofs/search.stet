// What a search still owes at each step: the events that it has found, followed by those that are
// pending on its stack, are always the ones that unrolling would give.

part of search

spec fn Visit.value(self, passes: [Pass]) -> VisitValue {
  VisitValue { id: @id, start: @start.value(), visible: @visible.value(), passes }
}

// Of a search's `passes`, a frame has only those of the repeats above it.
spec fn Frame.outer(self, passes: [Pass]) -> [Pass] { passes[..min(@repeats_above, passes.size)] }

spec fn Frame.as_visit(self, passes: [Pass]) -> VisitValue { @visit.value(@outer(passes)) }

// The events of the turns that a frame hasn't taken yet.
spec fn Frame.rest<T: Owned + Copy>(
  self,
  nodes: [Node<T>],
  window: SpanValue,
  passes: [Pass],
) -> [EventValue<T>] {
  if not (is_laid_out(nodes) and 0 <= @visit.id < nodes.size and @turns_left.start >= 0) {
    return []
  }

  caught(nodes, window, @as_visit(passes), @turns_left.start)
}

// Whether the only turns from `from` on that can have events are `turns`, which has the next last.
spec fn are_enough<T: Owned + Copy>(
  nodes: [Node<T>],
  window: SpanValue,
  visit: VisitValue,
  from: Int,
  turns: [Int],
) -> Bool {
  opaque

  require is_laid_out(nodes), 0 <= visit.id < nodes.size, from >= 0
  decreases turns.size

  next = turns.last() else return caught(nodes, window, visit, from).size == 0
  from <= next < nodes[visit.id].turn_count()
    and identical(caught(nodes, window, visit, from), caught(nodes, window, visit, next))
    and are_enough(nodes, window, visit, next + 1, turns[..turns.size - 1])
}

// Whether `resume` may take this frame's word for what's left, once `found` events have been found.
spec fn Frame.is_sound<T: Owned + Copy>(
  self,
  nodes: [Node<T>],
  window: SpanValue,
  passes: [Pass],
  found: Int,
) -> Bool {
  is_laid_out(nodes)
    and @repeats_above <= passes.size
    and @as_visit(passes).is_in(nodes)
    and nodes[@visit.id].kind is not :leaf(_)
    and 0 <= @turns_left.start
    and 0 <= @turns_left.stop <= nodes[@visit.id].turn_count()
    and are_enough(nodes, window, @as_visit(passes), @turns_left.stop, @later_turns)
    and (@later_turns.size == 0 or @turns_left.start <= @turns_left.stop)
    and (@later_turns.size == 0 or nodes[@visit.id].kind is :parallel)
    and caught(nodes, window, @as_visit(passes), 0).size
      == found - @found_before + @rest(nodes, window, passes).size
    and (@silent_run.turns == 0 or nodes[@visit.id].kind is :repeat(_) | :alternation(_))
    and (@silent_run.turns < 1
      or @silent_run.found_before != found
      or @as_visit(passes).is_silent_in(nodes, window, @turns_left.start - 1))
    and (@silent_run.turns < 2
      or @as_visit(passes).is_silent_in(nodes, window, @turns_left.start - 2))
}

spec fn pending<T: Owned + Copy>(
  nodes: [Node<T>],
  window: SpanValue,
  stack: [Frame],
  passes: [Pass],
) -> [EventValue<T>] {
  opaque

  top = stack.last() else return []
  top.rest(nodes, window, passes)
    + pending(nodes, window, stack[..stack.size - 1], top.outer(passes))
}

spec fn are_sound<T: Owned + Copy>(
  nodes: [Node<T>],
  window: SpanValue,
  stack: [Frame],
  passes: [Pass],
  found: Int,
) -> Bool {
  opaque

  top = stack.last() else return true
  found_later = found + top.rest(nodes, window, passes).size
  top.is_sound(nodes, window, passes, found)
    and are_sound(nodes, window, stack[..stack.size - 1], top.outer(passes), found_later)
}

spec fn Search.pending(self, stack: [Frame]) -> [EventValue<T>] {
  pending(@nodes, @window.value(), stack, @passes)
}

// `coming` is how many more events will be found before the top frame is resumed.
spec fn Search.is_sound(self, stack: [Frame], coming: Int) -> Bool {
  are_sound(@nodes, @window.value(), stack, @passes, @found.size + coming)
}

// The excerpt, as if its node started at 0.
spec fn Excerpt.as_visit(self) -> VisitValue {
  VisitValue { id: @id, start: rational.integer(0), visible: @span.value(), passes: [] }
}

spec fn Excerpt.is_silent<T: Owned + Copy>(self, nodes: [Node<T>]) -> Bool {
  opaque

  is_laid_out(nodes)
    and @as_visit().is_in(nodes)
    and caught(nodes, @span.value(), @as_visit(), 0).size == 0
}

spec fn are_silent<T: Owned + Copy>(nodes: [Node<T>], excerpts: Set<Excerpt>) -> Bool {
  every excerpt in excerpts { excerpt.is_silent(nodes) }
}

spec fn Excerpt.is_of(self, visit: VisitValue) -> Bool {
  @id == visit.id and @span.value() == visit.visible.shifted(visit.start.negated())
}

// If the window has all of a visit and there are no events in it, its excerpt is silent.
proof fn finding_silence<T: Owned + Copy>(
  nodes: [Node<T>],
  window: SpanValue,
  visit: VisitValue,
  excerpt: Excerpt,
) {
  require is_laid_out(nodes), visit.is_in(nodes), excerpt.is_of(visit)
  require window.covers(visit.visible), caught(nodes, window, visit, 0).size == 0
  claim excerpt.is_silent(nodes)

  (node, back) = (nodes[visit.id], visit.start.negated())
  rational.zero_is_neutral(visit.start, visit.start.plus(back))
  layout.extent_moves(node, visit.start, back)
  span_value.shifting_keeps_spans_alike(node.extent_at(visit.start), visit.visible, back)
  unrolling.silence_repeats(nodes, window, visit, excerpt.span.value(), excerpt.as_visit(), back, 0)
}

// A silent excerpt has no events wherever it's played.
proof fn recalling_silence<T: Owned + Copy>(
  nodes: [Node<T>],
  window: SpanValue,
  visit: VisitValue,
  excerpt: Excerpt,
) {
  require excerpt.is_silent(nodes), excerpt.is_of(visit)
  claim is_laid_out(nodes) and 0 <= visit.id < nodes.size
  claim caught(nodes, window, visit, 0).size == 0

  (span, start) = (excerpt.span.value(), visit.start)
  rational.zero_is_neutral(start, rational.integer(0))
  rational.minus_undoes_plus(visit.visible.first.time, start)
  rational.minus_undoes_plus(visit.visible.last.time, start)
  unrolling.silence_repeats(nodes, span, excerpt.as_visit(), window, visit, start, 0)
}

proof fn pushing<T: Owned + Copy>(
  nodes: [Node<T>],
  window: SpanValue,
  stack: [Frame],
  top: Frame,
  passes: [Pass],
  found: Int,
) {
  spec rest = top.rest(nodes, window, passes)

  claim identical(
    pending(nodes, window, stack + [top], passes),
    rest + pending(nodes, window, stack, top.outer(passes)),
  )
  claim are_sound(nodes, window, stack + [top], passes, found)
    == (top.is_sound(nodes, window, passes, found)
      and are_sound(nodes, window, stack, top.outer(passes), found + rest.size))
}

// The passes that a finished frame leaves behind don't matter to the frames below it.
proof fn keeps_outer_passes<T: Owned + Copy>(
  nodes: [Node<T>],
  window: SpanValue,
  stack: [Frame],
  outer: [Pass],
  passes: [Pass],
  found: Int,
) {
  require outer.is_prefix_of(passes), are_sound(nodes, window, stack, outer, found)
  claim are_sound(nodes, window, stack, passes, found)
  claim identical(pending(nodes, window, stack, passes), pending(nodes, window, stack, outer))
}

// What's wanted of a node, counting from its start, is between 0 and its length.
proof fn wanted_is_within<T: Owned + Copy>(nodes: [Node<T>], window: SpanValue, visit: VisitValue) {
  spec wanted = visit.visible.intersection(window).shifted(visit.start.negated())

  require is_laid_out(nodes), visit.is_in(nodes), visit.visible.meets(window)

  claim not visit.visible.is_empty()
  claim wanted.first.time.top >= 0 and wanted.last.time.top >= 0
  claim wanted.last.time.is_at_most(nodes[visit.id].length.value())

  (common, zero) = (visit.visible.intersection(window), visit.start.minus(visit.start))
  span_value.cover_is_not_empty(visit.visible, common)
  span_value.shifting_keeps_spans_alike(common, common, visit.start.negated())
  unrolling.stays_in_its_time(nodes, visit, common, visit.start)
  rational.zero_is_neutral(nodes[visit.id].length.value(), zero)
  rational.zero_is_neutral(wanted.first.time, zero)
  rational.order_is_transitive(wanted.last.time, wanted.first.time, zero)
}

// It's enough to take some turns that include all those that are wanted.
proof fn skips_only_silence<T: Owned + Copy>(
  nodes: [Node<T>],
  window: SpanValue,
  visit: VisitValue,
  taken: Positions,
) {
  require is_laid_out(nodes), visit.is_in(nodes), nodes[visit.id].kind is not :leaf(_)
  require 0 <= taken.start, 0 <= taken.stop <= nodes[visit.id].turn_count()
  require every turn in 0..nodes[visit.id].turn_count() {
    if visit.wants(nodes, window, turn) { taken.has(turn) }
  }

  claim identical(caught(nodes, window, visit, taken.start), caught(nodes, window, visit, 0))
  claim are_enough(nodes, window, visit, taken.stop, [])

  count = nodes[visit.id].turn_count()
  unrolling.unwanted_turns_are_silent(nodes, window, visit, 0, taken.start)
  unrolling.unwanted_turns_are_silent(nodes, window, visit, taken.stop, count)
}

// It's enough to take the turns that a group's index finds.
proof fn skips_to_found_turns<T: Owned + Copy>(
  nodes: [Node<T>],
  indexes: Indexes,
  window: SpanValue,
  visit: VisitValue,
  found: [Int],
) {
  spec wanted = visit.visible.intersection(window).shifted(visit.start.negated())

  require is_laid_out(nodes), visit.is_in(nodes), nodes[visit.id].kind is :parallel
  require are_indexes(nodes, indexes), found.strictly_sorted((a, b) => a < b)
  require indexes.get(visit.id) is some(index)
    and (every turn in found {
      any entry in index.entries { entry.position == turn }
    })
    and every entry in index.entries {
      found.has(entry.position) == entry.span.value().meets(wanted)
    }

  claim are_enough(nodes, window, visit, 0, found.reversed())

  if indexes.get(visit.id) is some(index) {
    sounding.unfound_turns_are_silent(nodes, window, visit, index, found)
    others_are_skipped(nodes, window, visit, 0, found.reversed())
  }
}

proof fn others_are_skipped<T: Owned + Copy>(
  nodes: [Node<T>],
  window: SpanValue,
  visit: VisitValue,
  from: Int,
  turns: [Int],
) {
  spec count = nodes[visit.id].turn_count()

  require is_laid_out(nodes), visit.is_in(nodes), nodes[visit.id].kind is :parallel
  require 0 <= from <= count, every turn in turns { from <= turn < count }
  require turns.strictly_sorted((a, b) => a > b)
  require every turn in from..count {
    turns.has(turn) or caught(nodes, window, visit.inner(nodes, turn), 0).size == 0
  }

  decreases count - from

  claim are_enough(nodes, window, visit, from, turns)

  if turns.last() is some(next) and next == from {
    others_are_skipped(nodes, window, visit, from + 1, turns[..turns.size - 1])
  } else if from < count {
    others_are_skipped(nodes, window, visit, from + 1, turns)
  }
}

// Nothing is lost when `frame` skips ahead, and becomes `next`.
proof fn skipping_to_a_turn<T: Owned + Copy>(search: Search<T>, frame: Frame, next: Frame) {
  spec (nodes, window, stack, passes) =
    (search.nodes, search.window.value(), search.stack, search.passes)

  require search.is_sound(stack + [frame], 0), frame.turns_left.start >= frame.turns_left.stop
  require identical(next, Frame {
    ..frame,
    turns_left: next.turns_left,
    later_turns: next.later_turns,
  })

  require frame.later_turns == next.later_turns + [next.turns_left.start]
  require next.turns_left.stop == next.turns_left.start + 1

  claim search.is_sound(stack + [next], 0)
  claim identical(search.pending(stack + [next]), search.pending(stack + [frame]))

  pushing(nodes, window, stack, frame, passes, search.found.size)
}

// Nothing is lost with a frame that has had its last turn, or whose last turns were whole and
// silent.
proof fn dropping_a_finished_frame<T: Owned + Copy>(search: Search<T>, frame: Frame) {
  spec (nodes, window, stack, passes) =
    (search.nodes, search.window.value(), search.stack, search.passes)
  spec is_all_silent = frame.silent_run.found_before == search.found.size
    and frame.silent_run.turns >= nodes[frame.visit.id].child_count

  require search.is_sound(stack + [frame], 0)
  require frame.turns_left.start < frame.turns_left.stop or frame.later_turns.size == 0

  claim frame.is_sound(nodes, window, passes, search.found.size)
  claim if frame.turns_left.start < frame.turns_left.stop { nodes[frame.visit.id].child_count > 0 }
  claim if frame.turns_left.start >= frame.turns_left.stop or is_all_silent {
    search.is_sound(stack, 0) and identical(search.pending(stack), search.pending(stack + [frame]))
  }

  claim if frame.turns_left.start >= frame.turns_left.stop
      and frame.found_before == search.found.size {
    caught(nodes, window, frame.as_visit(passes), 0).size == 0
  }

  layout.node_fits(nodes, frame.visit.id)
  keeps_outer_passes(
    nodes,
    window,
    stack,
    frame.outer(passes),
    passes,
    search.found.size + frame.rest(nodes, window, passes).size,
  )
  if frame.turns_left.start >= frame.turns_left.stop {
    unrolling.silence_lasts(
      nodes,
      window,
      frame.as_visit(passes),
      frame.turns_left.stop,
      frame.turns_left.start,
    )
  } else if is_all_silent {
    turn = frame.turns_left.start
    unrolling.silent_turns_speak_for_all(nodes, window, frame.as_visit(passes), turn - 1, turn)
  }
}

// When `frame` moves on to `next`, just the events of that turn stop being pending.
proof fn taking_a_turn<T: Owned + Copy>(
  search: Search<T>,
  frame: Frame,
  next: Frame,
  passes: [Pass],
) {
  spec (nodes, window, stack) = (search.nodes, search.window.value(), search.stack)
  spec (visit, turn) = (frame.as_visit(search.passes), frame.turns_left.start)
  spec events = caught(nodes, window, visit.inner(nodes, turn), 0)

  require search.is_sound(stack + [frame], 0)
  require frame.is_sound(nodes, window, search.passes, search.found.size),
    turn < frame.turns_left.stop
  require identical(next.visit, frame.visit), next.repeats_above == frame.repeats_above
  require next.found_before == frame.found_before, identical(next.later_turns, frame.later_turns)
  require next.turns_left.start == turn + 1, next.turns_left.stop == frame.turns_left.stop
  require passes == visit.passes + unrolling.passes_of_turn(nodes[visit.id], turn)
  require if next.silent_run.turns > 1 {
    frame.silent_run.turns > 0 and frame.silent_run.found_before == search.found.size
  }

  require if next.silent_run.turns > 0 {
    nodes[visit.id].kind is :repeat(_) | :alternation(_)
      and next.silent_run.found_before == search.found.size
      and visit.shows_all_of(nodes, window, turn)
  }

  claim are_sound(nodes, window, stack + [next], passes, search.found.size + events.size)
  claim identical(
    search.pending(stack + [frame]),
    events + pending(nodes, window, stack + [next], passes),
  )

  prove next.as_visit(passes) == visit
  prove identical(caught(nodes, window, visit, turn), events + next.rest(nodes, window, passes))

  // If nothing has been found by the time that the frame is resumed, this turn was silent.
  if next.silent_run.turns > 0 and events.size == 0 {
    prove visit.is_silent_in(nodes, window, turn)
  }
}
