// Finds the events in a span of time, by going down only into the nodes that the span touches.

part proofs/search

import ./event { Event, EventValue, Pass, values }
import ./layout { Leaf, Node, is_laid_out }
import ./listing { can_sort, lists, starts_before }
import ./ratio { Ratio }
import ./rational
import ./sounding { Indexes, are_indexes }
import ./span { Positions, Span }
import ./span_value { SpanValue }
import ./unrolling { VisitValue, all_caught, caught, leaf_events }

// One time that a node plays.
type Visit {
  id: Int,
  start: Ratio,

  // As much of the node as the trims leave, on the timeline's clock.
  visible: Span,
}

// Some of a node, counting from its start, so it's the same wherever the node is played.
data Excerpt { id: Int, span: Span }

fn Visit.excerpt(self) -> Excerpt {
  claim result.is_of(@value([]))

  Excerpt { id: @id, span: @visible.shifted(@start.neg()) }
}

// A visit that's under way, and the turns that it has yet to take.
type Frame {
  visit: Visit,
  turns_left: Positions,

  // In a group that has an index, the turns to skip to after those, with the next one last.
  later_turns: List<Int>,
  repeats_above: Size,

  // How many events had been found when the visit began.
  found_before: Size,
  silent_run: SilentRun = SilentRun {},
}

// A repeat's latest turns, each of which was seen whole. They're all silent, unless an event has
// been found since there were `found_before`.
data SilentRun { turns: Size = 0, found_before: Size = 0 }

// Returns how many silent turns there have been in a row, now that `found` events have been found.
fn SilentRun.length(self, found: Size) -> Size {
  if found == @found_before { @turns } else { 0 }
}

// The stack is a list, and not a recursion, so that a tree can have any depth.
type Search<T: Owned + Copy> {
  nodes: [Node<T>],
  indexes: read Indexes,
  window: Span,
  stack: List<Frame> = [],
  passes: List<Pass> = [],
  found: List<Event<T>> = [],

  // The excerpts of trims that have turned out to have no events. A trim can cut two passes of
  // a repeat, so without these the work could double with each level of the tree.
  silences: Set<Excerpt> = Set(),
}

// Returns the events that `window` catches, in order of their starts.
pub fn events_in<T: Owned + Copy>(
  nodes: [Node<T>],
  indexes: Indexes,
  window: Span,
) -> List<Event<T>> {
  proved require is_laid_out(nodes), nodes.size > 0, are_indexes(nodes, indexes)
  claim lists(result, all_caught(nodes, window.value()))

  var search = Search { nodes, indexes, window }
  search.enter(layout.root, Ratio(0), Span.closed(Ratio(0), nodes[layout.root].length))
  while search.stack.pop() is some(frame) {
    invariant identical(search.nodes, nodes) and identical(search.window, window)
    invariant identical(search.indexes, indexes)
    invariant search.is_sound(search.stack, 0) and are_silent(nodes, search.silences)
    invariant identical(
      values(search.found) + search.pending(search.stack),
      all_caught(nodes, window.value()),
    )

    search.resume(frame)
  }

  prove identical(values(search.found), all_caught(nodes, window.value()))
  sorted_by_start(search.found)
}

fn sorted_by_start<T: Owned + Copy>(take events: List<Event<T>>) -> List<Event<T>> {
  claim lists(result, values(old events))

  spec unsorted = events
  prove if can_sort(events) {
    is_strict_weak_order(events, (a, b) => a.start.compare(b.start) < 0)
  }

  events.sort_with((a, b) => a.start.compare(b.start) < 0)
  proof permutation_map(events, unsorted, event => event.value())
  proof if can_sort(unsorted) { listing.stable_sort_is_by_start(events, unsorted) }
  events
}

// Starts to visit a node, of which only what's within `clip` can be seen.
fn Search.enter(edit self, id: Int, start: Ratio, clip: Span) {
  spec visit_value = unrolling.visit_to(old @nodes, id, start.value(), clip.value(), old @passes)
  spec events = caught(old @nodes, (old @window).value(), visit_value, 0)

  proved require is_laid_out(@nodes), are_indexes(@nodes, @indexes), 0 <= id < @nodes.size
  proved require @is_sound(@stack, events.size), are_silent(@nodes, @silences)
  claim @is_sound(@stack, 0)
  claim identical(
    values(@found) + @pending(@stack),
    values(old @found) + events + (old self).pending(old @stack),
  )

  node = @nodes[id]
  visible = clip.intersection(node.extent(start))
  wanted = visible.intersection(@window)
  if wanted.is_empty() {
    proof unrolling.missed_is_silent(@nodes, @window.value(), visit_value, 0)
    return
  }

  visit = Visit { id, start, visible }
  if @is_known_silent(visit) { return }

  proof {
    layout.node_fits(@nodes, id)
    unfold caught(@nodes, @window.value(), visit_value, 0)
  }

  proof wanted_is_within(@nodes, @window.value(), visit_value)
  var later_turns = List<Int>()
  turns_left = match node.kind {
    :leaf(leaf) => return @offer(leaf, visit)
    :gap => return
    :sequence(boundaries) => wanted.shifted(start.neg()).parts_touched(boundaries)
    :parallel if @indexes.get(id) is some(index) => {
      later_turns = index.find(wanted.shifted(start.neg()))
      proof skips_to_found_turns(@nodes, @indexes, @window.value(), visit_value, later_turns)
      later_turns.reverse()
      Positions { start: 0, stop: 0 }
    }
    :parallel | :trim(_) => Positions { start: 0, stop: node.child_count }
    :repeat(count) =>
      wanted.shifted(start.neg()).passes_touched(@nodes[node.first_child].length, count)
    :alternation(turns) => turns.turns_near(wanted.shifted(start.neg()))
  }

  frame = Frame {
    visit,
    turns_left,
    later_turns,
    repeats_above: @passes.size,
    found_before: @found.size,
  }

  proof if node.kind is not :parallel or not @indexes.has(id) {
    prove every turn in 0..node.turn_count() {
      if visit_value.wants(@nodes, @window.value(), turn) { turns_left.has(turn) }
    } by {
      layout.turns_fit(@nodes, id, turn)
      unfold visit_value.wants(@nodes, @window.value(), turn)
    }

    skips_only_silence(@nodes, @window.value(), visit_value, turns_left)
  }

  proof pushing(@nodes, @window.value(), @stack, frame, @passes, @found.size)

  @stack.push(frame)
}

// Takes a frame's next turn, if it has one.
fn Search.resume(edit self, take frame: Frame) {
  proved require is_laid_out(@nodes), are_indexes(@nodes, @indexes)
  proved require @is_sound(@stack + [frame], 0), are_silent(@nodes, @silences)
  claim @is_sound(@stack, 0) and are_silent(@nodes, @silences)
  claim identical(
    values(@found) + @pending(@stack),
    values(old @found) + (old self).pending(old @stack + [frame]),
  )

  spec resumed = frame
  if frame.turns_left.start >= frame.turns_left.stop and frame.later_turns.pop() is some(next) {
    frame.turns_left = Positions { start: next, stop: next + 1 }
    proof skipping_to_a_turn(self, resumed, frame)
  }

  spec (before, was) = (self, frame)
  proof dropping_a_finished_frame(self, frame)

  turn = frame.turns_left.start
  if turn >= frame.turns_left.stop {
    if frame.found_before == @found.size { @remember_silence(frame) }
    return
  }

  // Once each of a repeat's children has had a whole turn with no events, the other turns have none
  // either, and there may be billions of them.
  Visit { id, start, visible } = frame.visit
  silent_turns = frame.silent_run.length(@found.size)
  if silent_turns >= @nodes[id].child_count { return }

  (child, offset) = layout.place_of_turn(@nodes, id, turn)
  child_start = start.add(offset)
  @passes.truncate(frame.repeats_above)
  if @nodes[id].pass_of_turn(turn) is some(pass) {
    @passes.push(pass)
    time = Span.closed(child_start, child_start.add(@nodes[child].length))
    is_whole = visible.covers(time) and @window.covers(time)
    turns = if is_whole { silent_turns + 1 } else { 0 }
    frame.silent_run = SilentRun { turns, found_before: @found.size }
  }

  frame.turns_left.start += 1
  prove was.as_visit(before.passes).inner(@nodes, turn)
    == unrolling.visit_to(@nodes, child, child_start.value(), visible.value(), @passes)
  proof taking_a_turn(before, was, frame, @passes)
  @stack.push(frame)
  @enter(child, child_start, visible)
}

fn Search.is_known_silent(self, visit: Visit) -> Bool {
  spec visit_value = visit.value(@passes)

  proved require is_laid_out(@nodes), 0 <= visit.id < @nodes.size, are_silent(@nodes, @silences)
  claim if result { caught(@nodes, @window.value(), visit_value, 0).size == 0 }

  if @nodes[visit.id].kind is not :trim(_) { return false }
  excerpt = visit.excerpt()
  proof if @silences.has(excerpt) {
    recalling_silence(@nodes, @window.value(), visit_value, excerpt)
  }

  @silences.has(excerpt)
}

// Takes note of a visit that found no events, unless the window may have hidden some.
fn Search.remember_silence(edit self, frame: Frame) {
  spec visit_value = frame.as_visit(old @passes)

  proved require is_laid_out(@nodes), visit_value.is_in(@nodes), are_silent(@nodes, @silences)
  proved require caught(@nodes, @window.value(), visit_value, 0).size == 0
  claim are_silent(@nodes, @silences)

  if @nodes[frame.visit.id].kind is :trim(_) and @window.covers(frame.visit.visible) {
    excerpt = frame.visit.excerpt()
    proof finding_silence(@nodes, @window.value(), visit_value, excerpt)
    @silences.add(excerpt)
  }
}

// Lists a leaf's event, if the window catches it.
fn Search.offer(edit self, leaf: Leaf<T>, visit: Visit) {
  spec visit_value = visit.value(old @passes)

  proved require not visit.visible.value().is_empty()
  claim identical(
    values(@found),
    values(old @found) + leaf_events(leaf, @window.value(), visit_value),
  )

  (start, end) = (visit.visible.first.time, visit.visible.last.time)
  if leaf.is_trimmed_away(visit.visible) or not @window.catches(start, end) { return }

  @found.push(leaf.event(visit.start, visit.visible, @passes))
}
